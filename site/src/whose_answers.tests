// Uses a card's form in any order, beside a model that keeps a separate sheet of answers for each
// name that the card could be saved with. The form and the saved card have to match that one sheet.
import json
import random
import test_tabs { BrowserTab, css }
import ./helpers/steps { open_trip }
import ./helpers/words { no_ramp, renamed }
import ./rules/card { Card }
import ./rules/shelf { Shelf }
import ./rules/spots { UsualSpot }
import ./sample { sample_trip }

with test_tabs

const title = "Van from the airport"

// The last two are hidden while no lift is needed.
const van_spots = [UsualSpot.gate, :curb, :ramp_width, :ramp_limit]
const rota_figures: List<Text> = ["84", "2", "80", "350"]

table Name | typed: Str        | firm: Str {
  rota     | "Rota Livre Vans" | "rota"
  capitals | "ROTA LIVRE VANS" | "rota"
  cabs     | "Ribeira Cabs"    | "cabs"
  buses    | "Foz Buses"       | "buses"
  nobody   | ""                | ""
}

type Position = Int where 0 <= it < 4
type Answer = figure(Position, is_as_before: Bool) | no_lift | claimed | asked_on | agreed
type Step = name(Name) | enter(Answer) | pick_units | copy_figures | renamed | save

data Sheet {
  figures: List<Text> = ["", "", "", ""],
  has_no_lift: Bool = false,
  claimed: Text = "",
  asked_on: Text = "",
  // A confirmation holds for one spelling of the name.
  agreed_by: Name? = none,
  // What has become of that yes, and whether the date asked has been entered since the last save.
  yes: Yes = :standing,
  is_newly_asked: Bool = false,
}

type Yes = standing | saved_as_lapsed | let_go

fn Sheet.is_agreed(self, name: Name) -> Bool {
  @agreed_by == name and (@yes == :standing or (@yes == :saved_as_lapsed and not @is_newly_asked))
}

fn Sheet.saved(self, name: Name) -> Sheet {
  yes = if @is_agreed(name) {
    Yes.standing
  } else if @is_newly_asked or @yes == :let_go {
    :let_go
  } else {
    :saved_as_lapsed
  }

  Sheet { ..self, yes, is_newly_asked: false }
}

// A name, and whether the agent says that it's the old supplier's new one.
type Choice = (Name, Bool)

data Model {
  saved_name: Name,
  has_saved_yes: Bool,
  name: Name,
  renamed_to: Name?,
  sheets: Map<Choice, Sheet>,
}

fn Model.new(name: Name, saved: Sheet) -> Model {
  var sheets = Map<Choice, Sheet>()
  for other in Name.all {
    for choice in [(other, false), (other, true)] {
      sheets[choice] = if is_still(name, choice) { saved } else { Sheet {} }
    }
  }

  Model {
    saved_name: name,
    has_saved_yes: saved.agreed_by is not none,
    name,
    renamed_to: none,
    sheets,
  }
}

fn is_still(saved_name: Name, choice: Choice) -> Bool {
  (name, is_renamed) = choice
  saved_name == :nobody or name.firm == saved_name.firm or is_renamed
}

fn Model.choice(self) -> Choice { (@name, @renamed_to?.firm == @name.firm) }

fn Model.sheet(self) -> Sheet {
  @sheets.get(@choice()) else panic("every choice has a sheet")
}

// What's entered goes on every sheet, except that a new supplier's never goes under the old name.
// Nor does it go to the old supplier on a tick that was made before it was entered.
fn Model.enter(edit self, write: fn(edit Sheet, Name)) {
  is_for_old = is_still(@saved_name, @choice())
  for choice, edit sheet in @sheets {
    if is_for_old or not is_still(@saved_name, (choice.0, false)) { write(edit sheet, choice.0) }
  }

  if not is_for_old { @renamed_to = none }
}

fn enter(tab: BrowserTab, edit model: Model, answer: Answer) {
  shown = model.sheet()
  match answer {
    :figure(position, is_as_before) => if position < 2 or not shown.has_no_lift {
      number: Text = if is_as_before { rota_figures[position] } else { "99" }
      tab.type(van_spots[position].label, number)
      model.enter((it, _) => it.figures[position] = number)
    }
    :no_lift => {
      tab.click(no_ramp)
      model.enter((it, _) => it.has_no_lift = not shown.has_no_lift)
    }
    :claimed => {
      tab.type("What they claim", "Roomy")
      model.enter((it, _) => it.claimed = "Roomy")
    }
    :asked_on => {
      tab.type("Asked on", "2027-01-07")
      model.enter((it, _) => it = Sheet { ..it, asked_on: "2027-01-07", is_newly_asked: true })
    }
    :agreed => {
      tab.click(css("#agreed"))
      was_ticked = shown.is_agreed(model.name)
      model.enter((it, name) => {
        it.agreed_by = if was_ticked { none } else { name }
        it.yes = :standing
      })
    }
  }
}

fn check_form(tab: BrowserTab, model: Model) {
  sheet = model.sheet()
  for position in 0..if sheet.has_no_lift { 2 } else { 4 } {
    expect tab.value(van_spots[position].label) == sheet.figures[position]
  }

  expect tab.is_checked(no_ramp) == sheet.has_no_lift
  expect tab.value("What they claim") == sheet.claimed
  expect tab.value("Asked on") == sheet.asked_on
  expect tab.is_checked(css("#agreed")) == sheet.is_agreed(model.name)

  // Whatever has become of a yes, it doesn't go with its supplier unless the agent is warned.
  warning = "{model.saved_name.typed} may still hold the booking of {title} for May 10, 2027"
  expect tab.has_text(css(".form-dialog"), warning)
    == (model.has_saved_yes and not is_still(model.saved_name, model.choice()))
}

fn saved_card(tab: BrowserTab) -> Card? {
  (try json.try_decode<Shelf>(try tab.stored(:local, "trips"))).open.card(1)
}

// Looks at what the form can't show: a hidden figure, and whose confirmation has lapsed.
fn check_saved(card: Card, model: Model) {
  figures = van_spots.map(spot => card.figures.get(:usual(spot)).map(it => "{it.amount}") else "")
  expect figures == model.sheet().figures
  expect card.agreed?.supplier == model.sheet().agreed_by.map(name => "{name.typed}")
}

fn take_step(tab: BrowserTab, edit model: Model, step: Step) {
  match step {
    :name(name) => {
      tab.type("Supplier", name.typed)
      model.name = name
    }
    :enter(answer) => enter(tab, edit model, answer)
    // This enters no number, so no sheet changes.
    :pick_units => for spot in van_spots[..2] {
      field = "{spot.label}, unit"
      tab.type(field, if tab.value(field) == "mm" { "cm" } else { "mm" })
    }
    :copy_figures => if model.name.firm == "rota" and model.sheet().figures.all(it => it == "") {
      tab.click("Copy its figures")
      for choice, edit sheet in model.sheets {
        (name, is_renamed) = choice
        if name.firm == "rota" or (is_renamed and model.saved_name.firm == "rota") {
          figures = sheet.figures[..2] + rota_figures[2..]
          sheet = Sheet { ..sheet, figures, has_no_lift: false }
        }
      }
    }
    :renamed => if model.name == :nobody or is_still(model.saved_name, (model.name, false)) {
      expect not tab.is_visible(renamed)
    } else {
      tab.click(renamed)
      model.renamed_to = if model.choice().1 { none } else { model.name }
    }
    :save => {
      tab.click("Save")
      check_saved(saved_card(tab) else panic("the card is lost"), model)
      model = Model(model.name, model.sheet().saved(model.name))
      tab.click(title)
    }
  }

  check_form(tab, model)
}

// Each walk begins with one of these, since drawn steps seldom reach them by themselves.
table Opening   | steps: List<Step> {
  as_it_is      | []
  replaced      | [:name(:cabs)]
  renamed       | [:name(:cabs), :renamed]
  other_units   | [:pick_units, :name(:cabs)]
  copied        | [:name(:cabs), :enter(:figure(0, false)), :save, :name(:rota), :copy_figures]
  copied_to_new | [:name(:nobody), :save, :name(:capitals), :copy_figures]
}

fn draw_step(edit rng: random.Rng) -> Step {
  match rng.below(15) {
    0..=3 => :name(Name.all[rng.below(Name.all.size)])
    4..=5 => :enter(:figure(rng.below(4), rng.chance(0.5)))
    6 => :enter(:no_lift)
    7 => :enter(:claimed)
    8 => :enter(:asked_on)
    9 => :enter(:agreed)
    10 => :copy_figures
    11 => :renamed
    12 => :pick_units
    else => :save
  }
}

fn open_form(opening: Opening) -> (BrowserTab, Model) {
  // Two vans are enough, and are quicker to draw.
  var trip = sample_trip()
  for id in 2..=9 { trip.remove(id) }
  trip = trip.measured_as_planned()
  trip.agree(1)
  tab = open_trip(trip)
  tab.click(title)
  var model = Model(:rota, Sheet {
    figures: rota_figures,
    claimed: "Adapted van with a rear ramp",
    asked_on: "2027-01-04",
    agreed_by: :rota,
  })

  for step in opening.steps { take_step(tab, edit model, step) }
  (tab, model)
}

test "a card shows and saves just the answers of the supplier that it names" {
  set_time_limit(120s)
  opening = Opening.all[each(0..Opening.all.size)]
  var (tab, model) = open_form(opening)
  var rng = random.new(Int(opening))
  for _ in 0..80 { take_step(tab, edit model, draw_step(edit rng)) }
}

test "units that are picked under one name change no number under any" {
  set_time_limit(120s)
  var (tab, model) = open_form(Opening.all[each(0..Opening.all.size)])
  take_step(tab, edit model, :enter(:figure(1, false)))
  for name in Name.all {
    for step in [Step.name(name), :pick_units] { take_step(tab, edit model, step) }
  }

  for name in Name.all { take_step(tab, edit model, :name(name)) }
}
