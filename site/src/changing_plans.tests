// Changes the plan around one van in any order, beside a model of where the van really goes. After
// each step, the van's form has to show just the answers that are about the plan as it then stands.
import random
import test_tabs { BrowserTab, css }
import ./helpers/checks { expect_refusal }
import ./helpers/steps {
  fill_in, mark_as_asked, open_trip, rename_supplier, set_first_day, tick_confirmation, use_backup,
}
import ./helpers/words { curb, gate }
import ./rules/backup { Backup }
import ./rules/card { Card }
import ./rules/examples { agreed_trip, figure, roomy }
import ./rules/spots { ExtraSpot }

with test_tabs

const street_spots: List<Text> = [gate, curb, "Driveway"]
const day_choices = ["Day 1 · Mon, May 3", "Day 2 · Tue, May 4"]
const later_day_choices = ["Day 1 · Mon, May 10", "Day 2 · Tue, May 11"]

type Who = museum | van | ferry

// `firm` says who the supplier really is, whatever they're called. The museum and the ferry each
// begin with a backup, which `is_second` tells from the first card.
data Stop {
  who: Who,
  is_second: Bool = false,
  day: Int = 0,
  title: Text,
  supplier: Text,
  firm: Int = 0,
  former_firms: Map<Text, Int> = Map(),
}

// All that the driver is told.
data Journey { day: Int, is_a_week_later: Bool, stops: List<(Who, Bool, Text, Text)?> }

data Model {
  stops: List<Stop>,
  backups: List<Stop>,
  is_a_week_later: Bool = false,
  street_figures: List<Text> = ["100", "0", "100"],
  measured_between: List<(Who, Bool, Int)?> = [],
  yes: Journey? = none,
}

// What's done in the van's form before it's given its day and saved.
type Entry = nothing | street_figure(Int, Text) | ramp_figure | unit | asked_on

type Step =
  | send(Who)
  | replace_supplier(Who, Text)
  | switch(Who)
  | rename(Who)
  | retitle(Who)
  | move_dates
  | van_form(Entry, is_sent: Bool)
  | tick
  | mark_letter
  | undo
  | reload

fn Model.position(self, who: Who) -> Int {
  @stops.find_where(stop => stop.who == who) else panic("no card is ever deleted")
}

fn Model.neighbors(self) -> List<Stop?> {
  day = @stops.filter(stop => stop.day == @stops[@position(:van)].day)
  position = day.find_where(stop => stop.who == :van) else panic("the van is on its own day")
  [day[..position].last(), day.get(position + 1)]
}

fn Model.route(self) -> List<(Who, Bool, Int)?> {
  @neighbors().map(stop => stop.map(it => (it.who, it.is_second, it.firm)))
}

fn Model.journey(self) -> Journey {
  Journey {
    day: @stops[@position(:van)].day,
    is_a_week_later: @is_a_week_later,
    stops: @neighbors().map(stop => stop.map(it => (it.who, it.is_second, it.title, it.supplier))),
  }
}

fn Model.shown_figures(self) -> List<Text> {
  if @measured_between == @route() { @street_figures } else { ["", "", ""] }
}

fn Model.has_twin(self, who: Who) -> Bool {
  (stop, backup) = (@stops[@position(who)], @backups[Int(who)])
  stop.supplier != "" and stop.supplier == backup.supplier and stop.title == backup.title
}

// Gives a card the other day in its open form, which puts it last there.
fn send(tab: BrowserTab, edit model: Model, who: Who) {
  var stop = model.stops.remove(model.position(who))
  stop.day = 1 - stop.day
  choices = if model.is_a_week_later { later_day_choices } else { day_choices }
  tab.type("Day", choices[stop.day])
  model.stops.push(stop)
}

fn use_van_form(tab: BrowserTab, edit model: Model, entry: Entry, is_sent: Bool) {
  stood = model.yes == model.journey()
  tab.click("Van")
  match entry {
    :nothing => {}
    :street_figure(position, number) => tab.type(street_spots[position], number)
    :ramp_figure => tab.type("Ramp or lift width", "100")
    :unit => for unit in ["mm", "cm"] { tab.type("{gate}, unit", unit) }
    :asked_on => tab.type("Asked on", "2027-01-08")
  }

  if is_sent { send(tab, edit model, :van) }
  tab.click("Save")
  if entry == :asked_on and not (stood and model.yes == model.journey()) { model.yes = none }
  if entry is :street_figure(position, number) {
    model.street_figures = model.shown_figures()
    model.street_figures[position] = number
    model.measured_between = model.route()
  }
}

// `serial` is a number that no other step has.
fn change_plan(tab: BrowserTab, edit model: Model, step: Step, serial: Int) {
  match step {
    :send(who) => {
      tab.click(model.stops[model.position(who)].title)
      send(tab, edit model, who)
      tab.click("Save")
    }
    :replace_supplier(who, name) => {
      edit stop = model.stops[model.position(who)]
      fill_in(tab, stop.title, [("Supplier", name)])
      if stop.supplier != "" and stop.supplier != name {
        stop.former_firms[stop.supplier] = stop.firm
        stop.firm = stop.former_firms.swap_remove(name) else serial
      }

      stop.supplier = name
    }
    :switch(who) => {
      (position, backup) = (model.position(who), copy model.backups[Int(who)])
      source: Text = if backup.supplier == "" { "" } else { " from {backup.supplier}" }
      use_backup(tab, "{backup.title} (backup{source})")
      model.backups[Int(who)] = model.stops[position]
      model.stops[position] = Stop { ..backup, day: model.stops[position].day }
    }
    :rename(who) => {
      edit stop = model.stops[model.position(who)]
      if stop.supplier == "" { return }
      stop.supplier = "Firm {serial}"
      rename_supplier(tab, stop.title, stop.supplier)
    }
    :retitle(who) => {
      edit stop = model.stops[model.position(who)]
      title: Text = if stop.title == who.name { "New {who.name}" } else { who.name }
      fill_in(tab, stop.title, [("Title", title)])
      stop.title = title
    }
    :move_dates => {
      model.is_a_week_later = not model.is_a_week_later
      set_first_day(tab, if model.is_a_week_later { "2027-05-10" } else { "2027-05-03" })
    }
    :van_form(entry, is_sent) => use_van_form(tab, edit model, entry, is_sent)
    :tick => {
      tick_confirmation(tab, "Van")
      model.yes = if model.yes == model.journey() { none } else { model.journey() }
    }
    :mark_letter => if model.yes != model.journey() {
      mark_as_asked(tab, "Vans")
      model.yes = none
    } else if model.shown_figures().has("") {
      mark_as_asked(tab, "Vans")
    }
    :undo | :reload => panic("these change no plan")
  }
}

fn take_step(tab: BrowserTab, edit model: Model, edit past: List<Model>, step: Step, serial: Int) {
  match step {
    :undo => if past.pop() is some(earlier) {
      tab.click("Undo")
      model = earlier
    }
    :reload => {
      tab.reload()
      past.clear()
    }
    else => {
      (earlier, stored) = (copy model, tab.stored(:local, "trips"))
      change_plan(tab, edit model, step, serial)
      if step is :send(who) | :replace_supplier(who, _) | :retitle(who) and model.has_twin(who) {
        expect_refusal(tab)
        model = earlier
      }

      if tab.stored(:local, "trips") != stored { past.push(earlier) }
    }
  }

  tab.click("Van")
  expect street_spots.map(spot => tab.value(spot)) == model.shown_figures()
  expect tab.value("Ramp or lift width") == "100" and tab.value("Ramp or lift limit") == "400"
  expect tab.is_checked(css("#agreed")) == (model.yes == model.journey())
  tab.click("Cancel")
}

fn draw_step(edit rng: random.Rng) -> Step {
  who = [Who.museum, :ferry][rng.below(2)]
  match rng.below(27) {
    0..=1 => :send(who)
    2..=4 => :replace_supplier(who, ["Alfa", "Bravo", ""][rng.below(3)])
    5 => :rename(who)
    6 => :retitle(who)
    7 => :move_dates
    8..=10 => :van_form(:street_figure(rng.below(3), ["100", "99"][rng.below(2)]), rng.chance(0.4))
    11 => :van_form(:ramp_figure, rng.chance(0.4))
    12 => :van_form(:unit, rng.chance(0.6))
    13 => :van_form(:nothing, true)
    14..=16 => :tick
    17..=19 => :mark_letter
    20..=21 => :van_form(:asked_on, rng.chance(0.4))
    22 => :undo
    23..=25 => :switch(who)
    else => :reload
  }
}

// The step that would put the cards back, or come near to it.
fn way_back(model: Model, step: Step) -> Step? {
  match step {
    :replace_supplier(who, _) => :replace_supplier(who, model.stops[model.position(who)].supplier)
    :send(_) | :switch(_) | :retitle(_) | :move_dates => step
    :van_form(_, true) => :van_form(:nothing, true)
    else => none
  }
}

fn open_van_trip(twin: Who?) -> (BrowserTab, Model) {
  driveway = ExtraSpot { label: "Driveway", gauge: :width }
  var van = Card { ..roomy(2, :transfer, "Van"), supplier: "Vans", extra_spots: [driveway] }
  van.figures[:extra(driveway)] = figure("100 cm")
  cards = [
    Card { ..roomy(1, :outing, "museum"), supplier: "Alfa" },
    van,
    Card { ..roomy(3, :transfer, "ferry"), supplier: "Alfa" },
  ]

  stops = Who.all.map(who => Stop {
    who,
    title: cards[Int(who)].title,
    supplier: cards[Int(who)].supplier,
  })

  // Each backup has its card's own supplier. The twin has its title too, as it can in an older
  // trip, so only the card tells those apart.
  backups = stops.map(stop => Stop {
    ..stop,
    is_second: true,
    title: if stop.who == twin { stop.title } else { "Other {stop.title}" },
  })

  var trip = agreed_trip(cards, days: 2)
  for who in [Who.museum, :ferry] {
    card = cards[Int(who)]
    trip.put_backup(
      Backup(Card { ..card, id: card.id + 3, title: backups[Int(who)].title }, card.id)
    )
  }

  tab = open_trip(trip)
  model = Model { stops, backups }
  (tab, Model { ..model, measured_between: model.route(), yes: model.journey() })
}

test "a van has just the answers that are about the plan as it stands" {
  set_time_limit(120s)
  seed = each(0..12)
  var rng = random.new(seed)
  var (tab, model) = open_van_trip([none, some(Who.museum), some(:ferry)][seed % 3])
  var past = List<Model>(), ways_back = List<Step>()
  for serial in 1..=25 {
    var step = draw_step(edit rng)
    if rng.chance(0.4) and ways_back.pop() is some(back) {
      step = back
    } else if way_back(model, step) is some(back) {
      ways_back.push(back)
    }

    take_step(tab, edit model, edit past, step, serial)
  }
}

// Drawn steps seldom do all three of these in a row.
test "whatever is done between a change and its way back, only the right answers return" {
  set_time_limit(120s)
  change: Step = each(
    :move_dates,
    :replace_supplier(:museum, "Bravo"),
    :switch(:museum),
    :van_form(:nothing, true),
  )
  between: Step = each(
    :reload,
    :mark_letter,
    :van_form(:asked_on, false),
    :van_form(:street_figure(1, "0"), false),
  )
  var (tab, model) = open_van_trip(if change is :switch(who) { who } else { none })
  var past = List<Model>()

  // The van has to be last on its day, since that's where it's put back.
  for step in [Step.send(:ferry), :tick, :van_form(:street_figure(0, "99"), false)] {
    take_step(tab, edit model, edit past, step, 1)
  }

  back = way_back(model, change) else panic("each of these has one")
  for step in [change, between, back, :undo, :undo, back] {
    take_step(tab, edit model, edit past, step, 1)
  }
}
