// Switches among three vans and three rooms in any order, beside a model of what each supplier has
// really said. The van in use leads to the room in use.
import json
import random
import ./backup { Backup }
import ./card { Card }
import ./day { days_of }
import ./examples { agreed_trip, date, figure, roomy }
import ./part { Part }
import ./questions { Question, questions }
import ./trip { Trip }

// Suppliers 0 to 2 have vans, and 3 to 5 have rooms. Each one's number is also their card's id.
type Step = use(Int) | tick(Int) | ask(Int) | measure(Int) | move_dates | reload

// What a supplier is asked to say yes to.
data Plan { is_later: Bool, to_room: Int? }

data Said { yes: Plan? = none, is_withdrawn: Bool = false, measured_to: Int? = none }
data Model { van: Int = 0, room: Int = 3, is_later: Bool = false, said: List<Said> }

fn Model.is_in_use(self, who: Int) -> Bool { who == @van or who == @room }

fn Model.plan(self, who: Int) -> Plan {
  Plan { is_later: @is_later, to_room: if who < 3 { @room } else { none } }
}

fn Model.is_measured(self, who: Int) -> Bool { who >= 3 or @said[who].measured_to == @room }

fn Model.is_agreed(self, who: Int) -> Bool {
  @is_in_use(who) and @said[who].yes == @plan(who) and not @said[who].is_withdrawn
}

fn Model.is_confirmed(self, who: Int) -> Bool { @is_measured(who) and @is_agreed(who) }

fn Model.questions(self, who: Int) -> List<Text> {
  if not @is_in_use(who) and @said[who].yes is some(yes) { return [cancel(yes)] }
  var open: List<Text> = if @is_measured(who) { [] } else { ["measure", "measure"] }
  if @is_in_use(who) and not @is_agreed(who) { open.push("dates") }
  open
}

fn cancel(plan: Plan) -> Text { "cancel {plan.is_later} {plan.to_room else -1}" }

fn in_words(question: Question) -> Text {
  match question {
    :measure(_) => "measure"
    :alternative(_, _) => "alternative"
    :dates => "dates"
    :cancel(terms) => cancel(Plan { is_later: terms.first_date.day == 10, to_room: terms.to?.id })
  }
}

fn part_of(trip: Trip, who: Int) -> Part {
  trip.with_backups(trip.parts()).first_where(part => part.card.id == who) else panic("it's lost")
}

// Each has a figure of its own that no step changes. All three rooms are in one hotel.
fn first_card(who: Int) -> Card {
  var card = roomy(who, if who < 3 { :transfer } else { :room }, "Card {who}")
  card.record(:usual(if who < 3 { :ramp_width } else { :entrance }), figure("{90 + who} cm"))
  Card { ..card, supplier: if who < 3 { "Vans {who}" } else { "Hotel" } }
}

fn take_step(edit trip: Trip, edit model: Model, step: Step) {
  match step {
    :use(who) => {
      trip = trip.switched_to_backup(who)
      if who < 3 { model.van = who } else { model.room = who }
    }
    :tick(who) => if model.is_in_use(who) {
      trip.agree(who)
      model.said[who] = Said { ..model.said[who], yes: model.plan(who), is_withdrawn: false }
    }
    :ask(who) => {
      trip.mark_as_asked(who, date("2027-01-08"))
      if not model.is_in_use(who) { model.said[who].yes = none }
      if not model.is_agreed(who) { model.said[who].is_withdrawn = true }
    }
    :measure(who) => {
      part = part_of(trip, who)
      card = Card { ..part.card, measured_for: part.route }
      if part.backup_of is some(id) { trip.put_backup(Backup(card, id)) } else { trip.put(card) }
      model.said[who].measured_to = model.room
    }
    :move_dates => {
      model.is_later = not model.is_later
      trip.details.start = date(if model.is_later { "2027-05-10" } else { "2027-05-03" })
    }
    :reload => trip = json.decode<Trip>(json.encode(trip))
  }
}

fn draw_step(edit rng: random.Rng) -> Step {
  who = rng.below(6)
  match rng.below(12) {
    0..=3 => :use(who)
    4..=6 => :tick(who)
    7 => :ask(who)
    8..=9 => :measure(who)
    10 => :move_dates
    else => :reload
  }
}

test "however they're switched, each supplier has just their own answers and questions" {
  var rng = random.new(each(0..40))
  var trip = agreed_trip([first_card(0), first_card(3)])
  for who in [1, 2, 4, 5] {
    trip.put_backup(Backup(first_card(who), if who < 3 { 0 } else { 3 }))
  }

  var model = Model { said: List.filled(6, Said {}) }
  for who in [0, 3] {
    model.said[who] = Said { yes: model.plan(who), measured_to: 3 }
  }

  for _ in 0..60 {
    take_step(edit trip, edit model, draw_step(edit rng))
    for who in 0..6 {
      part = part_of(trip, who)
      expect (part.card.title, part.card.supplier)
        == (first_card(who).title, first_card(who).supplier)
      expect part.card.figures == first_card(who).figures
      expect part.is_backup() != model.is_in_use(who)
      expect (part.stage() == :confirmed) == model.is_confirmed(who)
      expect questions(part).map(in_words) == model.questions(who)
    }

    expect days_of(trip)[0].is_confirmed()
      == (model.is_confirmed(model.van) and model.is_confirmed(model.room))
  }
}
