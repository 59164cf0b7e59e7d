// One day of a trip, as a chain of parts that holds only if every link does.
import time { Date }
import ./card { Card }
import ./part { Part, suits_everywhere }
import ./trip { Trip, Visit, sleeps_in }

// `stranded_at` is the place before this one, if no transfer leads here from there.
pub data Link { part: Part, visit: Visit, stranded_at: Card? }

pub data Day { key index: Int, date: Date, links: List<Link>, lacks_room: Bool }

pub fn Day.of(trip: Trip, index: Int) -> Day {
  claim result.is_confirmed() == holds_together(trip, index)

  // Nothing that's planned for a confirmed day is unmeasured or too tight, wherever it comes.
  claim if result.is_confirmed() {
    every card in trip.cards {
      if card.day <= index <= card.last_day() { suits_everywhere(trip.part(card)) }
    }
  }

  stops = trip.stops(index)
  links = List.filled_by(stops.size, i => Link {
    part: trip.part(stops[i].card),
    visit: stops[i].visit,
    stranded_at: if i > 0 and needs_transfer(stops[i - 1].card, stops[i].card) {
      stops[i - 1].card
    } else {
      none
    },
  })

  needs_room = index + 1 < trip.day_count()
  has_room = trip.cards.any(card => card.is_bed_for(index))
  Day { index, date: trip.date_of(index), links, lacks_room: needs_room and not has_room }
}

fn needs_transfer(from: Card, to: Card) -> Bool {
  from.is_place() and to.is_place() and from.id != to.id
}

pub fn Day.is_confirmed(self) -> Bool {
  not @links.is_empty()
    and not @lacks_room
    and @links.all(link => link.stranded_at is none and link.part.stage() == :confirmed)
}

// The brief's rule: every part is confirmed, and so is a transfer between each two places.
pub spec fn holds_together(trip: Trip, day: Int) -> Bool {
  stops = trip.stops(day)
  are_confirmed = every stop in stops { trip.part(stop.card).stage() == :confirmed }
  are_joined = every i in 1..stops.size {
    (from, to) = (stops[i - 1].card, stops[i].card)
    from.kind == :transfer or to.kind == :transfer or from.id == to.id
  }

  is_last = day >= trip.day_count() - 1
  stops.size > 0 and are_confirmed and are_joined and (has_bed(trip, day) or is_last)
}

spec fn has_bed(trip: Trip, night: Int) -> Bool {
  any card in trip.cards {
    card.kind == :room and card.day <= night < card.day + card.nights
  }
}

// On a confirmed day nobody is stranded: in last night's room, between two places, or at the last
// outing. This goes by the agent's own order of the cards, and not by `Trip.stops`.
pub proof fn never_stranded(trip: Trip, index: Int) {
  require trip.stops(index) returns _
  require holds_together(trip, index)

  spec planned = trip.planned(index)
  claim if has_bed(trip, index - 1) and planned.first() is some(card) { card.kind == :transfer }
  claim every i in 1..planned.size {
    planned[i - 1].kind == :transfer or planned[i].kind == :transfer
  }

  claim if has_bed(trip, index) and planned.last() is some(card) { card.kind != :outing }

  spec stops = trip.stops(index)
  spec woken = trip.beds(index - 1).size
  prove stops.size >= woken + planned.size
  prove every i, card in planned { identical(stops[woken + i].card, card) }
  prove every i in 0..woken { identical(stops[i].card, trip.beds(index - 1)[i]) }
  prove every i in 1..planned.size { planned[i - 1].id != planned[i].id }
  prove not has_bed(trip, index) or not trip.beds(index).is_empty()
  prove every i in woken + planned.size..stops.size {
    sleeps_in(stops[i].card, index) and stops[i].card.id != planned.last()?.id
  }
}

// A day is judged only on the cards in use, whatever their backups hold.
pub proof fn backups_change_no_day(trip: Trip, other: Trip, index: Int) {
  require trip.details == other.details and trip.traveler == other.traveler
  require identical(trip.cards, other.cards)
  require Day.of(trip, index) returns _ and Day.of(other, index) returns _

  claim identical(Day.of(trip, index), Day.of(other, index))
  claim trip.day_count() == other.day_count()
}

pub fn days_of(trip: Trip) -> List<Day> {
  claim result.size == trip.day_count()
  claim every index, day in result { day.is_confirmed() == holds_together(trip, index) }

  List.filled_by(trip.day_count(), index => Day.of(trip, index))
}
