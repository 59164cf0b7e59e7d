// A trip: its traveler, its cards and their backups. Each of its jobs has a part of its own.
part trip/editing, trip/stops, trip/terms, trip/backups, trip/versions, proofs/trip

import json { Json }
import time { Date }
import ./backup { Backup }
import ./card { Booking, Card, CardId, DayIndex, End, Terms, max_days }
import ./part { Part }
import ./route { Route }
import ./spots { Kind, Spot }
import ./traveler { Traveler }
import ./vehicle { with_vehicle_of }

// The bounds catch a year that's only half typed.
pub type StartDate = Date where 2000 <= it.year <= 2999, "Give a year from 2000 to 2999."
pub type DayCount = Int where 1 <= it <= max_days, "A trip is from 1 to 365 days."

pub data Details { title: Text, start: StartDate, planned_days: DayCount, agent: Text = "" }

pub type Trip {
  pub details: Details,
  pub traveler: Traveler,
  // The cards of one day are in the order that they happen.
  pub readonly cards: List<Card>,
  // These are kept apart from the cards in use, so that no rule about a day meets them.
  pub readonly backups: List<Backup> = [],
  next_id: CardId,
}
  // A confirmed transfer names its ends by their ids, so an id is never shared or used again.
  claim every card in @cards { card.id < @next_id }
  // allow(slow-guard): A trip has tens of cards.
  claim every later in 0..@cards.size {
    every earlier in 0..later { @cards[earlier].id != @cards[later].id }
  }
  // A backup keeps its id when it's put to use, so the same goes for those.
  claim every backup in @backups { backup.id < @next_id }
  // allow(slow-guard): A card has a few backups.
  claim every later in 0..@backups.size {
    every earlier in 0..later { @backups[earlier].id != @backups[later].id }
  }
  // allow(slow-guard): A card has a few backups.
  claim every backup in @backups { has_id(@cards, backup.of) and not has_id(@cards, backup.id) }

fn has_id(cards: [Card], id: CardId) -> Bool { cards.any(card => card.id == id) }

pub fn Trip.new(details: Details, traveler: Traveler) -> Trip {
  Trip { details, traveler, cards: [], next_id: 1 }
}

// The trip as saving a new chair leaves it.
pub fn Trip.with_traveler(take self, traveler: Traveler) -> Trip {
  claim result.traveler == traveler
    and result.details == old @details
    and identical(result.cards, old @cards)
    and identical(result.backups, old @backups)

  Trip { ..self, traveler }
}

pub fn Trip.card(self, id: CardId) -> Card? { @cards.first_where(card => card.id == id) }

// The trip grows to hold its cards, so shortening it can't hide one.
pub fn Trip.day_count(self) -> Int {
  claim result >= @details.planned_days
  claim every card in @cards { card.last_day() < result }

  max(@details.planned_days, @cards.map(card => card.last_day() + 1).max() else 0)
}

pub fn Trip.date_of(self, day: Int) -> Date {
  claim time.epoch_day(result) == time.epoch_day(@details.start) + day

  @details.start.plus_days(day) else panic("a trip ends within two years of its start")
}

pub fn Trip.suppliers(self) -> List<Text> {
  var names = List<Text>()
  for name in @cards.map(card => card.supplier) + @backups.map(backup => backup.supplier) {
    if not name.is_empty() and not names.has(name) { names.push(name) }
  }

  names
}
