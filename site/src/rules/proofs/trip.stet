// What holds however a trip is changed, and the one lemma that `Trip.move` needs.
part of trip

// A supplier's yes is never taken for other dates, for another supplier, or for another journey,
// however the trip has changed since it was given.
pub proof fn yes_is_for_one_booking(before: Trip, agreed: Card, after: Trip, card: Card) {
  require card.agreed == before.terms(agreed)
  require after.part(card).stage() == :confirmed

  claim card.supplier == agreed.supplier
  claim after.dates_of(card) == before.dates_of(agreed)
  claim if agreed.kind == :transfer and card.kind == :transfer {
    (was, now) = (before.stops(agreed.day), after.stops(card.day))
    every i in 0..was.size {
      every j in 0..now.size {
        if identical(was[i].card, agreed) and identical(now[j].card, card) {
          are_alike(was, i - 1, now, j - 1) and are_alike(was, i + 1, now, j + 1)
        }
      }
    }
  }
}

// Either neither day has a stop there, or both have the same card, name and supplier.
spec fn are_alike(was: [Stop], i: Int, now: [Stop], j: Int) -> Bool {
  if not 0 <= i < was.size { return not 0 <= j < now.size }
  0 <= j < now.size
    and was[i].card.id == now[j].card.id
    and known_as(was[i].card) == known_as(now[j].card)
    and was[i].card.supplier == now[j].card.supplier
}

// A yes that its supplier was asked to change confirms nothing, whatever the plan becomes.
pub proof fn let_go_for_good(lapsed: Part, today: Date, after: Trip, card: Card) {
  require lapsed.has_lapsed()
  require card.agreed == lapsed.asked(today).agreed

  claim after.part(card).stage() != :confirmed
}

// A figure of one route never counts on another, however the trip has changed since it was entered.
pub proof fn figure_is_for_one_route(before: Trip, measured: Card, after: Trip, card: Card) {
  require measured.kind == :transfer and card.kind == :transfer
  require card.measured_for == before.part(measured).route
  require any spot: Spot {
    spot is :usual(:gate) | :usual(:curb) | :extra(_) and after.part(card).figure(spot) is not none
  }

  spec was = before.stops(measured.day)
  spec now = after.stops(card.day)
  claim every i in 0..was.size {
    every j in 0..now.size {
      if identical(was[i].card, measured) and identical(now[j].card, card) {
        place_at(was, i - 1) == place_at(now, j - 1)
          and place_at(was, i + 1) == place_at(now, j + 1)
      }
    }
  }
}

// Which card is there, and which of its suppliers it has.
spec fn place_at(stops: [Stop], position: Int) -> (CardId, Size)? {
  if not 0 <= position < stops.size { return none }
  (stops[position].card.id, stops[position].card.numbering.number)
}

// Switching back leaves every card, route and yes as it was.
pub proof fn switching_back_restores(trip: Trip, backup: Backup) {
  require any other in trip.backups { identical(other, backup) }

  claim identical(trip.switched_to_backup(backup.id).switched_to_backup(backup.of), trip)
}

// A backup with no yes on record is never confirmed by being put to use.
pub proof fn canceled_for_good(trip: Trip, backup: Backup) {
  require any other in trip.backups { identical(other, backup) }
  require backup.agreed is none

  spec after = trip.switched_to_backup(backup.id)
  claim every card in after.cards {
    card.id != backup.id or after.part(card).stage() != :confirmed
  }
}

proof fn leaves_out(earlier: [Card], card: Card, later: [Card]) {
  require every other in earlier + later { other.id != card.id }
  claim identical(without(earlier + [card] + later, card.id), earlier + later)
}
