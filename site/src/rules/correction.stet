// The page can't know which rides share a vehicle. So when one ride's vehicle is corrected, it
// names the others that had the same answers, and the agent says whether they're corrected too.
import ./card { Card, is_same_supplier }
import ./draft { Draft }
import ./trip { Trip }
import ./vehicle { have_like_vehicles, is_other_ride_from, knows_vehicle, with_vehicle_of }

// The rides that the form names.
pub fn rides_to_name(trip: Trip, draft: Draft) -> List<Card> {
  spec is_correction = trip.cards.any(card => card.id == draft.original.id)
    and draft.original.kind == :transfer
    and knows_vehicle(draft.original)
    and not draft.replaces_supplier()
    and not have_like_vehicles(draft.original, draft.card())

  claim is_correction or result.is_empty()

  // No ride of this supplier's is left on the old answers without the agent's being told.
  claim every card in trip.cards {
    if is_correction
        and card.id != draft.original.id
        and card.kind == :transfer
        and card.supplier != ""
        and is_same_supplier(card.supplier, draft.original.supplier)
        and have_like_vehicles(card, draft.original) {
      any ride in result { identical(ride, card) }
    }
  }

  was = draft.original
  if was.is_place() or trip.card(was.id) is none or draft.replaces_supplier() { return [] }
  if not knows_vehicle(was) or have_like_vehicles(was, draft.card()) { return [] }
  trip.cards.filter(card => was_alike(card, draft))
}

// A supplier who's being renamed may have rides under either name.
fn was_alike(ride: Card, draft: Draft) -> Bool {
  was = draft.original
  have_like_vehicles(ride, was)
    and (is_other_ride_from(ride, was.supplier, was.id)
      or is_other_ride_from(ride, draft.supplier, was.id))
}

// Gives the draft's vehicle to the rides that its form names, if the agent has ticked that.
pub fn correct_other_rides(edit trip: Trip, draft: Draft) {
  spec was = old trip
  claim trip.details == was.details and trip.traveler == was.traveler
  claim identical(trip.backups, was.backups) and trip.cards.size == was.cards.size
  claim every i, card in was.cards {
    if draft.corrects_others and rides_to_name(was, draft).any(ride => ride.id == card.id) {
      identical(trip.cards[i], with_vehicle_of(card, draft.card()))
    } else {
      identical(trip.cards[i], card)
    }
  }

  // No room, outing, other vehicle or other firm's ride is ever given this one's answers.
  claim every i, card in was.cards {
    identical(trip.cards[i], card)
      or (card.kind == :transfer
        and have_like_vehicles(card, draft.original)
        and (is_same_supplier(card.supplier, draft.original.supplier)
          or is_same_supplier(card.supplier, draft.supplier)))
  }

  if draft.corrects_others { trip.give_vehicle(rides_to_name(trip, draft), draft.card()) }
}
