// A ride's vehicle is known by its answers: its figures at `vehicle_spots`, and the no-lift tick.
// Rides from one supplier may share a vehicle, but only the agent can say that they do.
import ./card { Card, CardId, is_same_supplier }
import ./part { Part }
import ./spots { Spot, vehicle_spots }
import ./units { Dimension }

pub fn knows_vehicle(ride: Card) -> Bool {
  ride.has_no_lift or ride.figures.any((spot, _) => spot.is_on_vehicle())
}

// A ramp of 800 mm is one of 80 cm.
fn size_at(card: Card, spot: Spot) -> (Dimension, Int)? {
  card.figures.get(spot).map(figure => (figure.unit.dimension, figure.ticks()))
}

pub fn have_like_vehicles(a: Card, b: Card) -> Bool {
  claim result
    == (a.has_no_lift == b.has_no_lift and every spot: Spot {
      not spot.is_on_vehicle() or size_at(a, spot) == size_at(b, spot)
    })

  a.has_no_lift == b.has_no_lift
    and vehicle_spots.all(spot => size_at(a, :usual(spot)) == size_at(b, :usual(spot)))
}

// This ride, with the other's answers about the vehicle.
pub fn with_vehicle_of(take ride: Card, other: Card) -> Card {
  claim identical(result, Card {
    ..old ride,
    figures: result.figures,
    has_no_lift: other.has_no_lift,
  })

  claim every spot: Spot {
    result.figures.get(spot)
      == if spot.is_on_vehicle() { other.figures.get(spot) } else { (old ride).figures.get(spot) }
  }

  for spot in vehicle_spots { ride.record(:usual(spot), other.figures.get(:usual(spot))) }
  Card { ..ride, has_no_lift: other.has_no_lift }
}

// Whether this is a ride from that supplier, and isn't the card `id`. Rides that name no supplier
// may well have different ones.
pub fn is_other_ride_from(ride: Card, supplier: Str, id: CardId) -> Bool {
  ride.id != id
    and not ride.is_place()
    and not ride.supplier.is_empty()
    and is_same_supplier(ride.supplier, supplier)
}

// The ride whose vehicle's answers could be copied to this one, while it has no figure of its own.
pub fn ride_to_copy(cards: [Card], part: Part) -> Card? {
  card = part.card
  if card.is_place() or card.figures.any((spot, _) => part.figure(spot) is not none) { return none }

  // A backup from its card's own supplier is for another vehicle.
  ride = try cards.first_where(it => {
    it.id != part.backup_of and is_other_ride_from(it, card.supplier, card.id) and knows_vehicle(it)
  })

  if ride.has_no_lift and card.has_no_lift { none } else { ride }
}
