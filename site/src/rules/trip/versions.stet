// How a trip is saved, and how one from the page's first version is brought up to date.
part of trip

pub Trip is Json {
  is_saved = true
  version = 2

  fn upgrade(take old: TripV1) -> Trip {
    trip = Trip {
      details: old.details,
      traveler: old.traveler,
      cards: old.cards.map(card => Card { ..card, agreed: old.yes_of(card) }),
      next_id: old.next_id,
    }

    trip.measured_as_planned()
  }
}

// A trip from before cards recorded the route of their figures, or the suppliers at its ends.
type TripV1 { details: Details, traveler: Traveler, cards: List<Card>, next_id: CardId }
  claim every card in @cards { card.id < @next_id }
  // allow(slow-guard): A trip has tens of cards.
  claim every later in 0..@cards.size {
    every earlier in 0..later { @cards[earlier].id != @cards[later].id }
  }

pub TripV1 is Json

fn TripV1.yes_of(self, card: Card) -> Terms? {
  terms = try card.agreed
  Terms {
    ..terms,
    from: terms.from.map(end => @with_supplier(end)),
    to: terms.to.map(end => @with_supplier(end)),
  }
}

fn TripV1.with_supplier(self, end: End) -> End {
  // A yes that had lapsed still has, and one that stood still does.
  claim result.id == end.id and result.name == end.name
  claim every card in @cards {
    if card.id == end.id and card.as_end().name == end.name { result == card.as_end() }
  }

  card = @cards.first_where(it => it.id == end.id) else return end

  // A room went by its hotel, or else its title, so its name tells of a hotel that has since gone.
  if card.kind != :room or end.name == card.supplier {
    return End { ..end, supplier: card.supplier }
  }

  End { ..end, supplier: if end.name == card.title { "" } else { end.name } }
}

// Takes each card's figures to be for the route that it has now.
pub fn Trip.measured_as_planned(self) -> Trip {
  Trip { ..self, cards: @cards.map(card => Card { ..card, measured_for: @route(card) }) }
}
