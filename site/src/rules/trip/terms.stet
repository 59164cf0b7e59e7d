// Holds a card up against the plan, to find the terms that it needs a yes for and its route.
part of trip

pub fn Trip.part(self, card: Card) -> Part {
  claim identical(result.card, card)
    and result.traveler == @traveler
    and result.terms == @terms(card)
    and result.route == @route(card)
    and not result.is_backup()

  ends = @ends(card)
  Part { card, traveler: @traveler, terms: @terms_between(card, ends), route: route_between(ends) }
}

// Every card, in the order of the trip.
pub fn Trip.parts(self) -> List<Part> {
  claim is_permutation(result.map(part => part.card), @cards)
  claim every part in result { identical(part, @part(part.card)) }
  claim every part in result {
    any card in @cards { identical(card, part.card) }
  }

  claim every card in @cards {
    any part in result { identical(part.card, card) }
  }

  claim every i in 1..result.size { result[i - 1].card.day <= result[i].card.day }

  in_order = @cards.sorted_by(card => card.day)
  parts = in_order.map(card => @part(card))
  prove identical(parts.map(part => part.card), in_order)
  parts
}

// A card's first and last dates, in days since 1970.
spec fn Trip.dates_of(self, card: Card) -> (Int, Int) {
  first = time.epoch_day(@details.start) + card.day
  (first, first + if card.kind == :room { card.nights } else { 0 })
}

spec fn names(end: End?, stop: Card?) -> Bool {
  card = stop else return end is none
  end is some(it)
    and it.id == card.id
    and it.name == known_as(card)
    and it.supplier == card.supplier
}

spec fn known_as(card: Card) -> [u8] {
  if card.kind == :room and card.supplier != "" { card.supplier } else { card.title }
}

// What the plan, as it now stands, needs this card's supplier to agree to.
pub fn Trip.terms(self, card: Card) -> Terms {
  claim result.supplier == card.supplier and not result.is_withdrawn
  claim (time.epoch_day(result.first_date), time.epoch_day(result.last_date)) == @dates_of(card)
  claim names(result.from, @ends(card).0) and names(result.to, @ends(card).1)

  @terms_between(card, @ends(card))
}

fn Trip.terms_between(self, card: Card, ends: (Card?, Card?)) -> Terms {
  Terms {
    supplier: card.supplier,
    first_date: @date_of(card.day),
    last_date: @date_of(card.last_day()),
    from: ends.0?.as_end(),
    to: ends.1?.as_end(),
  }
}

fn Trip.route(self, card: Card) -> Route { route_between(@ends(card)) }

fn route_between(ends: (Card?, Card?)) -> Route {
  Route { from: ends.0?.as_waypoint(), to: ends.1?.as_waypoint() }
}
