// The order in which the traveler meets a day's cards.
part of trip

// A room is met three times: on waking, where the agent planned the check-in, and at bedtime.
pub type Visit = morning | planned | evening
pub data Stop { card: Card, visit: Visit }

// Says what `Card.is_bed_for` should, without calling it.
pub spec fn sleeps_in(card: Card, night: Int) -> Bool {
  card.kind == :room and card.day <= night < card.day + card.nights
}

pub spec fn Trip.beds(self, night: Int) -> [Card] { @cards.filter(card => sleeps_in(card, night)) }

pub spec fn Trip.planned(self, day: Int) -> [Card] { @cards.filter(card => card.day == day) }

// Everywhere that the traveler goes on a day, from last night's room to tonight's.
pub fn Trip.stops(self, day: Int) -> List<Stop> {
  claim every card in @cards {
    if card.day == day or (card.kind == :room and card.day <= day <= card.day + card.nights) {
      any stop in result { identical(stop.card, card) }
    }
  }

  // Last night's room comes first, and then the day's own cards in the agent's order. Last comes
  // the way back to tonight's room, unless the traveler is there already.
  spec left = @beds(day - 1)
  spec by_day = left + @planned(day)
  spec way_back = @cards.filter(card => sleeps_in(card, day) and card.id != by_day.last()?.id)
  claim identical(result.map(stop => stop.card), by_day + way_back)
  claim every i, stop in result {
    stop.visit
      == if i < left.size { :morning } else if i < by_day.size { :planned } else { :evening }
  }

  // The traveler is never left out for the night.
  claim if not @beds(day).is_empty() { result.last() is some(stop) and sleeps_in(stop.card, day) }

  waking = @cards.filter(card => card.is_bed_for(day - 1))
  planned = @cards.filter(card => card.day == day)
  last_id = (waking + planned).last()?.id
  returning = @cards.filter(card => card.is_bed_for(day) and card.id != last_id)
  prove identical(waking, left)
  prove last_id == by_day.last()?.id
  prove identical(returning, way_back)
  visits(waking, :morning) + visits(planned, :planned) + visits(returning, :evening)
}

fn visits(cards: [Card], visit: Visit) -> List<Stop> { cards.map(card => Stop { card, visit }) }

// Whether `end` is the stop at this position, or is none where there's no stop.
spec fn is_end(end: Card?, stops: [Stop], position: Int) -> Bool {
  if position < 0 or position >= stops.size { return end is none }
  end is some(card) and identical(card, stops[position].card)
}

// The stops on each side of a transfer. A trip's first transfer has none before it.
fn Trip.ends(self, card: Card) -> (Card?, Card?) {
  claim if card.kind != :transfer { result == (none, none) }
  claim if card.kind == :transfer {
    every i, stop in @stops(card.day) {
      if identical(stop.card, card) {
        is_end(result.0, @stops(card.day), i - 1) and is_end(result.1, @stops(card.day), i + 1)
      }
    }
  }

  if card.is_place() { return (none, none) }

  stops = @stops(card.day)
  position = stops.find_where(stop => stop.card.id == card.id) else return (none, none)
  (stops[..position].last()?.card, stops.get(position + 1)?.card)
}
