// Short ways to write the values that tests need.
import time { Date }
import ./amount { Amount }
import ./card { Card, CardId, DayIndex }
import ./spots { Kind }
import ./traveler { Traveler }
import ./trip { DayCount, Details, Trip }
import ./units { Figure, Unit }

// Reads a figure such as "31 7/8 in".
pub fn figure(text: Str) -> Figure {
  (number, symbol) = text.cut_last(' ')
  Figure {
    amount: Amount.read(number) else panic("not an amount"),
    unit: Unit.all.first_where(unit => unit.symbol() == symbol) else panic("not a unit"),
  }
}

// She needs doors of 75 cm, steps of 4 cm at most, and lifts that take 210 kg.
pub fn ada() -> Traveler {
  Traveler {
    name: "Ada Quill",
    chair_width: figure("70 cm"),
    clearance: figure("5 cm"),
    step_tolerance: figure("4 cm"),
    chair_weight: figure("148 kg"),
    body_weight: figure("62 kg"),
  }
}

pub fn date(text: Str) -> Date { Date.parse(text) else panic("not a date") }

// A card with every spot measured, and plenty of room for Ada.
pub fn roomy(id: CardId, kind: Kind, title: Str = "", day: DayIndex = 0) -> Card {
  var card = Card { id, kind, title, day }
  for spot in card.spots() {
    card.figures[spot] = figure(match spot.gauge() {
      :width => "100 cm"
      :step => "0 cm"
      :load => "400 kg"
    })
  }

  card
}

// Ada's trip from May 3, to which every supplier has agreed.
pub fn agreed_trip(cards: [Card], days: DayCount = 1) -> Trip {
  var trip = Trip(Details { title: "Porto", start: date("2027-05-03"), planned_days: days }, ada())
  for card in cards { trip.put(card) }
  for card in cards { trip.agree(card.id) }
  trip.measured_as_planned()
}

// She arrives on the first day, sees a museum on the second, and leaves on the third.
pub fn city_break() -> Trip {
  agreed_trip([
    roomy(1, :transfer, "Van in"),
    Card { ..roomy(2, :room, "Hotel"), nights: 2 },
    roomy(3, :transfer, "Tram out", day: 1),
    roomy(4, :outing, "Museum", day: 1),
    roomy(5, :transfer, "Tram back", day: 1),
    roomy(6, :transfer, "Van out", day: 2),
  ])
}

pub fn change(edit trip: Trip, id: Int, make_change: fn(edit Card)) {
  var card = trip.card(id) else panic("no such card")
  make_change(edit card)
  trip.put(card)
}
