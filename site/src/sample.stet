// The trip that a first visit shows. Its people and suppliers are made up. Each of its four days
// is in a different state: confirmed, blocked, missing a transfer, and waiting for a date.
import time { Date }
import ./rules/card { Card, DayIndex }
import ./rules/spots { Kind }
import ./rules/traveler { Traveler }
import ./rules/trip { Details, Trip }
import ./rules/units { Figure }

const asked_on = Date { year: 2027, month: 1, day: 4 }

pub fn sample_trip() -> Trip {
  start = Date { year: 2027, month: 5, day: 10 }
  var trip = Trip(Details { title: "Four days in Porto", start, planned_days: 4 }, maya())
  var cards: List<Card> = [
    van("Van from the airport", 0),
    hotel(),
    van("Van to the quay", 1),
    cruise(),
    taxi("Taxi back from the quay", 1),
    van("Van to the museum", 2),
    museum(),
    dinner(),
    taxi("Taxi back from dinner", 2),
    van("Van to the airport", 3),
  ]

  for i in 0..cards.size {
    cards[i].id = i + 1
    trip.put(cards[i])
  }

  for id in [1, 2, 3, 6] { trip.agree(id) }
  trip.measured_as_planned()
}

fn maya() -> Traveler {
  Traveler {
    name: "Maya Okafor",
    chair_name: "Power chair",
    chair_width: Figure.whole(66, :cm),
    clearance: Figure.whole(5, :cm),
    step_tolerance: Figure.whole(4, :cm),
    chair_weight: Figure.whole(152, :kg),
    body_weight: Figure.whole(68, :kg),
  }
}

fn suggestion(kind: Kind, title: Str, supplier: Str, day: DayIndex, claimed: Str) -> Card {
  Card { id: 0, kind, title, supplier, day, claimed }
}

fn van(title: Str, day: DayIndex) -> Card {
  var card = suggestion(:transfer, title, "Rota Livre Vans", day, "Adapted van with a rear ramp")
  card.figures[:usual(:gate)] = Figure.whole(84, :cm)
  card.figures[:usual(:curb)] = Figure.whole(2, :cm)
  card.figures[:usual(:ramp_width)] = Figure.whole(80, :cm)
  card.figures[:usual(:ramp_limit)] = Figure.whole(350, :kg)
  Card { ..card, asked_on }
}

fn taxi(title: Str, day: DayIndex) -> Card {
  suggestion(:transfer, title, "Andorinha Taxis", day, "Wheelchairs welcome")
}

fn hotel() -> Card {
  var card = suggestion(:room, "Garden room", "Hotel das Camélias", 0, "Fully accessible")
  card.figures[:usual(:entrance)] = Figure.whole(120, :cm)
  card.figures[:usual(:room_door)] = Figure.whole(85, :cm)
  card.figures[:usual(:bathroom_door)] = Figure.whole(760, :mm)
  card.figures[:usual(:highest_step)] = Figure.whole(2, :cm)
  card.figures[:usual(:shower_lip)] = Figure.whole(0, :cm)
  card.figures[:usual(:lift_door)] = Figure.whole(80, :cm)
  card.figures[:usual(:lift_limit)] = Figure.whole(630, :kg)
  Card { ..card, nights: 3, asked_on }
}

// Its lift would carry the chair, but not with Maya in it.
fn cruise() -> Card {
  var card =
    suggestion(:outing, "Six bridges cruise", "Gaivota Cruises", 1, "Our lift takes any wheelchair")
  card.figures[:usual(:entrance)] = Figure.whole(36, :inch)
  card.figures[:usual(:passage)] = Figure.whole(32, :inch)
  card.figures[:usual(:highest_step)] = Figure.whole(1, :inch)
  card.figures[:usual(:lift_door)] = Figure.whole(31, :inch)
  card.figures[:usual(:lift_limit)] = Figure.whole(440, :lb)
  Card { ..card, asked_on }
}

fn museum() -> Card {
  var card = suggestion(:outing, "Tile museum", "Casa do Azulejo Azul", 2, "Step-free throughout")
  card.figures[:usual(:entrance)] = Figure.whole(140, :cm)
  card.figures[:usual(:highest_step)] = Figure.whole(3, :cm)
  card.figures[:usual(:lift_door)] = Figure.whole(90, :cm)
  Card { ..card, asked_on }
}

fn dinner() -> Card {
  suggestion(:outing, "Fado dinner", "Taberna da Viela", 2, "Just one tiny step")
}
