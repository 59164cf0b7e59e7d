import ./examples { change, city_break, figure }
import ./spots { UsualSpot }
import ./trip { Trip }

fn measure(edit trip: Trip, id: Int, spot: UsualSpot, measured: Str) {
  change(edit trip, id, card => card.figures[:usual(spot)] = figure(measured))
}

fn weakest_on_second_day(trip: Trip) -> Text {
  match weakest_in_day(Day.of(trip, 1)) else panic("the day is empty") {
    :measurement(part, finding) => "{part.card.title}: {finding.spot.label()}"
    :no_transfer(from, to) => "{from.title} to {to.title}"
    :no_room => "no room"
    :not_agreed(part) => "{part.card.title}: dates"
  }
}

test "each worse kind of trouble takes the place of the last" {
  var trip = city_break()
  measure(edit trip, 4, :entrance, "76 cm")
  expect weakest_on_second_day(trip) == "Museum: Entrance"
  change(edit trip, 3, card => card.agreed = none)
  expect weakest_on_second_day(trip) == "Tram out: dates"
  change(edit trip, 4, card => _ = card.figures.swap_remove(:usual(:passage)))
  expect weakest_on_second_day(trip) == "Museum: Narrowest passage"
  trip.remove(5)
  expect weakest_on_second_day(trip) == "Museum to Hotel"
  measure(edit trip, 2, :shower_lip, "41 mm")
  expect weakest_on_second_day(trip) == "Hotel: Shower lip"
}

test "margins are compared in proportion" {
  var trip = city_break()
  measure(edit trip, 4, :entrance, "80 cm")     // 5 in 80 to spare.
  measure(edit trip, 5, :ramp_limit, "220 kg")  // 10 in 220 to spare.
  expect weakest_on_second_day(trip) == "Tram back: Ramp or lift limit"
  measure(edit trip, 3, :ramp_limit, "190 kg")  // 20 in 210 short.
  measure(edit trip, 4, :entrance, "65 cm")     // 10 in 75 short.
  expect weakest_on_second_day(trip) == "Museum: Entrance"
}

test "a level floor isn't a tight fit for a chair that takes no steps" {
  var trip = city_break()
  trip.traveler.step_tolerance = figure("0 cm")
  expect weakest_on_second_day(trip) == "Hotel: Entrance"
}
