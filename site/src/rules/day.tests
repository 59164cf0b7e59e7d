import ./examples { agreed_trip, change, city_break, figure, roomy }

fn confirmed(trip: Trip) -> List<Bool> { days_of(trip).map(day => day.is_confirmed()) }

test "one transfer that isn't confirmed holds back its day alone" {
  var trip = city_break()
  expect confirmed(trip) == [true, true, true]
  change(edit trip, 5, card => card.agreed = none)
  expect confirmed(trip) == [true, false, true]
}

test "a room counts on every day of the stay, including the last morning" {
  var trip = city_break()
  change(edit trip, 2, card => card.figures[:usual(:bathroom_door)] = figure("60 cm"))
  expect confirmed(trip) == [false, false, false]
}

test "a way back to the hotel has to be planned" {
  var trip = city_break()
  trip.remove(5)
  expect confirmed(trip) == [true, false, true]
  expect Day.of(trip, 1).links.map(link => link.stranded_at?.id) == [none, none, none, 4]
}

test "every night but the last day's needs a room" {
  trip = agreed_trip([roomy(1, :outing), roomy(2, :outing, day: 1)])
  expect confirmed(trip) == [false, true]
}

test "a day with nothing planned isn't confirmed" { expect confirmed(agreed_trip([])) == [false] }
