import ./examples { agreed_trip, change, city_break, date, roomy }

fn route(trip: Trip, day: Int) -> List<Text> { trip.stops(day).map(stop => stop.card.title) }

fn lapsed(trip: Trip) -> List<Text> {
  trip.parts().filter(part => part.has_lapsed()).map(part => part.card.title)
}

test "a day runs from last night's room to tonight's" {
  trip = city_break()
  expect trip.day_count() == 3
  expect route(trip, 0) == ["Van in", "Hotel"]
  expect route(trip, 1) == ["Hotel", "Tram out", "Museum", "Tram back", "Hotel"]
  expect route(trip, 2) == ["Hotel", "Van out"]
}

test "a day of rest is just the room" {
  var trip = city_break()
  for id in 3..=5 { trip.remove(id) }
  expect route(trip, 1) == ["Hotel"]
}

test "moving the whole trip lapses every confirmation" {
  var trip = city_break()
  expect lapsed(trip).is_empty()
  trip.details.start = date("2027-05-04")
  expect lapsed(trip).size == 6
}

test "a card that moves to another day lapses, and so do the transfers that led to it" {
  var trip = city_break()
  trip.move(4, 2, 6)
  expect route(trip, 2) == ["Hotel", "Museum", "Van out"]
  expect lapsed(trip) == ["Tram out", "Tram back", "Museum", "Van out"]
}

test "a transfer to the museum doesn't count as one to the zoo" {
  var trip = city_break()
  trip.remove(4)
  zoo = roomy(trip.blank_card(:outing, 1).id, :outing, "Zoo", day: 1)
  trip.put(zoo)
  trip.move(zoo.id, 1, 5)
  expect lapsed(trip) == ["Tram out", "Tram back"]
}

test "a transfer to one hotel doesn't count as one to another" {
  var trip = city_break()
  change(edit trip, 2, card => card.supplier = "Another hotel")
  expect lapsed(trip) == ["Van in", "Hotel", "Tram out", "Tram back", "Van out"]
}

test "a transfer knows an outing by its title and its supplier, and a room by its hotel" {
  var trip = agreed_trip([
    roomy(1, :outing, "Museum"),
    roomy(2, :transfer, "Tram"),
    Card { ..roomy(3, :room, "Room 4"), supplier: "Miramar" },
  ])

  change(edit trip, 3, card => card.title = "Room 5")
  expect lapsed(trip).is_empty()
  change(edit trip, 1, card => card.supplier = "City Guides")
  expect lapsed(trip) == ["Museum", "Tram"]
  trip.agree(2)
  change(edit trip, 1, card => card.title = "Zoo")
  expect lapsed(trip) == ["Zoo", "Tram"]
}

test "a train doesn't reach the hotel just because the taxi after it was deleted" {
  var trip = agreed_trip([roomy(1, :transfer, "Train"), roomy(2, :transfer), roomy(3, :room)])
  trip.remove(2)
  expect lapsed(trip) == ["Train"]
}

test "a trip reads back from JSON, unless two of its cards share an id" {
  text = json.encode(city_break())
  expect json.try_decode<Trip>(text) == city_break()
  expect json.try_decode<Trip>(text.replace(`"id":3`, `"id":4`)) is none
}
