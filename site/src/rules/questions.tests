import ./examples { agreed_trip, change, city_break, figure }

test "a confirmed trip leaves nothing to ask" { expect inquiries(city_break().parts()).is_empty() }

test "a misfit asks for another way, and leaves the dates for later" {
  var trip = city_break()
  change(edit trip, 4, card => card.agreed = none)
  expect trip.parts().flat_map(questions) == [:dates]
  change(edit trip, 4, card => card.record(:usual(:entrance), figure("60 cm")))
  expect trip.parts().flat_map(questions) == [:alternative(:usual(:entrance), figure("60 cm"))]
}

test "a supplier gets one inquiry in any capitals, and cards with none are kept apart" {
  suppliers = ["Évora Cabs", "", "Tram", "évora cabs", ""]
  trip = agreed_trip(List.filled_by(5, i => Card {
    id: i,
    kind: :transfer,
    day: 0,
    supplier: suppliers[i],
  }))

  grouped = inquiries(trip.parts()).map(inquiry => inquiry.parts.map(part => part.card.id))
  expect grouped == [[0, 3], [1], [2], [4]]
}
