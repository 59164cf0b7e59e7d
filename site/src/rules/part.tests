import ./examples { ada, date, figure, roomy }
import ./spots { ExtraSpot }

fn part_for(card: Card) -> Part {
  day = date("2027-05-03")
  terms = Terms { supplier: "", first_date: day, last_date: day }
  Part { card, traveler: ada(), terms, route: card.measured_for }
}

fn confirmed_room() -> Part {
  var part = part_for(roomy(1, :room))
  part.card.agreed = part.terms
  part
}

test "a card moves on as its supplier answers" {
  var part = part_for(Card { id: 1, kind: :transfer, day: 0, claimed: "Fully accessible" })
  expect part.stage() == :suggested
  part.card.asked_on = date("2027-01-08")
  expect part.stage() == :asked
  part.card.figures[:usual(:gate)] = figure("90 cm")
  part.card.figures[:usual(:curb)] = figure("2 cm")
  expect part.stage() == :asked
  part.card.has_no_lift = true
  expect part.stage() == :measured
  part.card.agreed = part.terms
  expect part.stage() == :confirmed
}

test "agreed dates confirm nothing while a spot is unknown" {
  var part = confirmed_room()
  part.card.extra_spots.push(ExtraSpot { label: "Balcony door", gauge: :width })
  expect part.stage() == :asked and not part.has_misfit()
}

test "a wider chair takes a confirmation away" {
  var part = confirmed_room()
  part.traveler.chair_width = figure("96 cm")
  expect part.stage() == :measured and part.has_misfit()
}

test "a confirmation lapses when the dates change" {
  var part = confirmed_room()
  expect part.stage() == :confirmed and not part.has_lapsed()
  part.terms.last_date = date("2027-05-04")
  expect part.stage() == :measured and part.has_lapsed()
}
