// Changes the vehicles of a drawn fleet of rides, beside a model of which had the same answers.
// After each Save, the whole stored trip has to be the one that the model has.
import json
import random
import test_tabs { BrowserTab }
import ./helpers/readings { named_rides }
import ./helpers/steps { open_trip }
import ./helpers/words { correct_too, no_ramp }
import ./rules/backup { Backup }
import ./rules/card { Card }
import ./rules/examples { agreed_trip, figure, roomy }
import ./rules/shelf { Shelf }
import ./rules/trip { Trip }

with test_tabs

const suppliers: List<Text> = ["Alfa", "Alfa", "Alfa", "ALFA", "Bravo", "", ""]

// The figures are in centimeters and kilograms, and blank if they're not known.
data Answers { width: Text = "80", limit: Text = "350", has_no_lift: Bool = false }
data Ride { supplier: Text, answers: Answers }

const no_answers = Answers { width: "", limit: "" }

// Most are alike, and each of the others differs from those in one answer, or has none.
fn draw_answers(edit rng: random.Rng) -> Answers {
  match rng.below(10) {
    0 => Answers { width: "85" }
    1 => Answers { limit: "200" }
    2 => Answers { limit: "" }
    3 => Answers { has_no_lift: true }
    4 => no_answers
    else => Answers {}
  }
}

fn alike_rides(rides: [Ride], changed: Int, answers: Answers) -> List<Int> {
  was = rides[changed]
  var named = List<Int>()
  if was.supplier == "" or was.answers == no_answers or was.answers == answers { return named }
  for id, ride in rides {
    is_theirs = ride.supplier.equals_no_case_ascii(was.supplier)
    if id != changed and is_theirs and ride.answers == was.answers { named.push(id) }
  }

  named
}

fn ride_card(id: Int, ride: Ride) -> Card {
  Answers { width, limit, has_no_lift } = ride.answers
  var card = Card { ..roomy(id, :transfer, "Ride {id}"), supplier: ride.supplier, has_no_lift }
  card.record(:usual(:ramp_width), if width == "" { none } else { figure("{width} cm") })
  card.record(:usual(:ramp_limit), if limit == "" { none } else { figure("{limit} kg") })
  card
}

// The backup has the first ride's supplier and the commonest answers, and nothing may change it.
fn trip_of(rides: [Ride]) -> Trip {
  var trip = agreed_trip(List.filled_by(rides.size, id => ride_card(id, rides[id])))
  spare = Ride { supplier: rides[0].supplier, answers: Answers {} }
  trip.put_backup(Backup(ride_card(rides.size, spare), 0))
  trip
}

fn enter(tab: BrowserTab, answers: Answers) {
  if tab.is_checked(no_ramp) { tab.click(no_ramp) }
  tab.type("Ramp or lift width", answers.width)
  tab.type("Ramp or lift limit", answers.limit)
  if answers.has_no_lift { tab.click(no_ramp) }
}

test "a correction reaches just the rides that had the same answers, and only if it's ticked" {
  set_time_limit(120s)
  var rng = random.new(each(0..6))
  var rides: List<Ride> =
    suppliers.map(name => Ride { supplier: name, answers: draw_answers(edit rng) })
  tab = open_trip(trip_of(rides))
  for _ in 0..10 {
    (changed, answers) = (rng.below(rides.size), draw_answers(edit rng))
    named = alike_rides(rides, changed, answers)
    tab.click("Ride {changed}")
    enter(tab, answers)
    expect named_rides(tab) == named.map(id => "Ride {id} (day 1)")
    if not named.is_empty() and rng.chance(0.6) {
      tab.click(correct_too)
      for id in named { rides[id].answers = answers }
    }

    tab.click("Save")
    rides[changed].answers = answers
    expect json.try_decode<Shelf>(tab.stored(:local, "trips") else "")?.open == trip_of(rides)
  }
}
