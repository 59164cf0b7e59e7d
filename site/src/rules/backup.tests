import json
import ./day { days_of }
import ./examples { change, city_break, figure, roomy }
import ./part { Part }
import ./trip { Trip }
import ./weakest { backup_to_offer, weakest_in_part }

// Ada's city break, with a zoo in case the museum won't do, and a taxi in case the tram won't.
fn with_backups() -> Trip {
  var trip = city_break()
  route = trip.part(trip.cards[2]).route
  trip.put_backup(Backup(Card { ..roomy(7, :outing, "Zoo"), supplier: "City Zoo" }, 4))
  trip.put_backup(Backup(Card { ..roomy(8, :transfer, "Taxi"), measured_for: route }, 3))
  trip
}

fn backups(trip: Trip, id: CardId) -> List<Part> {
  trip.backups_of(trip.part(trip.card(id) else panic("no such card")))
}

test "a new backup has the card's title and own spots, and none of its answers" {
  trip = city_break()
  extra_spots: List<ExtraSpot> = [ExtraSpot { label: "Terrace", gauge: :step }]
  card = Card { ..trip.cards[1], supplier: "Miramar", has_no_lift: true, extra_spots }
  expect trip.blank_backup(card)
    == Card { id: 7, kind: :room, day: 0, nights: 2, title: "Hotel", extra_spots }
}

test "a backup that fits is only measured, even with a yes for its terms" {
  var trip = with_backups()
  trip.put_backup(Backup { ..trip.backups[0], agreed: backups(trip, 4)[0].terms })
  expect backups(trip, 4).map(part => (part.stage(), weakest_in_part(part).severity()))
    == [(:measured, :sound)]
}

test "a backup that doesn't fit changes no day" {
  var trip = with_backups()
  var zoo = copy trip.backups[0]
  zoo.figures[:usual(:entrance)] = figure("60 cm")
  trip.put_backup(zoo)
  expect backups(trip, 4)[0].has_misfit() and days_of(trip) == days_of(city_break())
}

test "a backup has its card's day and route, and is deleted with it" {
  var trip = with_backups()
  expect backups(trip, 3)[0].stage() == :measured
  change(edit trip, 4, card => card.day = 2)
  expect backups(trip, 4)[0].card.day == 2 and backups(trip, 3)[0].stage() == :asked
  trip.remove(4)
  expect trip.backups.map(backup => backup.title) == ["Taxi"]
  trip.remove(8)
  expect trip.backups.is_empty() and trip.cards.size == 5
}

test "backups read back from JSON, unless one shares an id or has no card" {
  text = json.encode(with_backups())
  expect json.try_decode<Trip>(text) == with_backups()
  (right, wrong) =
    each((`"id":8`, `"id":7`), (`"id":8`, `"id":1`), (`"id":8`, `"id":9`), (`"of":3`, `"of":7`))
  expect json.try_decode<Trip>(text.replace(right, wrong)) is none
}

test "the backup that's offered has most to spare in proportion, and not in its own units" {
  var trip = city_break()
  change(edit trip, 4, card => card.record(:usual(:entrance), figure("60 cm")))

  // The lift has 20 kg to spare, which is under a tenth. The door's 10 cm is over a tenth.
  for (id, spot, text) in [
    (7, Spot.usual(:lift_limit), "230 kg"), (8, :usual(:entrance), "85 cm"),
  ] {
    var card = roomy(id, :outing)
    card.record(spot, figure(text))
    trip.put_backup(Backup(card, 4))
  }

  expect backup_to_offer(trip, weakest_in_part(trip.part(trip.cards[3])))?.card.id == 8
}

test "a card's new spot reaches each of its own backups, and no other card's" {
  var trip = with_backups()
  ramp = ExtraSpot { label: "Pier", gauge: :width }
  sill = ExtraSpot { ..ramp, gauge: :step }
  trip.put_backup(Backup(Card { ..roomy(9, :outing, "Park"), extra_spots: [sill] }, 4))
  change(edit trip, 4, card => card.extra_spots = [ramp, sill])
  expect trip.backups.map(backup => backup.extra_spots) == [[ramp, sill], [], [sill, ramp]]
}

test "the roomiest backup is passed over if it lacks a spot where its card fails" {
  var trip = with_backups()
  toilet = ExtraSpot { label: "Toilet", gauge: :width }
  (width, offered) = each(("74 cm", 9), ("75 cm", 7), ("", 7))
  change(edit trip, 4, card => {
    card.extra_spots = [toilet]
    card.record(:usual(:entrance), figure("60 cm"))
    if width != "" { card.record(:extra(toilet), figure(width)) }
  })

  trip.put_backup(Backup { ..trip.backups[0], extra_spots: [] })
  var park = Card { ..roomy(9, :outing, "Park"), extra_spots: [toilet] }
  park.record(:extra(toilet), figure("76 cm"))
  trip.put_backup(Backup(park, 4))
  expect backup_to_offer(trip, weakest_in_part(trip.part(trip.cards[3])))?.card.id == offered
}
