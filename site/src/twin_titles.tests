// Among a card and its backups, two from one supplier need titles that tell them apart.
import random
import test_tabs { BrowserTab, css, open_tab }
import ./helpers/checks { expect_refusal }
import ./helpers/porto { garden, hotel }
import ./helpers/readings { backups }
import ./helpers/steps { add_backup, fill_in, open_trip }
import ./helpers/words { renamed }
import ./rules/backup { Backup }
import ./rules/card { Card }
import ./rules/examples { agreed_trip, roomy }
import ./sample { sample_trip }

with test_tabs

const add_to_room = "Add backup for Garden room"

fn expect_refused_with(tab: BrowserTab, form: Str, fields: [(Str, Str)]) {
  tab.click(form)
  for (field, text) in fields { tab.type(field, text) }
  expect_refusal(tab)
}

fn backup_titles(tab: BrowserTab) -> List<Text> { tab.texts(css(".backup .open-card")) }

test "a backup from the card's own hotel needs another title, which the card then can't take" {
  set_time_limit(120s)
  tab = open_tab("/")
  expect_refused_with(tab, add_to_room, [("Supplier", hotel)])
  expect_refused_with(tab, add_to_room, [
    ("Title", "garden room "), ("Supplier", "hotel das camélias"),
  ])
  add_backup(tab, "Garden room", "Room 12", hotel, [])
  expect_refused_with(tab, "Garden room", [("Title", "Room 12")])
  expect_refused_with(tab, add_to_room, [("Title", "Room 12"), ("Supplier", hotel)])
  fill_in(tab, add_to_room, [("Supplier", "Hotel Miramar")])
  expect backup_titles(tab) == ["Room 12", "Garden room"]
}

test "a new supplier or a renaming can't make two alike, and a new title mends it" {
  set_time_limit(120s)
  tab = open_tab("/")
  add_backup(tab, "Garden room", "Garden room", "Hotel Miramar", [])
  expect_refused_with(tab, "Garden room (backup from Hotel Miramar)", [("Supplier", hotel)])
  tab.click("Garden room")
  tab.type("Supplier", "Hotel Miramar")
  tab.click(renamed)
  tab.click("Save")
  expect tab.is_focused("Title")
  tab.type("Title", "Sea room")
  tab.click("Save")
  expect tab.count(css(".form-dialog")) == 0 and tab.texts(css("#day-1 .part h3"))[1] == "Sea room"
}

test "another card, or another card's backup, can have the same title and supplier" {
  set_time_limit(120s)
  tab = open_tab("/")
  add_backup(tab, "Van to the quay", "Van to the museum", "Rota Livre Vans", [])
  add_backup(tab, "Van to the airport", "Van to the museum", "Rota Livre Vans", [])
  expect backups(tab).size == 2
}

test "a trip that was saved with two alike opens with both, and either can be retitled" {
  set_time_limit(120s)
  var trip = sample_trip()
  trip.put_backup(Backup(Card { ..trip.blank_backup(trip.cards[1]), supplier: hotel }, 2))
  tab = open_trip(trip)
  expect backups(tab) == ["Garden room, {hotel}, Suggested, Entrance: not measured"]
  expect tab.texts(css("#day-1 .part h3"))[1] == "Garden room"

  // The two that are alike don't stop a third from being saved.
  add_backup(tab, "Garden room", "Suite", hotel, [])
  expect backup_titles(tab) == ["Garden room", "Suite"]
  form = each("Garden room", garden)
  expect_refused_with(tab, form, [("What they claim", "Roomy")])
  fill_in(tab, form, [("Title", "Room 12")])
  expect tab.count(css(".form-dialog")) == 0
}

// A room as its hotel would read it in a letter.
fn as_read(room: (Text, Text)) -> Text { "{room.0.trim()} at {room.1}".lower_ascii() }

test "whatever is saved or switched, no hotel has two of a card's rooms by one name" {
  set_time_limit(120s)
  var rng = random.new(each(0..4))
  trip = agreed_trip([Card { ..roomy(1, :room, "Attic"), supplier: "Alfa" }])
  tab = open_trip(trip)

  // The room in use comes first, and then its backups.
  var rooms: List<(Text, Text)> = [("Attic", "Alfa")]
  for _ in 0..16 {
    position = rng.below(rooms.size + 1)
    row = ".backup:nth-child({position})"
    if 0 < position < rooms.size and rng.chance(0.3) {
      tab.click(css("{row} .link"))
      rooms.swap(0, position)
      continue
    }

    room: (Text, Text) =
      (["Attic", "ATTIC ", "Suite"][rng.below(3)], ["Alfa", "alfa", "Bravo"][rng.below(3)])
    var wanted = copy rooms
    if position == rooms.size {
      tab.click(css(".add-backup"))
      wanted.push(room)
    } else {
      tab.click(css(if position == 0 { ".part .open-card" } else { "{row} .open-card" }))
      wanted[position] = room
    }

    tab.type("Supplier", room.1)
    tab.type("Title", room.0)
    if Set.of(wanted.map(as_read)).size < wanted.size {
      expect_refusal(tab)
    } else {
      tab.click("Save")
      rooms = wanted
    }

    expect tab.texts(css(".open-card")) == rooms.map(it => "{it.0.trim()}")
  }
}
