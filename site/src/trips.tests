import json
import test_tabs { BrowserTab, css, open_tab, role }
import ./helpers/readings { question_count, verdicts }
import ./helpers/steps { fill_in, open_file, open_with_storage, save_as_file, tick_confirmation }
import ./helpers/words { no_lift }
import ./rules/shelf { Shelf }
import ./sample { sample_trip }

with test_tabs

fn start_trip(tab: BrowserTab) {
  tab.click("Trips")
  tab.click("New trip")
  tab.type("Trip's name", "Oslo")
  tab.type("First day", "2027-06-30")
  tab.type("Number of days", "2")
  tab.click("Next: the traveler")
}

test "a new trip goes from nothing to confirmed" {
  tab = open_tab("/")
  start_trip(tab)
  for (field, figure) in [
    ("Chair's width", "62"), ("Step tolerance", "2"), ("Chair's weight", "14"),
    ("Traveler's weight", "80"),
  ] {
    expect tab.value(field) == ""
    tab.type(field, figure)
  }

  tab.click("Save and recheck")
  expect tab.is_visible("Jun 30, 2027 to Jul 1, 2027")
  expect verdicts(tab) == ["Has a gap", "Nothing planned"]

  tab.click("Add the room")
  tab.type("Title", "Room 4")
  for door in ["Entrance", "Room door", "Bathroom door"] { tab.type(door, "67") }
  for step in ["Highest step", "Shower lip"] { tab.type(step, "2") }
  tab.click(no_lift)
  tab.click("The supplier has confirmed June 30, 2027 to July 1, 2027")
  tab.click("Save")
  expect verdicts(tab) == ["Confirmed", "Confirmed"]
}

test "each trip keeps its own traveler" {
  tab = open_tab("/")
  start_trip(tab)
  tab.click("Cancel")
  tab.reload()
  expect tab.texts(css(".need")) == List.filled(3, "Not recorded")
  tab.click("Trips")
  tab.click("Go to Four days in Porto")
  expect tab.texts(css(".need"))[0] == "71 cm or more"
}

test "moving the trip warns first, and then nothing is confirmed" {
  tab = open_tab("/")
  tab.click("Edit trip")
  tab.type("First day", "2027-05-17")
  expect tab.is_visible("On new dates, 4 cards will have to be confirmed again.")
  tab.click("Save")
  expect tab.texts(css("#day-1 .stage")) == ["Measured", "Measured"]
  expect question_count(tab) == "25"
}

test "shortening a trip hides no card" {
  tab = open_tab("/")
  fill_in(tab, "Edit trip", [("Number of days", "1")])
  expect tab.count(css(".part")) == 10 and tab.is_visible("May 10, 2027 to May 13, 2027")
}

test "deleting a trip opens the next" {
  tab = open_tab("/")
  start_trip(tab)
  tab.click("Cancel")
  tab.click("Trips")
  tab.click("Delete this trip")
  tab.click("Delete")
  expect tab.texts(css("h1")) == ["Four days in Porto"]
}

test "deleting the last trip leaves an empty one" {
  tab = open_tab("/")
  tab.click("Trips")
  tab.click("Delete this trip")
  tab.click("Delete")
  expect tab.texts(css("h1")) == ["Untitled trip"]
  tab.click("Questions")
  expect tab.is_visible("There's nothing to ask any supplier.")
  tab.click("Board")
  expect tab.texts(css(".lane-count")) == ["0", "0", "0", "0"]
  tab.click("Figures")
  expect tab.is_visible("Add a card to see what has to be measured.")
}

test "damaged storage is reported" {
  tab = open_with_storage("not a trip")
  expect tab.is_visible("The trips in this browser couldn't be read, so this is the sample.")
}

test "a saved file opens in another browser, beside the trip that's there" {
  tab = open_tab("/")
  tick_confirmation(tab, "Van to the airport")

  colleague = open_tab("/", browser: "colleague")
  open_file(colleague, save_as_file(tab))
  expect verdicts(colleague) == ["Confirmed", "Doesn't fit", "Has a gap", "Confirmed"]
  colleague.click("Trips")
  expect colleague.is_visible("Go to Four days in Porto")
}

test "a file that isn't a trip changes nothing" {
  tab = open_tab("/")
  open_file(tab, `{"cards": []}`)
  expect tab.is_visible("trip.json isn't a saved trip.")
  tab.click("Cancel")
  expect tab.is_disabled("Undo")
}

test "a trip in inches starts with 2 in of clearance" {
  tab = open_tab("/")
  tab.click("in · lb")
  start_trip(tab)
  expect tab.value("Clearance") == "2" and tab.value("Clearance, unit") == "inch"
}

test "any of several trips can be opened, and none is lost" {
  tab = open_tab("/")
  for _ in 0..2 {
    start_trip(tab)
    tab.click("Cancel")
  }

  tab.click("Trips")
  tab.click("Go to Four days in Porto")
  expect tab.texts(css("h1")) == ["Four days in Porto"]
  tab.click("Trips")
  expect tab.count(role(:menuitem, "Go to Oslo")) == 2
}

test "a trip isn't deleted on a no, or if another tab has opened a different one" {
  tab = open_tab("/")
  tab.click("Trips")
  tab.click("Delete this trip")
  tab.click("Cancel")
  expect tab.texts(css("h1")) == ["Four days in Porto"]

  tab.click("Trips")
  tab.click("Delete this trip")
  start_trip(open_tab("/"))
  tab.click("Delete")
  expect tab.texts(css("h1")) == ["Oslo"]
}

test "the trip's form opens with what was saved, and Escape asks before it loses a change" {
  tab = open_tab("/")
  tab.click("Edit trip")
  tab.type("Sign letters as", "Ines")
  tab.type("Number of days", "6")
  tab.press("escape")
  tab.click("Keep editing")
  tab.click("Save")
  tab.click("Edit trip")
  expect tab.value("Sign letters as") == "Ines" and tab.value("Number of days") == "6"
}

// Drops these files at once. One that ends in .json is a saved trip, which has that name.
fn drop_at_once(tab: BrowserTab, names: [Str]) {
  for name in names {
    var trip = sample_trip()
    trip.details.title = name
    bytes = if name.ends_with(".json") { json.encode(trip).into_bytes() } else { [0xff, 'a'] }
    tab.add_file(name, "text/plain", if name == "notes.txt" { "Call Maya".bytes } else { bytes })
  }

  tab.click("Trips")
  tab.click("Open a file")
  tab.drop_files(css(".drop-zone"), names)
}

fn stored_titles(tab: BrowserTab) -> List<Text> {
  shelf = json.decode<Shelf>(tab.stored(:local, "trips") else return ["Four days in Porto"])
  ([shelf.open] + shelf.others).map(trip => trip.details.title)
}

test "two trips that are dropped at once are both added" {
  tab = open_tab("/")
  drop_at_once(tab, ["Oslo.json", "Rome.json"])
  expect stored_titles(tab) == ["Rome.json", "Oslo.json", "Four days in Porto"]
  expect tab.count(css("dialog")) == 0
}

test "a trip that's dropped with another file is added, and the other is named" {
  tab = open_tab("/")
  drop_at_once(tab, ["Oslo.json", "notes.txt"])
  expect stored_titles(tab) == ["Oslo.json", "Four days in Porto"]
  expect tab.texts(role(:alert)) == ["notes.txt isn't a saved trip."]
  expect tab.is_visible("Oslo.json was added.")
}

test "every dropped file is either added or named, wherever it comes among the others" {
  names: List<Str> = [
    each("Oslo.json", "notes.txt"),
    each("Rome.json", "photo.png"),
    each("Bern.json", "scan.pdf"),
  ]
  tab = open_tab("/")
  drop_at_once(tab, names)
  expect stored_titles(tab).reversed()[1..].join(", ")
    == names.filter(name => name.ends_with(".json")).join(", ")
  expect tab.texts(role(:alert))
    == names.filter(name => not name.ends_with(".json")).map(name => "{name} isn't a saved trip.")
}

test "once a file has added a trip, the button says Close, whatever is dropped next" {
  tab = open_tab("/")
  drop_at_once(tab, ["notes.txt"])
  expect tab.is_visible("Cancel") and not tab.is_visible("Close")
  tab.click("Cancel")

  drop_at_once(tab, ["Oslo.json", "photo.png"])
  expect tab.is_visible("Close") and not tab.is_visible("Cancel")
  tab.drop_files(css(".drop-zone"), ["notes.txt"])
  expect tab.texts(role(:alert)) == ["notes.txt isn't a saved trip."]
  tab.click("Close")
  expect tab.count(css("dialog")) == 0 and stored_titles(tab).size == 2
}
