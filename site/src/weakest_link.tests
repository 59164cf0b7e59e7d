import test_tabs { BrowserTab, css, open_tab }
import ./helpers/readings { status, verdicts }
import ./helpers/steps { change_chair, delete, fill_in }
import ./helpers/words { unmeasured }

with test_tabs

fn drawn(tab: BrowserTab, selector: Str, attribute: Str) -> Text? {
  (try (try tab.attribute(css(selector), attribute)).to_float()).to_fixed(1)
}

test "each day names its weakest link" {
  tab = open_tab("/")
  expect tab.texts(css(".weakest h3")) == [
    "Bathroom door: 5 cm to spare",
    "Lift limit: 21 kg over the limit",
    "No transfer is planned",
    "It fits, but the date isn't confirmed",
  ]
  expect tab.texts(css("#day-1 .comparison dd")) == ["76 cm (760 mm)", "71 cm or more"]
  expect tab.texts(css("#day-2 .comparison dd")) == ["199 kg (440 lb)", "220 kg or more"]
  expect tab.has_text(css("#day-3 .reason"), "from Tile museum to Fado dinner")
  expect tab.has_text(css("#day-4 .reason"), "Van to the airport")
}

test "the door and the chair are drawn to one scale" {
  tab = open_tab("/")

  // The door's 76 cm are 90 pixels, so 71 cm are 84.1, and the chair's 66 are 78.16.
  expect drawn(tab, "#day-1 .jamb", "x") == "45.0"
  expect drawn(tab, "#day-1 .clearance", "width") == "84.1"
  expect tab.attribute(css("#day-1 .chair"), "transform")?.starts_with("scale(0.7815") == true
}

test "the traveler is drawn on top of the chair, and crosses the lift's limit" {
  tab = open_tab("/")
  expect tab.texts(css("#day-2 text")) == ["Chair 152 kg", "Traveler 68 kg", "199 kg", "limit"]

  // 220 kg are 120 pixels.
  expect drawn(tab, "#day-2 .chair-load", "height") == "82.9"
  expect drawn(tab, "#day-2 .body-load", "y") == "-120.0"
  expect drawn(tab, "#day-2 .limit", "y1") == "-108.9"
}

test "a door and a step are rounded against the trip, in the drawing and below it" {
  tab = open_tab("/")
  tab.click("in · lb")

  // The door is 29.92 in, and the need is 27.95.
  expect tab.texts(css("#day-1 text")) == ["29¾ in"]
  expect tab.texts(css("#day-1 .comparison dd")) == ["29¾ in (760 mm)", "28 in or more"]
  change_chair(tab, [("Step tolerance", "1.5")])

  // The step is 0.79 in, and the tolerance is 0.59.
  expect tab.texts(css("#day-1 text")) == ["Step 1 in", "Chair takes ½ in"]
  expect tab.texts(css("#day-1 .comparison dd")) == ["1 in (2 cm)", "½ in or less"]
}

test "a door that hasn't been measured is only outlined" {
  tab = open_tab("/")
  expect tab.count(css("#day-1 .obstacle.unknown")) == 0
  fill_in(tab, "Garden room", [("Room door", "")])
  expect tab.count(css("#day-1 .obstacle.unknown")) == 1
}

test "a night with no room is its day's weakest link" {
  tab = open_tab("/")
  delete(tab, "Garden room")
  tab.click("Delete anyway")
  expect tab.texts(css("#day-1 .weakest h3, #day-1 .reason"))
    == ["No room for the night", "The trip goes on tomorrow, and no room covers tonight."]

  // The last van no longer leaves from that room, so its gate and curb have to be measured again.
  expect verdicts(tab) == ["Has a gap", "Doesn't fit", "Has a gap", "Needs answers"]
  expect status(tab, "Van to the airport") == unmeasured
}

test "two rooms for one night are their day's weakest link" {
  tab = open_tab("/")
  fill_in(tab, "Add room to day 1", [("Title", "Attic")])
  expect tab.texts(css("#day-1 .weakest h3, #day-1 .reason"))
    == ["Two rooms share a night", "Shorten or delete either Garden room or Attic."]
  expect verdicts(tab) == ["Has a gap", "Doesn't fit", "Has a gap", "Needs dates"]
}
