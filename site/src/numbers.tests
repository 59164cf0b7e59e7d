// How a figure is typed, and how it's written wherever the page shows it.
import test_tabs { BrowserTab, css, open_tab, wait }
import ./helpers { fill_in, letter_to }

with test_tabs

const dinner = "Fado dinner"

fn open_in_inches() -> BrowserTab {
  tab = open_tab("/")
  tab.click("in · lb")
  tab
}

// What Figures has under Measured and Result, for one of a card's spots.
fn in_figures(tab: BrowserTab, title: Str, spot: Str) -> Text {
  tab.click("Figures")
  tab.type(css(".evidence input[type=search]"), title)
  wait(1s)
  cells = tab.texts(css("tbody tr > *"))
  tab.click("Days")
  at = cells.find(spot) else panic("there's no such row")
  "{cells[at + 1]}, {cells[at + 3]}"
}

fn change_chair(tab: BrowserTab, fields: [(Str, Str)]) {
  tab.click("Change the chair")
  for (field, text) in fields { tab.type(field, text) }
  tab.click("Save and recheck")
}

test "a figure's box takes ¼, ½ and ¾, which are shown as decimals" {
  set_time_limit(120s)
  tab = open_in_inches()
  fill_in(tab, dinner, [("Entrance", each("31½", "31 ½")), ("Highest step", "¾")])
  expect in_figures(tab, dinner, "Entrance") == "31.5 in, 3.5 in to spare"
  expect in_figures(tab, dinner, "Highest step") == "0.75 in, 0.8 in to spare"
}

test "the traveler's boxes take them too" {
  tab = open_in_inches()
  change_chair(tab, [("Chair's weight", "151¼")])
  tab.reload()
  tab.click("Change the chair")
  expect tab.value("Chair's weight") == "151.25" and tab.value("Chair's weight, unit") == "kg"
}

test "a half that's out of place stops the form from being saved" {
  set_time_limit(120s)
  tab = open_in_inches()
  typed = each("31.5½", "½31", "31½½")
  fill_in(tab, dinner, [("Entrance", typed)])
  expect tab.value("Entrance") == typed and tab.texts(css("output"))[0] == "not measured"
  tab.click("Cancel")
  expect in_figures(tab, dinner, "Entrance") == "Unknown, not measured"
}

test "the traveler's own figures keep their digits, but their sums are rounded" {
  tab = open_tab("/")
  change_chair(tab, [
    ("Chair's width", "66.25"), ("Clearance", "5.01"), ("Chair's weight", "152.06"),
    ("Traveler's weight", "68.75"),
  ])
  expect tab.texts(css(".sum"))[..2]
    == ["66.25 cm chair + 5.01 cm clearance", "152.06 kg chair + 68.75 kg traveler"]
  expect tab.texts(css(".need"))[..2] == ["71.3 cm or more", "220.9 kg or more"]
  expect tab.texts(css("#day-2 text"))[..2] == ["Chair 152.06 kg", "Traveler 68.75 kg"]
}

test "a step tolerance keeps its digits in the panel, the drawing and the letters" {
  tab = open_in_inches()
  change_chair(tab, [("Step tolerance", "0.625"), ("Step tolerance, unit", "in")])
  expect tab.texts(css(".need"))[2] == "0.625 in or less"
  expect tab.texts(css("#day-1 text"))[1] == "Chair takes 0.625 in"
  expect letter_to(tab, "Andorinha Taxis").1.contains("higher than 1.5 cm (0.625 in).")
}
