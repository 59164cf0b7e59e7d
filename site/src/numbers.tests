// How a figure is typed, and how it's written wherever the page shows it.
import test_tabs { BrowserTab, css, in_row, open_tab }
import ./helpers/porto { cruise, sample_verdicts }
import ./helpers/readings { letter_to, question_count, status, verdicts }
import ./helpers/steps { change_chair, fill_in, save_as_file, search_figures, show_questions }

with test_tabs

const dinner = "Fado dinner"

fn open_in_inches() -> BrowserTab {
  tab = open_tab("/")
  tab.click("in · lb")
  tab
}

// What Figures has under Measured and Result, for one of a card's spots.
fn in_figures(tab: BrowserTab, title: Str, spot: Str) -> Text {
  tab.click("Figures")
  search_figures(tab, title)
  cells = tab.texts(css("tbody tr > *"))
  tab.click("Days")
  at = cells.find(spot) else panic("there's no such row")
  "{cells[at + 1]}, {cells[at + 3]}"
}

test "a figure's box takes ¼, ½ and ¾, which are shown as decimals" {
  set_time_limit(120s)
  tab = open_in_inches()
  fill_in(tab, dinner, [("Entrance", each("31½", "31 ½")), ("Highest step", "¾")])
  expect in_figures(tab, dinner, "Entrance") == "31.5 in, 3½ in to spare"
  expect in_figures(tab, dinner, "Highest step") == "0.75 in, ¾ in to spare"
}

test "the traveler's boxes take them too" {
  tab = open_in_inches()
  change_chair(tab, [("Chair's weight", "151¼")])
  tab.reload()
  tab.click("Change the chair")
  expect tab.value("Chair's weight") == "151.25" and tab.value("Chair's weight, unit") == "kg"
}

test "a half that's out of place stops the form from being saved" {
  set_time_limit(120s)
  tab = open_in_inches()
  typed = each("31.5½", "½31", "31½½")
  fill_in(tab, dinner, [("Entrance", typed)])
  expect tab.value("Entrance") == typed and tab.texts(css("output"))[0] == "not measured"
  tab.click("Cancel")
  expect in_figures(tab, dinner, "Entrance") == "Unknown, not measured"
}

test "the traveler's own figures keep their digits, but their sums are rounded" {
  tab = open_tab("/")
  change_chair(tab, [
    ("Chair's width", "66.25"), ("Clearance", "5.01"), ("Chair's weight", "152.06"),
    ("Traveler's weight", "68.75"),
  ])
  expect tab.texts(css(".sum"))[..2]
    == ["66.25 cm chair + 5.01 cm clearance", "152.06 kg chair + 68.75 kg traveler"]
  expect tab.texts(css(".need"))[..2] == ["71.3 cm or more", "221 kg or more"]
  expect tab.texts(css("#day-2 text"))[..2] == ["Chair 152.06 kg", "Traveler 68.75 kg"]
}

test "a step tolerance keeps its digits in the panel, the drawing and the letters" {
  tab = open_in_inches()
  change_chair(tab, [("Step tolerance", "0.625"), ("Step tolerance, unit", "in")])
  expect tab.texts(css(".need"))[2] == "0.625 in or less"
  expect tab.texts(css("#day-1 text"))[1] == "Chair takes 0.625 in"
  expect letter_to(tab, "Andorinha Taxis").text.contains("higher than 1.5 cm (0.625 in).")
}

test "the sample reads in quarter inches, and its verdicts are what they were" {
  tab = open_in_inches()
  expect tab.texts(css(".need")) == ["28 in or more", "486 lb or more", "1½ in or less"]
  expect tab.texts(css(".sum"))[..2]
    == ["26 in chair + 2 in clearance", "336 lb chair + 150 lb traveler"]
  expect tab.texts(css("#day-2 text")) == ["Chair 336 lb", "Traveler 150 lb", "440 lb", "limit"]
  expect verdicts(tab) == sample_verdicts and question_count(tab) == "21"
  for name in ["Days", "Board"] {
    tab.click(name)
    at = tab.texts(css(".part h3")).find("Van from the airport") else panic("it isn't shown")
    expect tab.texts(css(".part .part-risk"))[at] == "Ramp or lift width: 3½ in to spare"
  }
}

test "a door, a limit and room to spare are rounded down, and a shortfall up" {
  set_time_limit(120s)
  tab = open_in_inches()
  fill_in(tab, dinner, [
    ("Entrance", "82"), ("Entrance, unit", "cm"), ("Lift limit", "300"), ("Lift limit, unit", "kg"),
  ])
  expect in_figures(tab, dinner, "Entrance") == "32¼ in (82 cm), 4¼ in to spare"
  expect in_figures(tab, dinner, "Lift limit") == "661 lb (300 kg), 176 lb to spare"
  fill_in(tab, dinner, [("Entrance", "68")])
  expect tab.texts(css("#day-3 .weakest h3")) == ["Entrance: 1¼ in too narrow"]
  expect tab.texts(css("#day-3 text")) == ["26¾ in"]
}

test "a step is rounded up" {
  set_time_limit(120s)
  tab = open_in_inches()
  fill_in(tab, dinner, [("Highest step", "5"), ("Highest step, unit", "cm")])
  expect status(tab, dinner) == "Asked, Highest step: ½ in too high"
  expect in_figures(tab, dinner, "Highest step") == "2 in (5 cm), ½ in too high"
}

test "a limit is in whole kilograms, unless it was typed in them" {
  set_time_limit(120s)
  tab = open_tab("/")
  fill_in(tab, cruise, [("Lift limit", "435")])
  expect status(tab, cruise) == "Measured, Lift limit: 23 kg over the limit"
  expect in_figures(tab, cruise, "Lift limit") == "197 kg (435 lb), 23 kg over the limit"
  fill_in(tab, cruise, [("Lift limit", "199.3"), ("Lift limit, unit", "kg")])
  expect status(tab, cruise) == "Measured, Lift limit: 21 kg over the limit"
  expect in_figures(tab, cruise, "Lift limit") == "199.3 kg, 21 kg over the limit"
  expect letter_to(tab, "Gaivota Cruises").text.contains("You gave 199.3 kg for the lift")
}

test "the load is rounded up in each unit, from the exact sum" {
  tab = open_tab("/")
  change_chair(tab, [("Traveler's weight", "68.7")])
  expect tab.texts(css(".need"))[1] == "221 kg or more"
  expect tab.texts(css(".sum"))[1] == "152 kg chair + 68.7 kg traveler"
  letter = letter_to(tab, "Andorinha Taxis")
  for need in ["71 cm (28 in)", "4 cm (1½ in)", "221 kg (487 lb)"] {
    expect letter.text.contains(need)
  }
}

test "a figure in tenths of an inch is shown and kept as it was typed" {
  set_time_limit(120s)
  tab = open_in_inches()
  fill_in(tab, dinner, [("Entrance", "31.3")])
  expect in_figures(tab, dinner, "Entrance") == "31.3 in, 3¼ in to spare"
  tab.click("cm · kg")
  expect in_figures(tab, dinner, "Entrance") == "79.5 cm (31.3 in), 8.5 cm to spare"
  tab.reload()
  tab.click(dinner)
  expect tab.value("Entrance") == "31.3" and tab.value("Entrance, unit") == "inch"
  tab.click("Save")
  expect save_as_file(tab).contains(`{"amount":"31.3","unit":"inch"}`)
}

test "a search finds a margin in quarters, and an email carries them" {
  tab = open_in_inches()
  tab.click("Figures")
  search_figures(tab, "3½ in")
  expect tab.texts(css("tbody .verdict")).count(it => it == "3½ in to spare") == 5
  show_questions(tab)
  link = tab.attribute(in_row("Gaivota Cruises", "Email"), "href") else ""
  expect link.contains("1%C2%BD%20in")
}
