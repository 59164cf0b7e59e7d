// A backup is held to the agent's own spots on its card.
import test_tabs { BrowserTab, css, open_tab }
import ./helpers/porto { add_douro, cruise, douro }
import ./helpers/readings { backups, letter_to, offered_backups, question_count }
import ./helpers/steps { add_own_spot, fill_in }

with test_tabs

const toilet = "Toilet door"
const unmeasured_toilet = "River cruise, Douro Boats, Asked, Toilet door: not measured"
const fitting = "River cruise, Douro Boats, Measured, Lift door: 9 cm to spare"

fn weakest_link(tab: BrowserTab) -> List<Text> { tab.texts(css("#day-2 .weakest h3")) }

test "a card's new spot goes to its backup, which isn't offered until that's measured" {
  set_time_limit(120s)
  tab = open_tab("/")
  add_douro(tab)
  stored = tab.stored(:local, "trips")
  add_own_spot(tab, cruise, toilet, "50")
  expect weakest_link(tab) == ["Toilet door: 21 cm too narrow"] and offered_backups(tab).is_empty()
  expect backups(tab) == [unmeasured_toilet]
  letter = letter_to(tab, "Douro Boats")
  expect letter.count == "1 question" and letter.text.contains("clear width of “Toilet door”?")
  expect question_count(tab) == "23"

  tab.click("Undo")
  expect tab.stored(:local, "trips") == stored
  tab.click("Redo")
  fill_in(tab, douro, [(toilet, "80")])
  expect backups(tab) == [fitting]
    and offered_backups(tab) == [douro]
    and question_count(tab) == "22"
}

test "a backup that has lost the spot isn't offered while its card fails there" {
  set_time_limit(120s)
  tab = open_tab("/")
  add_douro(tab)
  add_own_spot(tab, cruise, toilet, "68")
  tab.click(douro)
  tab.click("Remove {toilet}")
  tab.click("Save")
  expect backups(tab) == [fitting]
  expect weakest_link(tab) == ["Lift limit: 21 kg over the limit"]
    and offered_backups(tab).is_empty()
  expect tab.is_visible("Use this one: {douro}")

  tab.click(cruise)
  expect tab.value(toilet) == "68"
  tab.type(toilet, "75")
  tab.click("Save")
  expect backups(tab) == [fitting] and offered_backups(tab) == [douro]
}

test "a spot that's named but not added goes too, and stays when the card loses it" {
  set_time_limit(120s)
  tab = open_tab("/")
  add_douro(tab)
  fill_in(tab, cruise, [("Something else to measure", toilet)])
  expect backups(tab) == [unmeasured_toilet]
  tab.click(cruise)
  tab.click("Remove {toilet}")
  tab.click("Save")
  expect backups(tab) == [unmeasured_toilet]
}

test "a backup's spot doesn't go to its card, and keeps its figure when the card gains it" {
  set_time_limit(120s)
  tab = open_tab("/")
  add_douro(tab)
  add_own_spot(tab, douro, toilet, "75")
  expect question_count(tab) == "21"
  add_own_spot(tab, cruise, toilet, "50")
  expect backups(tab) == ["River cruise, Douro Boats, Measured, Toilet door: 4 cm to spare"]
  expect offered_backups(tab) == [douro]
}
