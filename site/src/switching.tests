// Putting a backup to use, and going back.
import test_tabs { css, open_tab }
import ./helpers/porto {
  add_douro, cruise, douro, douro_figures, garden, sample_verdicts, use_sea_room, vans,
}
import ./helpers/readings {
  backups, has_letter, letter_to, offered_backups, question_count, ride_figures, status, verdicts,
}
import ./helpers/steps { add_backup, change_chair, fill_in, mark_as_asked, use_backup }
import ./helpers/words { curb, gate, lapsed, unmeasured }

with test_tabs

const gaivota = "Six bridges cruise (backup from Gaivota Cruises)"

test "a backup trades places with its card, and switching back puts the cards back" {
  set_time_limit(120s)
  tab = open_tab("/")
  add_douro(tab)
  use_backup(tab, douro)
  expect status(tab, "River cruise") == "Measured, It fits, but the date isn't confirmed"
  expect backups(tab)
    == ["Six bridges cruise, Gaivota Cruises, Measured, Lift limit: 21 kg over the limit"]
  tab.click(gaivota)
  expect tab.value("Lift limit") == "440" and tab.value("Lift limit, unit") == "lb"
  tab.click("Cancel")
  expect status(tab, "Van to the quay") == unmeasured and verdicts(tab)[1] == "Needs answers"
  expect question_count(tab) == "24" and not has_letter(tab, "Gaivota Cruises")
  expect letter_to(tab, "Douro Boats").count == "1 question"
  letter = letter_to(tab, "Rota Livre Vans")
  expect letter.count == "4 questions" and letter.text.contains("to River cruise (Douro Boats)")
  expect not letter.text.contains("Gaivota")

  tab.reload()
  use_backup(tab, gaivota)
  expect status(tab, "Van to the quay").starts_with("Confirmed")
  expect verdicts(tab) == sample_verdicts and question_count(tab) == "21"
}

test "a switch keeps the order of the other backups, and is one step of Undo" {
  set_time_limit(120s)
  tab = open_tab("/")
  add_backup(tab, cruise, "Ferry", "Ribeira Boats", [])
  add_douro(tab)
  add_backup(tab, cruise, "Barge", "Rabelo Tours", [])
  stored = tab.stored(:local, "trips")
  use_backup(tab, douro)
  expect tab.texts(css("#day-2 .part h3, #day-2 .backup .open-card"))
    == ["Van to the quay", "River cruise", "Ferry", cruise, "Barge", "Taxi back from the quay"]
  expect tab.is_focused(css("#day-2"))
  tab.press("ctrl+z")
  expect tab.stored(:local, "trips") == stored
}

test "another room in the same hotel has none of its answers, and is another stop" {
  set_time_limit(120s)
  tab = open_tab("/")
  add_backup(tab, "Garden room", "Room 12", "Hotel das Camélias", [])
  mark_as_asked(tab, "Hotel das Camélias")
  use_backup(tab, "Room 12 (backup from Hotel das Camélias)")
  expect status(tab, "Room 12") == "Asked, Entrance: not measured"
  for van in vans { expect status(tab, van) == unmeasured }
  letter = letter_to(tab, "Hotel das Camélias")
  expect letter.count == "9 questions" and letter.text.contains("Doors and ramps must be")
  expect letter.text.contains("8. Can you confirm this booking as given here? Garden room (")
  expect letter.text.contains("9. Our plans have changed. Can you cancel Garden room for May 10")
  fill_in(tab, "Van from the airport", [(gate, "84"), (curb, "2")])
  expect status(tab, "Van from the airport") == lapsed
}

test "switching back restores a yes only if its terms still stand" {
  set_time_limit(120s)
  tab = open_tab("/")
  use_sea_room(tab)
  expect backups(tab) == ["Garden room, Hotel das Camélias, Measured, Bathroom door: 5 cm to spare"]
  fill_in(tab, "Sea room", [("Nights", "2")])
  use_backup(tab, garden)
  expect status(tab, "Garden room") == lapsed
  fill_in(tab, "Garden room", [("Nights", "3")])
  expect verdicts(tab) == sample_verdicts
}

test "a transfer's backup brings no figure from a route that has gone" {
  set_time_limit(120s)
  tab = open_tab("/")
  add_backup(tab, "Van to the quay", "Cab", "Andorinha Taxis", [(gate, "90"), (curb, "1")])
  is_changed = each(true, false)
  if is_changed { fill_in(tab, cruise, [("Supplier", "Lisbon Ferries")]) }
  use_backup(tab, "Cab (backup from Andorinha Taxis)")
  expect ride_figures(tab, "Cab") == if is_changed { "- - - -" } else { "90 1 - -" }
}

test "a card that names no supplier keeps its answers as a backup, and when it's given one" {
  set_time_limit(120s)
  tab = open_tab("/")
  fill_in(tab, cruise, [("Supplier", ""), ("Entrance", "60")])
  add_douro(tab)
  use_backup(tab, douro)
  fill_in(tab, "Six bridges cruise (backup)", [("Supplier", "Lisbon Ferries")])
  expect backups(tab) == ["Six bridges cruise, Lisbon Ferries, Asked, Entrance: 11 cm too narrow"]
}

test "a card's form closes when another tab switches away from it" {
  set_time_limit(120s)
  (first, second) = (open_tab("/"), open_tab("/"))
  add_douro(first)
  first.click(cruise)
  use_backup(second, douro)
  expect first.count(css(".form-dialog")) == 0 and backups(first) == backups(second)
}

test "a misfit offers the backup with most to spare, of those that fit everywhere" {
  set_time_limit(120s)
  tab = open_tab("/")
  ribeira = "River cruise (backup from Ribeira Boats)"
  add_douro(tab)
  expect verdicts(tab)[1] == "Doesn't fit" and offered_backups(tab) == [douro]
  add_backup(tab, cruise, "River cruise", "Ribeira Boats", douro_figures)
  expect offered_backups(tab) == [douro]
  fill_in(tab, ribeira, [("Lift door", "100")])
  expect offered_backups(tab) == [ribeira]
  fill_in(tab, ribeira, [("Entrance", "")])
  expect offered_backups(tab) == [douro]
  fill_in(tab, ribeira, [("Lift limit", "485"), ("Lift limit, unit", "lb")])
  expect backups(tab)[1] == "River cruise, Ribeira Boats, Asked, Lift limit: 1 kg over the limit"
  expect offered_backups(tab) == [douro] and not has_letter(tab, "Ribeira Boats")

  tab.click(css(".switch-offer button"))
  expect status(tab, "River cruise").starts_with("Measured") and offered_backups(tab).is_empty()
}

test "a backup that the new chair doesn't fit isn't offered" {
  set_time_limit(120s)
  tab = open_tab("/")
  add_douro(tab)
  change_chair(tab, [("Chair's width", "76")])
  expect offered_backups(tab).is_empty()
  tab.click("Undo")
  expect offered_backups(tab) == [douro]
}

test "a room's backup is offered on each day that the room is the weakest link, and a misfit" {
  set_time_limit(120s)
  tab = open_tab("/")
  use_sea_room(tab)
  expect offered_backups(tab).is_empty()

  // Day 2's lift is a worse misfit than this door.
  fill_in(tab, "Sea room", [("Room door", "70")])
  expect offered_backups(tab) == [garden, garden, garden]
    and tab.count(css("#day-2 .switch-offer")) == 0
}

test "backups and the offer of one fit a phone, and leave the results in sight in Figures" {
  set_time_limit(120s)
  tab = open_tab("/")
  tab.resize(1280, 800)
  add_douro(tab)
  use_sea_room(tab)
  tab.click("Figures")
  (result, table) =
    (tab.bounding_box(css("tbody tr:first-child > :last-child")), tab.bounding_box(css(".figures")))
  expect result.x + result.width < table.x + table.width

  tab.click("Days")
  add_backup(tab, cruise, "W".repeat(60), "M".repeat(60), douro_figures)
  tab.resize(360, 740)
  expect tab.count(css(".backup")) == 3 and offered_backups(tab) == [douro]
  expect not tab.overflows_horizontally(css("html"))
}
