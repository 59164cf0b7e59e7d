// What a backup's supplier is asked, and what they're not told.
import test_tabs { css, open_tab }
import ./helpers/porto { add_douro, cruise, douro }
import ./helpers/readings {
  backups, has_letter, letter_headers, letter_to, question_count, verdicts,
}
import ./helpers/steps { add_backup, fill_in, mark_as_asked, show_questions }
import ./helpers/words { curb, gate }

with test_tabs

test "a backup's supplier is asked for its figures, and for no booking" {
  set_time_limit(120s)
  tab = open_tab("/")
  add_douro(tab, figures: [])
  expect question_count(tab) == "26"
  letter = letter_to(tab, "Douro Boats")
  expect letter.count == "5 questions"
    and letter.text.contains("River cruise (May 11, 2027) 1. What is")
  for words in ["confirm", "Gaivota", cruise] { expect not letter.text.contains(words) }

  // Nor does anything around a letter give it away, since that's printed with it.
  show_questions(tab)
  expect not tab.texts(css(".inquiries"))[0].lower_ascii().contains("backup")
  tab.click("Open {douro}")
  expect tab.value("Supplier") == "Douro Boats" and tab.count(css("#agreed")) == 0
  tab.click("Cancel")

  mark_as_asked(tab, "Douro Boats")
  expect backups(tab) == ["River cruise, Douro Boats, Asked, Entrance: not measured"]
  expect letter_headers(tab).has("Gaivota Cruises, 1 question, Last asked Jan 4")
}

test "a backup is asked nothing once it's measured, or has a misfit" {
  set_time_limit(120s)
  tab = open_tab("/")
  add_douro(tab)
  expect question_count(tab) == "21"
  fill_in(tab, douro, [("Entrance", "")])
  expect has_letter(tab, "Douro Boats")
  fill_in(tab, douro, [("Lift limit", "485"), ("Lift limit, unit", "lb")])
  expect backups(tab) == ["River cruise, Douro Boats, Asked, Lift limit: 1 kg over the limit"]
  expect not has_letter(tab, "Douro Boats") and question_count(tab) == "21"
}

test "a transfer's backup shares its supplier's letter, and is asked again on a changed route" {
  set_time_limit(120s)
  tab = open_tab("/")
  add_backup(tab, "Van to the quay", "Van to the quay", "Andorinha Taxis", [])
  expect letter_to(tab, "Andorinha Taxis").count == "14 questions"
  fill_in(tab, "Van to the quay (backup from Andorinha Taxis)", [
    (gate, "90"),
    (curb, "1"),
    ("Ramp or lift width", "85"),
    ("Ramp or lift limit", "300"),
  ])
  expect letter_to(tab, "Andorinha Taxis").count == "10 questions"
  fill_in(tab, cruise, [("Supplier", "Lisbon Ferries")])
  letter = letter_to(tab, "Andorinha Taxis")
  expect letter.count == "12 questions" and not letter.text.contains("Rota Livre")
}

test "a driver's letter names only the stops in use" {
  set_time_limit(120s)
  tab = open_tab("/")
  letter = letter_to(tab, "Andorinha Taxis")
  add_douro(tab)
  add_backup(tab, "Garden room", "Sea room", "Hotel Miramar", [])
  expect letter_to(tab, "Andorinha Taxis") == letter
}

test "asking a hotel about another room leaves its booking alone" {
  set_time_limit(120s)
  tab = open_tab("/")
  add_backup(tab, "Garden room", "Room 12", "Hotel das Camélias", [])
  expect letter_to(tab, "Hotel das Camélias").count == "7 questions"
  mark_as_asked(tab, "Hotel das Camélias")
  expect verdicts(tab)[0] == "Confirmed" and backups(tab)[0].contains("Asked")
}
