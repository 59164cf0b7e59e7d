// The worked example in README.md, step for step. questions.tests has the letter's exact words.
import test_tabs { css, open_tab }
import ./helpers/readings { has_letter, letter_to, question_count, stage_in_form, status, verdicts }
import ./helpers/steps { mark_as_asked, show_questions }

with test_tabs

test "the museum's answers take it from a letter to a confirmed card" {
  set_time_limit(120s)
  tab = open_tab("/")
  museum = "Casa do Azulejo Azul"
  expect status(tab, "Tile museum").starts_with("Asked") and question_count(tab) == "21"
  expect letter_to(tab, museum).count == "3 questions"
  mark_as_asked(tab, museum)

  show_questions(tab)
  tab.click("Open Tile museum")
  tab.type("Narrowest passage", "32")
  tab.type("Narrowest passage, unit", "in")
  expect tab.texts(css("output"))[1] == "10.2 cm to spare"
  tab.type("Lift limit", "300")
  expect tab.texts(css("output"))[4] == "80 kg to spare" and stage_in_form(tab) == "Measured"
  tab.click("The supplier has confirmed May 12, 2027")
  tab.click("Save")
  expect not has_letter(tab, museum) and question_count(tab) == "18"

  expect status(tab, "Tile museum").starts_with("Confirmed") and verdicts(tab)[2] == "Has a gap"
  expect tab.texts(css(".gap-words")) == ["No transfer from Tile museum to Fado dinner"]
}
