import test_tabs { css, in_row, open_blank_tab, open_tab }
import ./helpers/readings { copied_letter, letter_headers, question_count }
import ./helpers/steps { change_chair, fill_in, mark_as_asked, show_questions }

with test_tabs

test "each supplier who owes an answer has a letter, so the confirmed hotel has none" {
  tab = open_tab("/")
  expect question_count(tab) == "21"
  expect letter_headers(tab) == [
    "Gaivota Cruises, 1 question, Last asked Jan 4",
    "Andorinha Taxis, 10 questions, Not asked yet",
    "Casa do Azulejo Azul, 3 questions, Last asked Jan 4",
    "Taberna da Viela, 6 questions, Not asked yet",
    "Rota Livre Vans, 1 question, Last asked Jan 4",
  ]
}

test "a letter asks only for what's missing, and doesn't name the traveler" {
  tab = open_tab("/")
  expect copied_letter(tab, "Casa do Azulejo Azul") == """
    Dear Casa do Azulejo Azul,

    I'm planning a trip for a client who uses a wheelchair.
    - Doors and ramps must be at least 71 cm (28 in) wide.
    - No step can be higher than 4 cm (1½ in).
    - Lifts and ramps must carry 220 kg (486 lb), for the client and chair together.

    Tile museum (May 12, 2027)
    1. What is the measured clear width of the narrowest door or passage inside?
    2. What is the weight limit of the lift? If it isn't needed, please say so.
    3. Can you confirm this booking as given here?

    Thank you.
    """
}

test "a misfit is quoted in the supplier's own unit, in the email too" {
  tab = open_tab("/")
  expect copied_letter(tab, "Gaivota Cruises")
    .contains("1. You gave 440 lb for the lift, which won't do.")
  show_questions(tab)
  link = tab.attribute(in_row("Gaivota Cruises", "Email"), "href") else ""
  expect link.starts_with("mailto:?subject=Measurements%20") and link.contains("440%20lb")
}

test "marking a letter as asked moves all its cards, and no others" {
  tab = open_tab("/")
  mark_as_asked(tab, "Andorinha Taxis")
  expect tab.texts(css("#day-2 .stage")) == ["Confirmed", "Measured", "Asked"]
  expect tab.texts(css("#day-3 .stage")) == ["Confirmed", "Asked", "Suggested", "Asked"]
  show_questions(tab)
  expect tab.count(css(".inquiry .tone-open")) == 1
}

test "a supplier was last asked on the latest of their cards' dates" {
  tab = open_tab("/")
  fill_in(tab, "Taxi back from the quay", [("Asked on", "2027-01-07")])
  fill_in(tab, "Taxi back from dinner", [("Asked on", "2027-01-05")])
  show_questions(tab)
  expect tab.texts(css(".inquiry .verdict"))[1] == "Last asked Jan 7"
}

test "when the trip moves, the hotel is asked again, over the agent's name" {
  tab = open_tab("/")
  fill_in(tab, "Edit trip", [("First day", "2027-05-17"), ("Sign letters as", "Ines")])
  expect copied_letter(tab, "Hotel das Camélias").ends_with("""
    Garden room (May 17, 2027 to May 20, 2027)
    1. Our plans have changed. Can you confirm it as given here?

    Thank you.
    Ines
    """)
}

test "a letter has all of its supplier's cards, and is shown just as it's copied" {
  tab = open_tab("/")
  letter = copied_letter(tab, "Andorinha Taxis")
  expect letter.ends_with("""
    5. Can you confirm this booking as given here?

    Taxi back from dinner (May 12, 2027, from Fado dinner (Taberna da Viela) to Hotel das Camélias)
    6. What is the measured clear width of the narrowest door, gate or aisle on the way?
    7. What is the measured height of the highest step or curb that has no ramp?
    8. What is the measured clear width of the boarding ramp or lift?
    9. What is the weight limit of the boarding ramp or lift? If it isn't needed, please say so.
    10. Can you confirm this booking as given here?

    Thank you.
    """)
  show_questions(tab)
  expect tab.texts(css(".letter"))[1] == letter.words().list().join(" ")
  expect tab.texts(css(".inquiry:nth-child(2) .answers button"))
    == ["Taxi back from the quay", "Taxi back from dinner"]
}

test "no letter changes with the traveler's name, or with their share of the weight" {
  tab = open_tab("/")
  fill_in(tab, "Fado dinner", [("Supplier", "")])
  show_questions(tab)
  letters = tab.texts(css(".letter"))
  expect letters.size == 5 and letters[3].starts_with("Hello")

  change_chair(tab, [
    ("Traveler's name", "Ada Quill"), ("Chair's weight", "120"), ("Traveler's weight", "100"),
  ])
  expect tab.is_visible("120 kg chair + 100 kg traveler") and tab.texts(css(".letter")) == letters
}

test "a supplier counts as asked only once all of their cards are" {
  tab = open_tab("/")
  fill_in(tab, "Taxi back from dinner", [("Asked on", "2027-01-05")])
  show_questions(tab)
  expect tab.texts(css(".inquiry .verdict"))[1] == "Not asked yet"
}

test "asking records the agent's own date, and confirms nothing" {
  // It's March 1 in UTC.
  tab = open_blank_tab()
  tab.set_time_zone("Pacific/Honolulu")
  tab.visit("/")
  show_questions(tab)
  tab.click(in_row("Rota Livre Vans", "Mark as asked today"))
  expect tab.texts(css(".inquiry .verdict")).last() == "Last asked Feb 28"
  expect question_count(tab) == "21" and tab.is_visible("1 of 4 days confirmed")
}
