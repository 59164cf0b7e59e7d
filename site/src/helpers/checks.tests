// Steps with expects of their own, which tests in more than one file go through.
import test_tabs { BrowserTab, css }
import ./porto { vans }
import ./readings { letter_to, status, verdicts }
import ./steps { fill_in, tick_confirmation }
import ./words { curb, gate, lapsed, unmeasured }

// Sees that the open form can't be saved with its title, and closes it.
pub fn expect_refusal(tab: BrowserTab) {
  stored = tab.stored(:local, "trips")
  tab.click("Save")
  expect tab.stored(:local, "trips") == stored
  expect tab.has_text(css(".form-dialog"), "The title has to tell them apart.")
  tab.click("Cancel")
}

// Gives the sample a new hotel, and sees that day 1 waits for the way there to be measured.
pub fn expect_new_hotel_needs_new_routes(tab: BrowserTab) {
  fill_in(tab, "Garden room", [("Supplier", "Hotel Miramar")])
  for van in vans { expect status(tab, van) == unmeasured }
  letter = letter_to(tab, "Rota Livre Vans")
  expect letter.count == "12 questions"
  for words in ["narrowest door, gate or aisle", "highest step or curb", "Can you confirm"] {
    expect letter.text.split_text(words).list().size == 5
  }

  fill_in(tab, "Garden room", [
    ("Entrance", "90"), ("Room door", "90"), ("Bathroom door", "90"), ("Highest step", "0"),
    ("Shower lip", "0"), ("Lift door", "90"), ("Lift limit", "400"),
  ])
  for title in ["Garden room", "Van from the airport"] { tick_confirmation(tab, title) }
  expect verdicts(tab)[0] == "Needs answers"
  tab.reload()
  expect verdicts(tab)[0] == "Needs answers"
  fill_in(tab, "Van from the airport", [(gate, "84"), (curb, "2")])
  expect verdicts(tab)[0] == "Confirmed"
}

// Gives the sample's cruise a new supplier, and sees that the driver has to say yes again.
pub fn expect_new_boat_needs_new_yes(tab: BrowserTab) {
  fill_in(tab, "Six bridges cruise", [("Supplier", "Lisbon Ferries")])
  expect status(tab, "Van to the quay") == unmeasured
  letter = letter_to(tab, "Rota Livre Vans")
  expect letter.count == "4 questions"
  expect letter.text.contains("from Hotel das Camélias to Six bridges cruise (Lisbon Ferries)")
  fill_in(tab, "Van to the quay", [(gate, "84"), (curb, "2")])
  expect status(tab, "Van to the quay") == lapsed
}
