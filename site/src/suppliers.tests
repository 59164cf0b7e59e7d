import test_tabs { BrowserTab, css, open_tab }
import ./helpers/readings { copied_letter, letter_headers, verdicts }
import ./helpers/steps { add_own_spot, fill_in, open_trip, show_questions, tick_confirmation }
import ./helpers/words { curb, gate, no_lift, renamed }
import ./rules/examples { change }
import ./sample { sample_trip }

with test_tabs

fn room_status(tab: BrowserTab) -> Text {
  "{tab.texts(css("#day-1 .stage"))[1]}, {tab.texts(css("#day-1 .part-risk"))[1]}"
}

// The figures in a room's open form, with a dash for each blank.
fn room_figures(tab: BrowserTab) -> Text {
  [
    "Entrance", "Room door", "Bathroom door", "Highest step", "Shower lip", "Lift door",
    "Lift limit",
  ]
    .map(spot => if tab.value(spot) == "" { "-" } else { tab.value(spot) })
    .join(" ")
}

test "a new hotel starts from nothing, and one Undo brings the old one back" {
  tab = open_tab("/")
  fill_in(tab, "Garden room", [("Supplier", "Hotel Miramar")])
  expect room_status(tab) == "Suggested, Entrance: not measured"
  expect verdicts(tab) == ["Needs answers", "Doesn't fit", "Has a gap", "Needs answers"]

  expect letter_headers(tab).has("Hotel Miramar, 8 questions, Not asked yet")
  letter = copied_letter(tab, "Hotel Miramar")
  expect letter.contains("Garden room (May 10, 2027 to May 13, 2027)")
  expect letter.contains("8. Can you confirm this booking as given here?")
  tab.click("Undo")
  expect verdicts(tab)[0] == "Confirmed"
}

test "a new hotel's booking doesn't confirm it on the old one's figures" {
  tab = open_tab("/")
  fill_in(tab, "Garden room", [("Supplier", "Hotel Miramar")])
  for title in ["Garden room", "Van from the airport"] { tick_confirmation(tab, title) }
  expect verdicts(tab)[0] == "Needs answers"
  tab.reload()
  expect verdicts(tab)[0] == "Needs answers"
}

test "what's typed before or after the new name is kept, even if it equals the old figure" {
  tab = open_tab("/")
  tab.click("Garden room")
  is_named_first = each(true, false)
  if is_named_first { tab.type("Supplier", "Hotel Miramar") }
  tab.type("Entrance", "120")
  tab.type("Room door", "90")
  if not is_named_first { tab.type("Supplier", "Hotel Miramar") }
  expect room_figures(tab) == "120 90 - - - - -"
  tab.click("Save")

  expect room_status(tab) == "Asked, Bathroom door: not measured"
  expect letter_headers(tab).has("Hotel Miramar, 6 questions, Not asked yet")
  show_questions(tab)
  tab.click("Open Garden room")
  expect room_figures(tab) == "120 90 - - - - -"
}

test "a new boat isn't told of the old one's lift, or quoted in its words" {
  tab = open_tab("/")
  expect tab.texts(css("#day-2 q")) == ["Our lift takes any wheelchair"]
  fill_in(tab, "Six bridges cruise", [("Supplier", "Douro Boats")])

  // The van comes first, so it would be the weakest link until its new route is measured.
  fill_in(tab, "Van to the quay", [(gate, "84"), (curb, "2")])
  expect verdicts(tab)[1] == "Needs answers" and tab.count(css("#day-2 q")) == 0
  expect letter_headers(tab).has("Douro Boats, 6 questions, Not asked yet")
  expect not copied_letter(tab, "Douro Boats").contains("440")
}

test "a new boat is asked about its lift, though the old one needed none" {
  tab = open_tab("/")
  tab.click("Six bridges cruise")
  tab.click(no_lift)
  tab.click("Save")
  fill_in(tab, "Six bridges cruise", [("Supplier", "Douro Boats")])
  expect letter_headers(tab).has("Douro Boats, 6 questions, Not asked yet")
  letter = copied_letter(tab, "Douro Boats")
  expect letter.contains("4. What is the measured clear width of the lift's door?")
  expect letter.contains("5. What is the weight limit of the lift?")
}

test "a hotel that's only renamed keeps its answers, and has to confirm again" {
  tab = open_tab("/")
  tab.click("Garden room")
  tab.type("Supplier", "Hotel Camélias")
  tab.click(renamed)
  expect tab.is_visible(
    "Saving keeps the answers from Hotel das Camélias, but not an earlier confirmation."
  )
  expect room_figures(tab) == "120 85 760 2 0 80 630"
  tab.click("Save")
  expect room_status(tab) == "Measured, The plan changed, so confirm it again"
  expect letter_headers(tab).has("Hotel Camélias, 1 question, Last asked Jan 4")
  show_questions(tab)
  tab.click("Open Garden room")
  expect room_figures(tab) == "120 85 760 2 0 80 630"
}

test "a figure that's entered before the renaming is ticked isn't replaced by the old one" {
  tab = open_tab("/")
  tab.click("Garden room")
  tab.type("Supplier", each("Hotel Camélias", "Hotel Camélais"))
  tab.type("Bathroom door", "68")
  tab.type("Supplier", "Hotel Camélias")
  tab.click(renamed)
  expect room_figures(tab) == "120 85 68 2 0 80 630"
  tab.click(css("#agreed"))
  tab.click("Save")
  expect room_status(tab) == "Measured, Bathroom door: 3 cm too narrow"
}

test "an earlier tick doesn't give the old hotel what was entered for another" {
  tab = open_tab("/")
  tab.click("Garden room")
  tab.type("Supplier", "Hotel Camélias")
  tab.click(renamed)
  tab.type("Supplier", "Hotel Miramar")
  tab.type("Bathroom door", "95")
  tab.type("Supplier", "Hotel Camélias")
  expect not tab.is_checked(renamed) and room_figures(tab) == "- - 95 - - - -"
}

test "saying that one name is a renaming says nothing of the next, or of none" {
  tab = open_tab("/")
  tab.click("Garden room")
  tab.type("Supplier", "Hotel Camélias")
  tab.click(renamed)
  tab.type("Supplier", each("Hotel Miramar", " "))
  tab.click("Save")
  expect room_status(tab) == "Suggested, Entrance: not measured"
}

test "a new title keeps the answers, and so do new capitals" {
  tab = open_tab("/")
  fill_in(tab, "Garden room", [("Title", "Room 12")])
  expect room_status(tab) == "Confirmed, Bathroom door: 5 cm to spare"
  fill_in(tab, "Room 12", [("Supplier", " HOTEL DAS CAMÉLIAS")])
  expect room_status(tab) == "Measured, The plan changed, so confirm it again"
}

test "figures can't reach a new hotel by way of no supplier" {
  tab = open_tab("/")
  fill_in(tab, "Garden room", [("Supplier", "")])
  fill_in(tab, "Garden room", [("Supplier", "Hotel Miramar")])
  tab.click("Garden room")
  expect room_figures(tab) == "- - - - - - -"
}

test "a card that had no supplier keeps its figures when it's given one" {
  tab = open_tab("/")
  fill_in(tab, "Add outing to day 4", [("Title", "Market"), ("Entrance", "90")])
  fill_in(tab, "Market", [("Supplier", "Mercado Velho")])
  tab.click("Market")
  expect tab.value("Entrance") == "90"
}

test "typing the old name back loses nothing, and nor does Cancel" {
  tab = open_tab("/")
  tab.click("Garden room")
  tab.type("Supplier", "Hotel Miramar")
  if each(false, true) { tab.type("Bathroom door", "95") }
  if each(true, false) {
    tab.type("Supplier", "Hotel das Camélias")
    expect room_figures(tab) == "120 85 760 2 0 80 630"
    expect tab.value("Bathroom door, unit") == "mm"
    tab.click("Save")
  } else {
    tab.click("Cancel")
  }

  expect room_status(tab) == "Confirmed, Bathroom door: 5 cm to spare"
  expect verdicts(tab)[0] == "Confirmed" and tab.is_disabled("Undo")
}

test "figures that were copied from one firm's van don't go to another firm" {
  tab = open_tab("/")
  tab.click(each("Add the transfer", "Taxi back from dinner"))
  tab.type("Title", "Ride")
  tab.type("Supplier", "Rota Livre Vans")
  tab.click("Copy its figures")
  tab.type("Supplier", each("Andorinha Taxis", "Ribeira Cabs"))
  tab.click("Save")
  tab.click("Ride")
  expect tab.texts(css("output")) == List.filled(4, "not measured")
}

test "the agent's own spot stays, and has to be measured again" {
  tab = open_tab("/")
  add_own_spot(tab, "Garden room", "Terrace door", "90")
  fill_in(tab, "Garden room", [("Supplier", "Hotel Miramar")])
  expect copied_letter(tab, "Hotel Miramar")
    .contains("8. What is the measured clear width of “Terrace door”?")
}

test "picking another unit doesn't give one supplier's number to the next" {
  tab = open_tab("/")
  is_copied = each(false, true)
  tab.click(if is_copied { "Taxi back from dinner" } else { "Van to the airport" })
  if is_copied {
    tab.type("Supplier", "Rota Livre Vans")
    tab.click("Copy its figures")
  }

  tab.type("Highest step or curb", "1")
  tab.type("Highest step or curb, unit", "in")
  for unit in ["st", "lb"] { tab.type("Ramp or lift limit, unit", unit) }
  expect tab.texts(css("output"))[3] == "62 kg over the limit"
  tab.type("Supplier", "Ribeira Cabs")
  expect tab.texts(css("output"))
    == ["not measured", "1.4 cm to spare", "not measured", "not measured"]
}

test "picking a unit beside a blank doesn't erase what another supplier gave" {
  tab = open_tab("/")
  tab.click("Tile museum")
  tab.type("Supplier", "Museu do Vinho")
  tab.type("Lift limit", "200")
  tab.type("Supplier", "Casa do Azulejo Azul")
  tab.type("Lift limit, unit", "lb")
  tab.type("Supplier", "Museu do Vinho")
  expect tab.texts(css("output")).last() == "20 kg over the limit"
}

test "a saved card keeps its answers, even if it was confirmed under another name" {
  var trip = sample_trip()
  change(edit trip, 2, card => card.supplier = "Hotel Camélias")
  tab = open_trip(trip)
  fill_in(tab, "Garden room", [])
  expect room_status(tab) == "Measured, The plan changed, so confirm it again"
  expect tab.is_disabled("Undo")
}
