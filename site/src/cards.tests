import test_tabs { css, open_tab, role }
import ./helpers/readings { stage_in_form, verdicts }
import ./helpers/steps { add_own_spot, fill_in, tick_confirmation }
import ./helpers/words { no_lift, no_ramp }

with test_tabs

test "a gap is filled by a transfer, which moves through all four stages" {
  tab = open_tab("/")
  tab.click("Add the transfer")
  expect tab.texts(css(".form-dialog h2")) == ["New transfer"]
  tab.type("Title", "Roll to dinner")
  expect stage_in_form(tab) == "Suggested"
  tab.type("Asked on", "2027-01-08")
  expect stage_in_form(tab) == "Asked"
  tab.type("Narrowest door or gate, unit", "in")
  tab.type("Narrowest door or gate", "31 1/2")
  tab.type("Highest step or curb", "0")
  expect tab.texts(css("output"))
    == ["9 cm to spare", "4 cm to spare", "not measured", "not measured"]
  tab.click(no_ramp)
  expect stage_in_form(tab) == "Measured"
  tab.click(
    "The supplier has confirmed May 12, 2027, from Tile museum (Casa do Azulejo Azul) to Fado dinner (Taberna da Viela)"
  )
  expect stage_in_form(tab) == "Confirmed"
  tab.click("Save")

  expect tab.texts(css("#day-3 .part h3"))[1..4] == ["Tile museum", "Roll to dinner", "Fado dinner"]
  expect tab.texts(css("#day-3 .stage"))[2] == "Confirmed"
  expect tab.texts(css("#day-3 .weakest h3")) == ["Narrowest passage: not measured"]
  expect tab.texts(css("#day-3 text")) == ["?"]
  expect tab.attribute(css("#day-3 .clearance"), "width")?.to_float()?.round() == 90.0
}

test "the last date confirms its day" {
  tab = open_tab("/")
  tick_confirmation(tab, "Van to the airport")
  expect verdicts(tab)[3] == "Confirmed"
}

test "a supplier's yes doesn't confirm what doesn't fit" {
  tab = open_tab("/")
  tab.click("Six bridges cruise")
  tab.click(css("#agreed"))
  expect stage_in_form(tab) == "Measured"
  expect tab.is_visible("The card still isn't confirmed until every measurement fits.")
}

test "erasing a figure takes the day's confirmation away" {
  tab = open_tab("/")
  fill_in(tab, "Garden room", [("Shower lip", "")])
  expect verdicts(tab) == ["Needs answers", "Doesn't fit", "Has a gap", "Needs answers"]
}

test "a shorter stay has to be confirmed again, and leaves a night with no room" {
  tab = open_tab("/")
  tab.click("Garden room")
  tab.type("Nights", "2")
  expect not tab.is_checked(css("#agreed"))
  tab.click("Save")
  expect tab.texts(css("#day-1 .weakest h3")) == ["The plan changed, so confirm it again"]
  expect tab.texts(css("#day-3 .gap-words")).last() == "No room for the night"
}

test "a card needs a title, and one that's canceled leaves nothing behind" {
  tab = open_tab("/")
  fill_in(tab, "Add outing to day 4", [("Title", each("", "  ")), ("Entrance", "90")])
  tab.click("Cancel")
  expect tab.texts(css("#day-4 .part h3")) == ["Van to the airport"]
  tab.click("Add outing to day 4")
  expect tab.value("Entrance") == ""
}

test "a supplier can be picked from those on the trip" {
  tab = open_tab("/")
  tab.click("Add the transfer")
  tab.type("Supplier", "rota")
  tab.click(role(:option, "Rota Livre Vans"))
  expect tab.value("Supplier") == "Rota Livre Vans"
}

test "a spot of the agent's own has to be measured too, even if she forgets to press Add" {
  tab = open_tab("/")
  tab.click("Garden room")
  tab.type("Something else to measure", "Terrace sill")
  tab.type("What to measure about it", "Step")
  if each(true, false) { tab.press_in("Something else to measure", "enter") }
  tab.click("Save")
  expect tab.texts(css("#day-1 .weakest h3")) == ["Terrace sill: not measured"]

  tab.click("Garden room")
  tab.type("Terrace sill", "7")
  expect tab.texts(css("output")).last() == "3 cm too high"
  tab.click("Remove Terrace sill")
  expect stage_in_form(tab) == "Confirmed"
}

test "a second ride in the same van can copy its ramp, but not its confirmation" {
  tab = open_tab("/")
  tab.click("Taxi back from the quay")
  tab.type("Supplier", "Rota Livre Vans")
  tab.click("Copy its figures")
  expect tab.value("Ramp or lift limit") == "350" and stage_in_form(tab) == "Asked"
  tab.type("Narrowest door or gate", "84")
  tab.type("Highest step or curb", "2")
  expect stage_in_form(tab) == "Measured"
}

test "a copied ride brings the agent's own spots, which have to be measured again" {
  tab = open_tab("/")
  add_own_spot(tab, "Van from the airport", "Floor space", "60")
  tab.click("Taxi back from the quay")
  tab.type("Supplier", "Rota Livre Vans")
  tab.click("Copy its figures")
  tab.type("Narrowest door or gate", "84")
  tab.type("Highest step or curb", "2")
  tab.click("Save")
  expect tab.texts(css("#day-2 .part-risk")).last() == "Floor space: not measured"
}

test "the form shows that a new supplier has none of the old one's answers" {
  tab = open_tab("/")
  tab.click("Garden room")
  tab.type("Supplier", "Another hotel")
  expect stage_in_form(tab) == "Suggested"
  expect tab.is_visible(
    "Saving drops the answers from Hotel das Camélias. What you enter now is kept."
  )
  expect tab.value("Entrance") == "" and tab.texts(css("output")) == List.filled(7, "not measured")
}

test "a card that's given another day goes at the end of it" {
  tab = open_tab("/")
  fill_in(tab, "Tile museum", [("Day", "Day 4 · Thu, May 13")])
  expect tab.texts(css("#day-4 .part h3")) == ["Van to the airport", "Tile museum"]
}

test "a card that's begun in one day's gap goes at the end of another day" {
  tab = open_tab("/")
  fill_in(tab, "Add the transfer", [("Title", "Flight home"), ("Day", "Day 4 · Thu, May 13")])
  expect tab.texts(css("#day-4 .part h3")) == ["Van to the airport", "Flight home"]
}

test "millimeters that are typed as centimeters are questioned" {
  tab = open_tab("/")
  tab.click("Fado dinner")
  tab.type("Entrance", "680")
  expect tab.is_visible("That's very wide. Is the unit right?")
  tab.type("Entrance, unit", "mm")
  expect not tab.is_visible("That's very wide. Is the unit right?")
  expect tab.texts(css("output"))[0] == "3 cm too narrow"
}

test "a figure that's typed over with words stops counting at once" {
  tab = open_tab("/")
  tab.click("Garden room")
  tab.type("Entrance", "wide enough")
  expect tab.texts(css("output"))[0] == "not measured" and stage_in_form(tab) == "Asked"
}

test "a transfer that's given another day is confirmed for its new route" {
  tab = open_tab("/")
  tab.click("Van to the quay")
  tab.type("Day", "Day 1 · Mon, May 10")
  expect tab.is_visible("The date, route or supplier has changed since this was confirmed.")
  tab.click(
    "The supplier has confirmed May 10, 2027, from Hotel das Camélias to Hotel das Camélias"
  )
  tab.type("Narrowest door or gate", "84")
  tab.type("Highest step or curb", "2")
  tab.click("Save")
  expect tab.texts(css("#day-1 .stage")) == ["Confirmed", "Confirmed", "Confirmed"]
}

test "each row of the form says what its spot needs, and is colored by its own verdict" {
  tab = open_tab("/")
  tab.click("Six bridges cruise")
  tab.type("Entrance", "")
  expect tab.texts(css(".measure-row small"))
    == ["71 cm or more", "71 cm or more", "4 cm or less", "71 cm or more", "220 kg or more"]
  expect tab.texts(css(".measure-row.tone-open strong")) == ["Entrance"]
  expect tab.texts(css(".measure-row.tone-bad strong")) == ["Lift limit"]
}

test "a blank field is in the agent's units" {
  tab = open_tab("/")
  tab.click("in · lb")
  tab.click("Fado dinner")
  tab.type("Highest step", "2")
  tab.type("Lift limit", "400")
  expect tab.texts(css(".tone-bad > output")) == ["½ in too high", "86 lb over the limit"]
}

test "a spot of the agent's own is checked as what she picked" {
  tab = open_tab("/")
  tab.click("Garden room")
  (choice, verdict) = each(("Width", "1 cm too narrow"), ("Weight limit", "150 kg over the limit"))
  tab.type("Something else to measure", "Pool hoist")
  tab.type("What to measure about it", choice)
  tab.click("Add")
  tab.type("Pool hoist", "70")
  expect tab.texts(css("output")).last() == verdict
}

test "figures are offered only from one ride to another, with the same named supplier" {
  tab = open_tab("/")
  fill_in(tab, "Add transfer to day 4", [("Title", "Shuttle"), ("Ramp or lift width", "90")])
  tab.click("Garden room")
  tab.click(no_lift)
  tab.click("Save")

  // A gate says nothing of the vehicle, so this ride has nothing to lend.
  fill_in(tab, "Taxi back from dinner", [("Narrowest door or gate", "90")])

  tab.click("Add transfer to day 4")
  for supplier in ["", "Andorinha Taxis", "Hotel das Camélias", "Rota Livre Vans"] {
    tab.type("Supplier", supplier)
    expect tab.is_visible("Copy its figures") == (supplier == "Rota Livre Vans")
  }

  tab.click("Cancel")
  tab.click("Add outing to day 4")
  tab.type("Supplier", "Rota Livre Vans")
  expect not tab.is_visible("Copy its figures")
}

test "Escape asks before it loses a figure" {
  tab = open_tab("/")
  tab.click("Garden room")
  tab.type("Room door", "60")
  tab.press("escape")
  tab.click("Keep editing")
  expect tab.value("Room door") == "60"
}
