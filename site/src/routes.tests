// A transfer's gate, its curb and the agent's own spots count only on the route they're for.
import test_tabs { css, open_tab }
import ./helpers {
  curb, fill_in, gate, letter_to, rename_supplier, ride_figures, set_first_day, status,
  tick_confirmation, verdicts,
}

with test_tabs

const vans = ["Van from the airport", "Van to the quay", "Van to the museum", "Van to the airport"]
const unmeasured = "Asked, Narrowest door or gate: not measured"

test "the curb at the old hotel doesn't confirm a day at the new one" {
  tab = open_tab("/")
  fill_in(tab, "Garden room", [("Supplier", "Hotel Miramar")])
  for van in vans { expect status(tab, van) == unmeasured }
  (count, letter) = letter_to(tab, "Rota Livre Vans")
  expect count == "12 questions"
  for words in ["narrowest door, gate or aisle", "highest step or curb", "Can you confirm"] {
    expect letter.split_text(words).list().size == 5
  }

  fill_in(tab, "Garden room", [
    ("Entrance", "90"), ("Room door", "90"), ("Bathroom door", "90"), ("Highest step", "0"),
    ("Shower lip", "0"), ("Lift door", "90"), ("Lift limit", "400"),
  ])
  for title in ["Garden room", "Van from the airport"] { tick_confirmation(tab, title) }
  expect verdicts(tab)[0] == "Needs answers"
  tab.reload()
  expect verdicts(tab)[0] == "Needs answers"
  fill_in(tab, "Van from the airport", [(gate, "84"), (curb, "2")])
  expect verdicts(tab)[0] == "Confirmed"
}

test "a renamed hotel and new dates leave the routes as they were" {
  tab = open_tab("/")
  if each(true, false) {
    rename_supplier(tab, "Garden room", "Hotel Camélias")
  } else {
    set_first_day(tab, "2027-05-17")
  }

  for van in vans {
    expect status(tab, van).starts_with("Measured") and ride_figures(tab, van) == "84 2 80 350"
  }

  expect letter_to(tab, "Rota Livre Vans").0 == "4 questions"
}

test "a route's figures count again once the cards are put back" {
  tab = open_tab("/")
  for key in ["up", "down"] {
    tab.press_in("Move Fado dinner", "space")
    tab.press(key)
    tab.press("space")
    if key == "up" { expect status(tab, "Van to the museum") == unmeasured }
    tab.reload()
  }

  expect status(tab, "Van to the museum") == "Confirmed, Ramp or lift width: 9 cm to spare"
}

test "a copied ride brings the vehicle's figures, and not the route's" {
  tab = open_tab("/")
  tab.click("Taxi back from the quay")
  tab.type("Supplier", "Rota Livre Vans")
  tab.click("Copy its figures")
  tab.click("Save")
  expect ride_figures(tab, "Taxi back from the quay") == "- - 80 350"
  expect status(tab, "Taxi back from the quay") == unmeasured
  expect letter_to(tab, "Rota Livre Vans").0 == "4 questions"
}

test "the agent's own spot stays on a new route, and is measured nowhere" {
  tab = open_tab("/")
  tab.click("Van from the airport")
  tab.type("Something else to measure", "Driveway")
  tab.click("Add")
  tab.type("Driveway", "90")
  tab.click("Save")
  fill_in(tab, "Garden room", [("Supplier", "Hotel Miramar")])

  tab.click("Van from the airport")
  expect tab.value("Driveway") == "" and tab.texts(css("output")).last() == "not measured"
  tab.click("Cancel")
  tab.click("Figures")
  expect tab.texts(css("tbody .verdict"))[..5]
    == ["not measured", "not measured", "9 cm to spare", "130 kg to spare", "not measured"]
}

test "a letter doesn't quote the old route's curb" {
  tab = open_tab("/")
  fill_in(tab, "Van from the airport", [(curb, "17")])
  expect letter_to(tab, "Rota Livre Vans").1.contains("You gave 17 cm")
  fill_in(tab, "Garden room", [("Supplier", "Hotel Miramar")])
  expect not letter_to(tab, "Rota Livre Vans").1.contains("You gave")
}
