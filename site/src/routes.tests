// A transfer's gate, its curb and the agent's own spots count only on the route they're for.
import test_tabs { css, open_tab }
import ./helpers/checks { expect_new_hotel_needs_new_routes }
import ./helpers/porto { cruise, vans }
import ./helpers/readings { letter_to, question_count, ride_figures, status }
import ./helpers/steps { add_own_spot, fill_in, rename_supplier, set_first_day }
import ./helpers/words { curb, gate, no_ramp, unmeasured }

with test_tabs

test "the curb at the old hotel doesn't confirm a day at the new one" {
  expect_new_hotel_needs_new_routes(open_tab("/"))
}

test "a renamed hotel and new dates leave the routes as they were" {
  tab = open_tab("/")
  if each(true, false) {
    rename_supplier(tab, "Garden room", "Hotel Camélias")
  } else {
    set_first_day(tab, "2027-05-17")
  }

  for van in vans {
    expect status(tab, van).starts_with("Measured") and ride_figures(tab, van) == "84 2 80 350"
  }

  expect letter_to(tab, "Rota Livre Vans").count == "4 questions"
}

test "a route's figures count again once the cards are put back" {
  tab = open_tab("/")
  for key in ["up", "down"] {
    tab.press_in("Move Fado dinner", "space")
    tab.press(key)
    tab.press("space")
    if key == "up" { expect status(tab, "Van to the museum") == unmeasured }
    tab.reload()
  }

  expect status(tab, "Van to the museum") == "Confirmed, Ramp or lift width: 9 cm to spare"
}

test "a copied ride brings the vehicle's figures, and not the route's" {
  tab = open_tab("/")
  tab.click("Taxi back from the quay")
  tab.type("Supplier", "Rota Livre Vans")
  tab.click("Copy its figures")
  tab.click("Save")
  expect ride_figures(tab, "Taxi back from the quay") == "- - 80 350"
  expect status(tab, "Taxi back from the quay") == unmeasured
  expect letter_to(tab, "Rota Livre Vans").count == "4 questions"
}

test "the agent's own spot stays on a new route, and is measured nowhere" {
  tab = open_tab("/")
  add_own_spot(tab, "Van from the airport", "Driveway", "90")
  fill_in(tab, "Garden room", [("Supplier", "Hotel Miramar")])

  tab.click("Van from the airport")
  expect tab.value("Driveway") == "" and tab.texts(css("output")).last() == "not measured"
  tab.click("Cancel")
  tab.click("Figures")
  expect tab.texts(css("tbody .verdict"))[..5]
    == ["not measured", "not measured", "9 cm to spare", "130 kg to spare", "not measured"]
}

test "a letter doesn't quote the old route's curb" {
  tab = open_tab("/")
  fill_in(tab, "Van from the airport", [(curb, "17")])
  expect letter_to(tab, "Rota Livre Vans").text.contains("You gave 17 cm")
  fill_in(tab, "Garden room", [("Supplier", "Hotel Miramar")])
  expect not letter_to(tab, "Rota Livre Vans").text.contains("You gave")
}

test "a route's figures count again when the old hotel is named again, or on Undo" {
  tab = open_tab("/")
  fill_in(tab, "Garden room", [("Supplier", "Hotel Miramar")])
  if each(true, false) {
    fill_in(tab, "Garden room", [("Supplier", "Hotel das Camélias")])
  } else {
    tab.click("Undo")
  }

  expect status(tab, "Van from the airport").starts_with("Confirmed")
}

test "a stop's old supplier brings its route back, however they had regained their name" {
  set_time_limit(120s)
  tab = open_tab("/")
  van = "Van to the quay"
  if each(true, false) {
    for name in ["", "Gaivota Cruises"] { fill_in(tab, cruise, [("Supplier", name)]) }
  } else {
    for name in ["Douro Boats", "Gaivota Cruise"] { fill_in(tab, cruise, [("Supplier", name)]) }
    rename_supplier(tab, cruise, "Gaivota Cruises")
  }

  is_measured_afresh = each(true, false)
  if is_measured_afresh { fill_in(tab, van, [(gate, "90"), (curb, "1")]) }
  for name in ["Douro Boats", "Gaivota Cruises"] { fill_in(tab, cruise, [("Supplier", name)]) }
  if is_measured_afresh {
    expect ride_figures(tab, van) == "90 1 80 350" and status(tab, van).starts_with("Confirmed")
    expect question_count(tab) == "26"
  } else {
    expect status(tab, van) == unmeasured and question_count(tab) == "28"
  }
}

test "one figure for a new route replaces all of the old route's, but one for the ramp doesn't" {
  tab = open_tab("/")
  (spot, figures) = each((gate, "- - 80 350"), ("Ramp or lift width", "84 2 84 350"))
  fill_in(tab, "Garden room", [("Supplier", "Hotel Miramar")])
  fill_in(tab, "Van from the airport", [(spot, "84")])
  fill_in(tab, "Garden room", [("Supplier", "Hotel das Camélias")])
  expect ride_figures(tab, "Van from the airport") == figures
}

test "what's typed is for the route that's saved, but a number whose unit was picked isn't" {
  tab = open_tab("/")
  fill_in(tab, "Van to the quay", [
    (gate, "84"),
    ("{curb}, unit", "mm"),
    ("Day", "Day 1 · Mon, May 10"),
  ])
  expect ride_figures(tab, "Van to the quay") == "84 - 80 350"
}

test "the form blanks the old route's figures as soon as the day changes, and takes them retyped" {
  tab = open_tab("/")
  tab.click("Van to the quay")
  tab.type("Day", "Day 1 · Mon, May 10")
  expect tab.value(gate) == "" and tab.value(curb) == ""
  tab.type(curb, "2")
  tab.type("Day", "Day 2 · Tue, May 11")
  expect tab.value(gate) == "84"
  tab.type("Day", "Day 1 · Mon, May 10")
  tab.click("Save")
  expect ride_figures(tab, "Van to the quay") == "- 2 80 350"
}

test "a first supplier leaves a route as it was, though erasing the last one didn't" {
  tab = open_tab("/")
  fill_in(tab, "Tile museum", [("Supplier", "")])
  expect status(tab, "Van to the museum") == unmeasured
  fill_in(tab, "Van to the museum", [(gate, "90"), (curb, "1")])
  fill_in(tab, "Tile museum", [("Supplier", "Museu do Vinho")])
  expect ride_figures(tab, "Van to the museum") == "90 1 80 350"
}

test "opening a card on a changed route and saving it changes nothing" {
  tab = open_tab("/")
  fill_in(tab, "Garden room", [("Supplier", "Hotel Miramar")])
  tab.reload()
  fill_in(tab, "Van from the airport", [])
  expect tab.is_disabled("Undo")
}

test "a ride that needs no ramp lends that answer, once" {
  tab = open_tab("/")
  tab.click("Taxi back from the quay")
  tab.type(gate, "90")
  tab.click(no_ramp)
  tab.click("Save")
  tab.click("Taxi back from dinner")
  tab.click("Copy its figures")
  expect tab.texts(css("output")) == ["not measured", "not measured"]
  expect not tab.is_visible("Copy its figures")
}
