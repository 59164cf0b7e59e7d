// A supplier's yes counts only for the plan that it was given for.
import test_tabs { css, open_tab, wait }
import ./helpers/checks { expect_new_boat_needs_new_yes }
import ./helpers/readings { letter_to, status, verdicts }
import ./helpers/steps { fill_in, mark_as_asked, rename_supplier, set_first_day, tick_confirmation }
import ./helpers/words { lapsed }

with test_tabs

test "a driver's yes doesn't outlive the outing's supplier" {
  expect_new_boat_needs_new_yes(open_tab("/"))
}

test "a driver's yes lapses when the outing's supplier is only renamed" {
  tab = open_tab("/")
  if each(true, false) {
    rename_supplier(tab, "Six bridges cruise", "Gaivota Boats")
  } else {
    fill_in(tab, "Six bridges cruise", [("Supplier", "GAIVOTA CRUISES")])
  }

  expect status(tab, "Van to the quay") == lapsed
}

test "the tick names each stop's supplier, if it has one, and a hotel only once" {
  tab = open_tab("/")
  (supplier, stop) =
    each(("Lisbon Ferries", "Six bridges cruise (Lisbon Ferries)"), ("", "Six bridges cruise"))
  fill_in(tab, "Six bridges cruise", [("Supplier", supplier)])
  tab.click("Van to the quay")
  expect tab.is_visible(
    "The supplier has confirmed May 11, 2027, from Hotel das Camélias to {stop}"
  )
}

test "a booking that the hotel was asked to change doesn't come back with the plan" {
  tab = open_tab("/")
  is_marked = each(true, false)
  fill_in(tab, "Garden room", [("Nights", "2")])
  if is_marked { mark_as_asked(tab, "Hotel das Camélias") }
  expect letter_to(tab, "Hotel das Camélias").text.contains("Our plans have changed.")
  tab.reload()
  fill_in(tab, "Garden room", [("Nights", "3")])
  if is_marked {
    expect status(tab, "Garden room") == lapsed
    expect verdicts(tab) == ["Needs dates", "Doesn't fit", "Has a gap", "Needs dates"]
    tick_confirmation(tab, "Garden room")
  }

  expect status(tab, "Garden room").starts_with("Confirmed") and verdicts(tab)[0] == "Confirmed"
}

test "Undo brings back a booking that was let go" {
  tab = open_tab("/")
  fill_in(tab, "Garden room", [("Nights", "2")])
  mark_as_asked(tab, "Hotel das Camélias")
  tab.click("Undo")
  fill_in(tab, "Garden room", [("Nights", "3")])
  expect verdicts(tab)[0] == "Confirmed"
}

test "a date asked in the form lets a booking go, if it's lapsed before or after that Save" {
  tab = open_tab("/")

  // The first is the date that the card has already.
  asked = ("Asked on", each("2027-01-04", "2027-01-08"))
  shorter = ("Nights", "2")
  longer = ("Nights", "3")
  saves: List<List<(Str, Str)>> = match each(0..4) {
    0 => [[shorter], [asked], [longer]]
    1 => [[asked, shorter], [longer]]
    2 => [[shorter], [asked, longer]]
    else => [[shorter], [longer, asked]]
  }

  for fields in saves { fill_in(tab, "Garden room", fields) }
  expect status(tab, "Garden room") == lapsed
}

test "erasing the date asked lets nothing go, and nor does asking while the yes stands" {
  tab = open_tab("/")
  fill_in(tab, "Garden room", [("Asked on", "2027-01-08")])
  fill_in(tab, "Garden room", [("Nights", "2"), ("Asked on", "2027-01-09"), ("Asked on", "")])
  fill_in(tab, "Garden room", [("Nights", "3")])
  expect verdicts(tab)[0] == "Confirmed"
}

test "the date asked and a new yes can be saved together" {
  tab = open_tab("/")
  fill_in(tab, "Garden room", [("Nights", "2")])
  tab.click("Garden room")
  tab.type("Asked on", "2027-01-08")
  tab.type("Nights", each("2", "3"))
  tab.click(css("#agreed"))
  tab.click("Save")
  expect verdicts(tab)[0] == "Confirmed"
}

test "a card that's dragged to Asked lets its lapsed booking go" {
  tab = open_tab("/")
  tab.resize(1300, 2000)
  tick_confirmation(tab, "Fado dinner")
  set_first_day(tab, "2027-05-17")
  tab.click("Board")
  is_dragged = each(true, false)
  if is_dragged {
    tab.drag("Move Fado dinner", css("#lane-asked ul"))
    wait(500ms)
  }

  set_first_day(tab, "2027-05-10")
  tab.click("Fado dinner")
  expect tab.is_checked(css("#agreed")) == not is_dragged
}
