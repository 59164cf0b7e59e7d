// A supplier's yes counts only for the plan that it was given for.
import test_tabs { open_tab }
import ./helpers { fill_in, lapse_the_van_to_the_quay, lapsed, rename_supplier, status }

with test_tabs

test "a driver's yes doesn't outlive the outing's supplier" {
  lapse_the_van_to_the_quay(open_tab("/"))
}

test "a driver's yes lapses when the outing's supplier is only renamed" {
  tab = open_tab("/")
  if each(true, false) {
    rename_supplier(tab, "Six bridges cruise", "Gaivota Boats")
  } else {
    fill_in(tab, "Six bridges cruise", [("Supplier", "GAIVOTA CRUISES")])
  }

  expect status(tab, "Van to the quay") == lapsed
}

test "the tick names each stop's supplier, if it has one, and a hotel only once" {
  tab = open_tab("/")
  (supplier, stop) =
    each(("Lisbon Ferries", "Six bridges cruise (Lisbon Ferries)"), ("", "Six bridges cruise"))
  fill_in(tab, "Six bridges cruise", [("Supplier", supplier)])
  tab.click("Van to the quay")
  expect tab.is_visible(
    "The supplier has confirmed May 11, 2027, from Hotel das Camélias to {stop}"
  )
}
