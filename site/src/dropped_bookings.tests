// A card's booking goes with the card or its supplier only after a warning.
import test_tabs { css, open_tab }
import ./helpers/porto { cruise, hotel, use_sea_room }
import ./helpers/readings { has_letter }
import ./helpers/steps { delete, fill_in, mark_as_asked, tick_confirmation }
import ./helpers/words { renamed }

with test_tabs

const booking = "Garden room for May 10, 2027 to May 13, 2027"
const warning = "{hotel} may still hold the booking of {booking}, which is still to be canceled."

test "deleting a card warns of its booking as it was agreed, even once that's withdrawn" {
  set_time_limit(120s)
  tab = open_tab("/")
  stored = tab.stored(:local, "trips")
  delete(tab, "Garden room")
  expect tab.is_visible(warning)
  tab.click("Keep it")
  tab.click("Cancel")
  expect tab.stored(:local, "trips") == stored

  fill_in(tab, "Garden room", [("Nights", "2")])
  if each(true, false) { mark_as_asked(tab, hotel) }
  delete(tab, "Garden room")
  expect tab.is_visible(warning)
  tab.click("Delete anyway")
  expect tab.count(css(".part")) == 9 and not has_letter(tab, hotel)

  delete(tab, "Fado dinner")
  expect tab.count(css(".part")) == 8 and tab.count(css("dialog")) == 0
}

test "a booking is warned of even if its card names no supplier" {
  set_time_limit(120s)
  tab = open_tab("/")
  fill_in(tab, "Fado dinner", [("Supplier", "")])
  tick_confirmation(tab, "Fado dinner")
  delete(tab, "Fado dinner")
  expect tab.is_visible(
    "Its supplier may still hold the booking of Fado dinner for May 12, 2027, which is still to be canceled."
  )
  tab.click("Delete anyway")
  expect tab.is_visible("Deleted Fado dinner. Undo brings it back.")
}

test "the warning has the card's new title and its supplier's new name, but the agreed dates" {
  set_time_limit(120s)
  tab = open_tab("/")
  tab.click("Garden room")
  tab.type("Title", "Room 12")
  tab.type("Nights", "2")
  tab.type("Supplier", "Hotel Camélias")
  tab.click(renamed)
  tab.click("Save")
  delete(tab, "Room 12")
  expect tab.is_visible(
    "Hotel Camélias may still hold the booking of Room 12 for May 10, 2027 to May 13, 2027, which is still to be canceled."
  )
}

test "one question gives the bookings of a card and of its backup" {
  set_time_limit(120s)
  tab = open_tab("/")
  use_sea_room(tab)
  tick_confirmation(tab, "Sea room")
  delete(tab, "Sea room")
  own = warning.replace(hotel, "Hotel Miramar").replace("Garden room", "Sea room")
  expect tab.is_visible("{own} {warning}")
  tab.click("Delete anyway")
  expect tab.count(css(".part")) == 9 and tab.count(css("dialog, .backup")) == 0
}

test "a booking that's unticked but not saved is still warned of" {
  set_time_limit(120s)
  tab = open_tab("/")
  tab.click("Garden room")
  tab.click(css("#agreed"))
  if each(true, false) { tab.click("Delete") } else { tab.type("Supplier", "Hotel Miramar") }
  expect tab.is_visible(warning)
}

test "the form warns of the booking while its supplier is replaced or erased" {
  set_time_limit(120s)
  tab = open_tab("/")
  tab.click("Garden room")
  expect not tab.is_visible(warning)
  for name in ["", "Hotel Miramar"] {
    tab.type("Supplier", name)
    expect tab.is_visible(warning)
  }

  tab.click(renamed)
  expect not tab.is_visible(warning)
  tab.click(renamed)
  tab.type("Title", "Sea room")
  tab.type("Nights", "2")
  expect tab.is_visible(warning)
  tab.type("Supplier", hotel)
  expect not tab.is_visible(warning)

  tab.type("Supplier", "Hotel Miramar")
  tab.click("Save")
  expect not has_letter(tab, hotel)
}

test "a card with no yes on record gives no warning for a new supplier" {
  set_time_limit(120s)
  tab = open_tab("/")
  tab.click(cruise)
  tab.type("Supplier", "Douro Boats")
  expect tab.has_text(css(".form-dialog"), "Saving drops the answers from Gaivota Cruises.")
  expect not tab.has_text(css(".form-dialog"), "may still hold")
}

test "the warning is in sight above Save, and isn't covered by the list of suppliers" {
  set_time_limit(120s)
  tab = open_tab("/")
  tab.resize(each(360, 1280), 740)
  tab.click("Garden room")
  tab.type("Supplier", "")
  list = tab.bounding_box(css("[role=listbox]"))
  (shown, save) = (tab.bounding_box(css("p", text: warning)), tab.bounding_box("Save"))
  expect list.y + list.height <= shown.y and shown.y + shown.height <= save.y
  expect save.y + save.height <= 740
}
