// What the agent does, on any trip. A step expects nothing.
import json
import test_tabs { BrowserTab, css, in_row, open_blank_tab, wait }
import ./words { renamed }
import ../rules/shelf { Shelf }
import ../rules/trip { Trip }

// Opens the page in a browser that has kept just this trip.
pub fn open_trip(trip: Trip) -> BrowserTab { open_with_storage(json.encode(Shelf { open: trip })) }

// Opens the page in a browser that has kept this text, which may be old or damaged.
pub fn open_with_storage(text: Str) -> BrowserTab {
  tab = open_blank_tab()
  tab.store(:local, "trips", text)
  tab.visit("/")
  tab
}

// Opens a form by a card's title or a button, types in these fields in this order, and saves it.
pub fn fill_in(tab: BrowserTab, form: Str, fields: [(Str, Str)]) {
  tab.click(form)
  for (field, text) in fields { tab.type(field, text) }
  tab.click("Save")
}

pub fn change_chair(tab: BrowserTab, fields: [(Str, Str)]) {
  tab.click("Change the chair")
  for (field, text) in fields { tab.type(field, text) }
  tab.click("Save and recheck")
}

pub fn rename_supplier(tab: BrowserTab, title: Str, name: Str) {
  tab.click(title)
  tab.type("Supplier", name)
  tab.click(renamed)
  tab.click("Save")
}

// Gives a card or a backup a width of the agent's own, with its figure.
pub fn add_own_spot(tab: BrowserTab, title: Str, spot: Str, width: Str) {
  tab.click(title)
  tab.type("Something else to measure", spot)
  tab.click("Add")
  tab.type(spot, width)
  tab.click("Save")
}

pub fn tick_confirmation(tab: BrowserTab, title: Str) {
  tab.click(title)
  tab.click(css("#agreed"))
  tab.click("Save")
}

// If a booking would go too, this leaves the page's question open.
pub fn delete(tab: BrowserTab, title: Str) {
  tab.click(title)
  tab.click("Delete")
}

pub fn add_backup(tab: BrowserTab, card: Str, title: Str, supplier: Str, figures: [(Str, Str)]) {
  fill_in(tab, "Add backup for {card}", [("Title", title), ("Supplier", supplier)] + figures)
}

pub fn use_backup(tab: BrowserTab, backup: Str) { tab.click("Use this one: {backup}") }

// The tab's label has the number of questions in it, so it can't be clicked by name.
pub fn show_questions(tab: BrowserTab) { tab.click(css("[role=tab]:has(.count)")) }

pub fn mark_as_asked(tab: BrowserTab, supplier: Str) {
  show_questions(tab)
  tab.click(in_row(supplier, "Mark as asked today"))
  tab.click("Days")
}

pub fn set_first_day(tab: BrowserTab, date: Str) {
  fill_in(tab, "Edit trip", [("First day", date)])
}

// Saves the open trip as a file, and returns what's in that.
pub fn save_as_file(tab: BrowserTab) -> List<u8> {
  tab.click("Trips")
  tab.click("Save as a file")
  (tab.downloads().last() else panic("nothing was saved")).body
}

pub fn open_file(tab: BrowserTab, bytes: [u8]) {
  tab.click("Trips")
  tab.click("Open a file")
  tab.add_file("trip.json", "application/json", bytes)
  tab.drop_files(css(".drop-zone"), ["trip.json"])
}

// Figures has to be open. Its search waits for a pause in the typing.
pub fn search_figures(tab: BrowserTab, words: Str) {
  tab.type(css(".figures input[type=search]"), words)
  wait(1s)
}
