// Steps and readings that the tests of a changed plan share.
import test_tabs { BrowserTab, css, in_row }

pub const gate = "Narrowest door or gate"
pub const curb = "Highest step or curb"
pub const renamed = "It's the same supplier, renamed"
pub const correct_too = "It's the same vehicle, so correct these too"

pub const vans = [
  "Van from the airport",
  "Van to the quay",
  "Van to the museum",
  "Van to the airport",
]

pub const lapsed = "Measured, The plan changed, so confirm it again"
pub const unmeasured = "Asked, Narrowest door or gate: not measured"

// Opens a card, types in these fields in this order, and saves it.
pub fn fill_in(tab: BrowserTab, title: Str, fields: [(Str, Str)]) {
  tab.click(title)
  for (field, text) in fields { tab.type(field, text) }
  tab.click("Save")
}

// Sees that the open form can't be saved with its title, and closes it.
pub fn expect_refusal(tab: BrowserTab) {
  stored = tab.stored(:local, "trips")
  tab.click("Save")
  expect tab.stored(:local, "trips") == stored
  expect tab.has_text(css(".form-dialog"), "The title has to tell them apart.")
  tab.click("Cancel")
}

pub fn rename_supplier(tab: BrowserTab, title: Str, name: Str) {
  tab.click(title)
  tab.type("Supplier", name)
  tab.click(renamed)
  tab.click("Save")
}

pub fn tick_confirmation(tab: BrowserTab, title: Str) {
  tab.click(title)
  tab.click(css("#agreed"))
  tab.click("Save")
}

pub fn mark_as_asked(tab: BrowserTab, supplier: Str) {
  tab.click(css("[role=tab]:has(.count)"))
  tab.click(in_row(supplier, "Mark as asked today"))
  tab.click("Days")
}

pub fn set_first_day(tab: BrowserTab, date: Str) {
  fill_in(tab, "Edit trip", [("First day", date)])
}

pub fn open_file(tab: BrowserTab, bytes: [u8]) {
  tab.click("Trips")
  tab.click("Open a file")
  tab.add_file("trip.json", "application/json", bytes)
  tab.drop_files(css(".drop-zone"), ["trip.json"])
}

pub fn verdicts(tab: BrowserTab) -> List<Text> { tab.texts(css(".day-index .verdict")) }

// A card's stage and its weakest point.
pub fn status(tab: BrowserTab, title: Str) -> Text {
  position = tab.texts(css(".part h3")).find(title) else panic("there's no such card")
  "{tab.texts(css(".part .stage"))[position]}, {tab.texts(css(".part .part-risk"))[position]}"
}

// The figures in a transfer's form, with a dash for each blank.
pub fn ride_figures(tab: BrowserTab, title: Str) -> Text {
  tab.click(title)
  figures = [gate, curb, "Ramp or lift width", "Ramp or lift limit"].map(spot => tab.value(spot))
  tab.click("Cancel")
  figures.map(it => if it == "" { "-" } else { it }).join(" ")
}

// The rides that the open form offers to correct.
pub fn named_rides(tab: BrowserTab) -> List<Text> { tab.texts(css(".correction li")) }

// Returns how many questions the page says that a supplier's letter has, and its text.
pub fn letter_to(tab: BrowserTab, supplier: Str) -> (Text, Text) {
  tab.click(css("[role=tab]:has(.count)"))
  position = tab.texts(css(".inquiry h2")).find(supplier) else panic("they have no letter")
  count = tab.texts(css(".inquiry header .muted"))[position]
  letter = tab.texts(css(".letter"))[position]
  tab.click("Days")
  (count, letter)
}

// Gives the sample a new hotel, and sees that day 1 waits for the way there to be measured.
pub fn confirm_day_one_at_miramar(tab: BrowserTab) {
  fill_in(tab, "Garden room", [("Supplier", "Hotel Miramar")])
  for van in vans { expect status(tab, van) == unmeasured }
  (count, letter) = letter_to(tab, "Rota Livre Vans")
  expect count == "12 questions"
  for words in ["narrowest door, gate or aisle", "highest step or curb", "Can you confirm"] {
    expect letter.split_text(words).list().size == 5
  }

  fill_in(tab, "Garden room", [
    ("Entrance", "90"), ("Room door", "90"), ("Bathroom door", "90"), ("Highest step", "0"),
    ("Shower lip", "0"), ("Lift door", "90"), ("Lift limit", "400"),
  ])
  for title in ["Garden room", "Van from the airport"] { tick_confirmation(tab, title) }
  expect verdicts(tab)[0] == "Needs answers"
  tab.reload()
  expect verdicts(tab)[0] == "Needs answers"
  fill_in(tab, "Van from the airport", [(gate, "84"), (curb, "2")])
  expect verdicts(tab)[0] == "Confirmed"
}

// Gives the sample's cruise a new supplier, and sees that the driver has to say yes again.
pub fn lapse_the_van_to_the_quay(tab: BrowserTab) {
  fill_in(tab, "Six bridges cruise", [("Supplier", "Lisbon Ferries")])
  expect status(tab, "Van to the quay") == unmeasured
  (count, letter) = letter_to(tab, "Rota Livre Vans")
  expect count == "4 questions"
  expect letter.contains("from Hotel das Camélias to Six bridges cruise (Lisbon Ferries)")
  fill_in(tab, "Van to the quay", [(gate, "84"), (curb, "2")])
  expect status(tab, "Van to the quay") == lapsed
}

pub const cruise = "Six bridges cruise"
pub const douro = "River cruise (backup from Douro Boats)"
pub const garden = "Garden room (backup from Hotel das Camélias)"
pub const sample_verdicts: List<Text> = ["Confirmed", "Doesn't fit", "Has a gap", "Needs dates"]

pub const douro_figures: List<(Str, Str)> = [
  ("Entrance", "90"), ("Narrowest passage", "85"), ("Highest step", "2"), ("Lift door", "80"),
  ("Lift limit", "300"),
]

pub fn add_backup(tab: BrowserTab, card: Str, title: Str, supplier: Str, figures: [(Str, Str)]) {
  fill_in(tab, "Add backup for {card}", [("Title", title), ("Supplier", supplier)] + figures)
}

pub fn add_douro(tab: BrowserTab, figures: [(Str, Str)] = douro_figures) {
  add_backup(tab, cruise, "River cruise", "Douro Boats", figures)
}

// Gives Garden room a backup that fits, and switches to it.
pub fn use_sea_room(tab: BrowserTab) {
  add_backup(tab, "Garden room", "Sea room", "Hotel Miramar", [
    ("Entrance", "90"), ("Room door", "90"), ("Bathroom door", "90"), ("Highest step", "0"),
    ("Shower lip", "0"), ("Lift door", "90"), ("Lift limit", "400"),
  ])
  use_backup(tab, "Sea room (backup from Hotel Miramar)")
}

pub fn use_backup(tab: BrowserTab, backup: Str) { tab.click("Use this one: {backup}") }

// Each backup that Days shows, by its title, supplier, stage and weakest measurement.
pub fn backups(tab: BrowserTab) -> List<Text> {
  tab.texts(css(".backup .open-card, .backup-name small, .backup-stage, .backup-risk"))
    .chunks(4)
    .map(pieces => pieces.join(", "))
}

// The backup that each weakest link offers.
pub fn offers(tab: BrowserTab) -> List<Text> { tab.texts(css(".weakest .switch-offer strong")) }

// The header of each supplier's letter.
pub fn letters(tab: BrowserTab) -> List<Text> {
  tab.click(css("[role=tab]:has(.count)"))
  headers = tab.texts(css(".inquiry header > *")).chunks(3).map(pieces => pieces.join(", "))
  tab.click("Days")
  headers
}

pub fn has_letter(tab: BrowserTab, supplier: Str) -> Bool {
  letters(tab).any(header => header.starts_with("{supplier},"))
}

pub fn question_count(tab: BrowserTab) -> Text { tab.texts(css(".count")).join("") }
