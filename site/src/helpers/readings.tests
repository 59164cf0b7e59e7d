// What the page shows, on any trip. A reading changes nothing, and leaves the test to judge it.
import test_tabs { BrowserTab, css }
import ./words { curb, gate }

pub fn verdicts(tab: BrowserTab) -> List<Text> { tab.texts(css(".day-index .verdict")) }

// A card's stage and its weakest point.
pub fn status(tab: BrowserTab, title: Str) -> Text {
  position = tab.texts(css(".part h3")).find(title) else panic("there's no such card")
  "{tab.texts(css(".part .stage"))[position]}, {tab.texts(css(".part .part-risk"))[position]}"
}

// The figures in a transfer's form, with a dash for each blank.
pub fn ride_figures(tab: BrowserTab, title: Str) -> Text {
  tab.click(title)
  figures = [gate, curb, "Ramp or lift width", "Ramp or lift limit"].map(spot => tab.value(spot))
  tab.click("Cancel")
  figures.map(it => if it == "" { "-" } else { it }).join(" ")
}

// The rides that the open form offers to correct.
pub fn named_rides(tab: BrowserTab) -> List<Text> { tab.texts(css(".correction li")) }

// Each backup that Days shows, by its title, supplier, stage and weakest measurement.
pub fn backups(tab: BrowserTab) -> List<Text> {
  tab.texts(css(".backup .open-card, .backup-name small, .backup-stage, .backup-risk"))
    .chunks(4)
    .map(pieces => pieces.join(", "))
}

// The backup that each weakest link offers.
pub fn offers(tab: BrowserTab) -> List<Text> { tab.texts(css(".weakest .switch-offer strong")) }

pub fn question_count(tab: BrowserTab) -> Text { tab.texts(css(".count")).join("") }

// The header of each supplier's letter.
pub fn letters(tab: BrowserTab) -> List<Text> {
  tab.click(css("[role=tab]:has(.count)"))
  headers = tab.texts(css(".inquiry header > *")).chunks(3).map(pieces => pieces.join(", "))
  tab.click("Days")
  headers
}

pub fn has_letter(tab: BrowserTab, supplier: Str) -> Bool {
  letters(tab).any(header => header.starts_with("{supplier},"))
}

// Returns how many questions the page says that a supplier's letter has, and its text.
pub fn letter_to(tab: BrowserTab, supplier: Str) -> (Text, Text) {
  tab.click(css("[role=tab]:has(.count)"))
  position = tab.texts(css(".inquiry h2")).find(supplier) else panic("they have no letter")
  count = tab.texts(css(".inquiry header .muted"))[position]
  letter = tab.texts(css(".letter"))[position]
  tab.click("Days")
  (count, letter)
}
