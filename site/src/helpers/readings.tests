// What the page shows, on any trip. A reading changes nothing, and leaves the test to judge it.
// One that has to go to Questions comes back to Days.
import test_tabs { BrowserTab, css, in_row }
import ./steps { show_questions }
import ./words { curb, gate }

// Where each day stands, as both its heading in Days and the index say.
pub fn verdicts(tab: BrowserTab) -> List<Text> {
  shown = tab.texts(css(".day .verdict"))
  if shown != tab.texts(css(".day-index .verdict")) { panic("the days and their index disagree") }
  shown
}

// A card's stage and its weakest point.
pub fn status(tab: BrowserTab, title: Str) -> Text {
  position = tab.texts(css(".part h3")).find(title) else panic("there's no such card")
  "{tab.texts(css(".part .stage"))[position]}, {tab.texts(css(".part .part-risk"))[position]}"
}

pub fn stage_in_form(tab: BrowserTab) -> Text {
  tab.texts(css(".progress [aria-current=true]")).join("")
}

// The figures in a transfer's form, with a dash for each blank.
pub fn ride_figures(tab: BrowserTab, title: Str) -> Text {
  tab.click(title)
  figures = [gate, curb, "Ramp or lift width", "Ramp or lift limit"].map(spot => tab.value(spot))
  tab.click("Cancel")
  figures.map(it => if it == "" { "-" } else { it }).join(" ")
}

// The cells of each row that Figures shows.
pub fn figure_rows(tab: BrowserTab) -> List<List<Text>> {
  tab.texts(css("tbody tr > *")).chunks(6).map(cells => cells.list())
}

// The rides that the open form offers to correct.
pub fn named_rides(tab: BrowserTab) -> List<Text> { tab.texts(css(".correction li")) }

// Each backup that Days shows, by its title, supplier, stage and weakest measurement.
pub fn backups(tab: BrowserTab) -> List<Text> {
  tab.texts(css(".backup .open-card, .backup-name small, .backup-stage, .backup-risk"))
    .chunks(4)
    .map(pieces => pieces.join(", "))
}

// The backup that each weakest link offers.
pub fn offered_backups(tab: BrowserTab) -> List<Text> {
  tab.texts(css(".weakest .switch-offer strong"))
}

pub fn question_count(tab: BrowserTab) -> Text { tab.texts(css(".count")).join("") }

// The header of each supplier's letter.
pub fn letter_headers(tab: BrowserTab) -> List<Text> {
  show_questions(tab)
  headers = tab.texts(css(".inquiry header > *")).chunks(3).map(pieces => pieces.join(", "))
  tab.click("Days")
  headers
}

pub fn has_letter(tab: BrowserTab, supplier: Str) -> Bool {
  letter_headers(tab).any(header => header.starts_with("{supplier},"))
}

// A letter as the page shows it. `count` is such as "3 questions", and `text` is on one line.
pub data Letter { count: Text, text: Text }

pub fn letter_to(tab: BrowserTab, supplier: Str) -> Letter {
  show_questions(tab)
  position = tab.texts(css(".inquiry h2")).find(supplier) else panic("they have no letter")
  count = tab.texts(css(".inquiry header .muted"))[position]
  text = tab.texts(css(".letter"))[position]
  tab.click("Days")
  Letter { count, text }
}

// What a letter's Copy button puts on the clipboard, with its line breaks.
pub fn copied_letter(tab: BrowserTab, supplier: Str) -> Text {
  show_questions(tab)
  tab.click(in_row(supplier, "Copy"))
  tab.click("Days")
  tab.copied() else panic("nothing was copied")
}
