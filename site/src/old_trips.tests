// Trips that earlier versions saved. The first didn't record routes, and the second had no backups.
import test_tabs { BrowserTab, css, open_tab }
import ./helpers/checks { expect_new_boat_needs_new_yes, expect_new_hotel_needs_new_routes }
import ./helpers/readings { question_count, ride_figures, status, verdicts }
import ./helpers/steps { fill_in, open_file, open_with_storage, rename_supplier, save_as_file }
import ./helpers/words { lapsed }

with test_tabs

// The sample, just as that version of the page saved it as a file.
const old_sample: [u8] = embed "golden/sample_v1.json"
const sample_before_backups: [u8] = embed "golden/sample_v2.json"

// The sample after a new boat, a new curb on the way to it, and a backup whose hotel was replaced.
const sample_with_backup: [u8] = embed "golden/sample_with_backup.json"

fn open_old_sample(is_from_file: Bool, saved: [u8] = old_sample) -> BrowserTab {
  shelf = "\{\"open\":{saved.utf8_lossy()},\"others\":[]}"
  tab = if is_from_file { open_tab("/") } else { open_with_storage(shelf) }
  if is_from_file { open_file(tab, saved) }
  expect tab.count(css(".welcome")) == 0 and tab.count(css("[role=alert]")) == 0
  tab
}

test "an old trip opens with every card and every day as they were" {
  tab = open_old_sample(each(false, true), each(old_sample, sample_before_backups))
  expect verdicts(tab) == ["Confirmed", "Doesn't fit", "Has a gap", "Needs dates"]
  expect tab.texts(css(".part .stage")) == [
    "Confirmed", "Confirmed", "Confirmed", "Measured", "Suggested", "Confirmed", "Asked",
    "Suggested", "Suggested", "Measured",
  ]
  expect question_count(tab) == "21" and tab.count(css(".backup")) == 0
}

test "an old trip's figures are for the routes that it was saved with" {
  expect_new_hotel_needs_new_routes(open_old_sample(each(false, true)))
}

test "an old trip's confirmations are for the suppliers that it was saved with" {
  expect_new_boat_needs_new_yes(open_old_sample(each(false, true)))
}

test "an old yes that had lapsed stays so, until its hotel is back" {
  saved = old_sample.replace(`"Hotel das Camélias","nights"`, `"Hotel Miramar","nights"`)
  tab = open_old_sample(false, saved)
  expect status(tab, "Van to the quay") == lapsed
  rename_supplier(tab, "Garden room", "Hotel das Camélias")
  expect status(tab, "Van to the quay").starts_with("Confirmed")
}

test "a file that's saved now isn't taken for an old one, whose figures would count" {
  tab = open_old_sample(false)
  fill_in(tab, "Garden room", [("Supplier", "Hotel Miramar")])
  colleague = open_tab("/", browser: "colleague")
  open_file(colleague, save_as_file(tab))
  expect status(colleague, "Van from the airport") == "Asked, Narrowest door or gate: not measured"
}

test "a trip in today's layout is saved again byte for byte" {
  tab = open_old_sample(each(false, true), sample_with_backup)
  expect ride_figures(tab, "Van to the quay") == "- 1 80 350"
  expect save_as_file(tab) == sample_with_backup
}
