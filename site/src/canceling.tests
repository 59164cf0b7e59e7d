// A supplier who was switched away from is asked to cancel, and their yes then confirms nothing.
import test_tabs { BrowserTab, css, in_row, open_tab }
import ./helpers/porto { garden, hotel, sample_verdicts, use_sea_room, vans }
import ./helpers/readings { backups, has_letter, letter_to, question_count, status, verdicts }
import ./helpers/steps {
  add_backup, delete, fill_in, mark_as_asked, rename_supplier, set_first_day, show_questions,
  use_backup,
}
import ./helpers/words { lapsed, unmeasured }

with test_tabs

const stay = "May 10, 2027 to May 13, 2027"

fn to_cancel(tab: BrowserTab) -> List<Text> { tab.texts(css(".to-cancel")) }

fn email_subject(tab: BrowserTab, supplier: Str) -> Text {
  show_questions(tab)
  link = tab.attribute(in_row(supplier, "Email"), "href") else panic("there's no link")
  tab.click("Days")
  (link.cut('&').0.strip_prefix("mailto:?subject=") else panic("it has no subject")).replace(
    "%20",
    " ",
  )
}

fn expect_request(tab: BrowserTab, supplier: Str) {
  expect to_cancel(tab) == ["Still to be canceled: {stay}"]
  letter = letter_to(tab, supplier)
  expect letter.count == "1 question"
  expect letter.text
    == [
      "Dear {supplier}, I'm planning a trip for a client who uses a wheelchair. Garden room ({stay})",
      "1. Our plans have changed. Can you cancel Garden room for {stay}? Thank you.",
    ].join(" ")
}

test "the old hotel is asked to cancel what it agreed to, and until then its yes can come back" {
  set_time_limit(120s)
  tab = open_tab("/")
  use_sea_room(tab)
  for van in vans { expect status(tab, van) == unmeasured }
  expect question_count(tab) == "34"
  expect_request(tab, hotel)
  set_first_day(tab, "2027-05-17")
  expect_request(tab, hotel)

  set_first_day(tab, "2027-05-10")
  use_backup(tab, garden)
  expect verdicts(tab) == sample_verdicts and question_count(tab) == "21"
  expect to_cancel(tab).is_empty()
}

test "a yes that its supplier was asked to cancel doesn't come back with the card" {
  set_time_limit(120s)
  tab = open_tab("/")
  use_sea_room(tab)
  if each(true, false) {
    mark_as_asked(tab, hotel)
  } else {
    fill_in(tab, garden, [("Asked on", "2027-01-08")])
  }

  expect not has_letter(tab, hotel) and question_count(tab) == "33" and to_cancel(tab).is_empty()
  tab.reload()
  use_backup(tab, garden)
  expect status(tab, "Garden room") == "Measured, It fits, but the date isn't confirmed"
  for van in vans[..3] { expect status(tab, van).starts_with("Confirmed") }
  expect verdicts(tab) == ["Needs dates", "Doesn't fit", "Has a gap", "Needs dates"]
  expect question_count(tab) == "22"
}

test "Undo brings that yes back, and erasing the date asked doesn't let it go" {
  set_time_limit(120s)
  tab = open_tab("/")
  use_sea_room(tab)
  mark_as_asked(tab, hotel)
  tab.click("Undo")
  fill_in(tab, garden, [("Asked on", "2027-01-08"), ("Asked on", "")])
  expect_request(tab, hotel)
  use_backup(tab, garden)
  expect verdicts(tab)[0] == "Confirmed"
}

test "a yes that had lapsed or been withdrawn is still to be canceled, whatever the figures say" {
  set_time_limit(120s)
  tab = open_tab("/")
  fill_in(tab, "Garden room", [("Nights", "2"), ("Entrance", ""), ("Room door", "60")])
  is_withdrawn = each(true, false)
  if is_withdrawn { mark_as_asked(tab, hotel) }
  use_sea_room(tab)
  expect_request(tab, hotel)

  use_backup(tab, garden)
  fill_in(tab, "Garden room", [("Nights", "3"), ("Entrance", "90"), ("Room door", "90")])
  expect (status(tab, "Garden room") == lapsed) == is_withdrawn
}

test "a driver is asked to cancel the journey that they agreed to" {
  set_time_limit(120s)
  tab = open_tab("/")
  add_backup(tab, "Van from the airport", "Cab", "Andorinha Taxis", [])
  use_backup(tab, "Cab (backup from Andorinha Taxis)")
  use_sea_room(tab)
  expect letter_to(tab, "Rota Livre Vans").text
    .contains("Can you cancel Van from the airport for May 10, 2027, to Hotel das Camélias?")
}

test "a letter is only about canceling until it has other questions too" {
  set_time_limit(120s)
  tab = open_tab("/")
  add_backup(tab, "Garden room", "Sea room", "Hotel Miramar", [])
  use_backup(tab, "Sea room (backup from Hotel Miramar)")
  expect tab.is_visible("Switched to Sea room.")
  expect email_subject(tab, hotel) == "Canceling a booking"

  add_backup(tab, "Sea room", "Room 12", hotel, [])
  letter = letter_to(tab, hotel)
  for need in ["71 cm (28 in)", "4 cm (1½ in)", "220 kg (486 lb)"] {
    expect letter.text.contains(need)
  }

  expect letter.count == "8 questions"
  expect letter.text.contains(" 1. Our plans have changed. Can you cancel Garden room for {stay}?")
  expect email_subject(tab, hotel) == "Measurements for a guest who uses a wheelchair"
}

test "a renamed supplier is still to be asked to cancel" {
  set_time_limit(120s)
  tab = open_tab("/")
  use_sea_room(tab)
  rename_supplier(tab, garden, "Hotel Camélias")
  expect_request(tab, "Hotel Camélias")
}

test "a backup's form says what Save will do about its booking" {
  set_time_limit(120s)
  tab = open_tab("/")
  use_sea_room(tab)
  tab.click(garden)
  warning = css(".agreement .warning")
  expect tab.has_text(warning, "Their booking for {stay} is still to be canceled.")
  tab.type("Asked on", "2027-01-08")
  expect tab.texts(warning) == ["Saving records that you've asked them to cancel {stay}."]
  tab.type("Supplier", "Hotel Ribeira")
  expect tab.texts(warning)
    == ["Saving drops the request to cancel {stay}, so write to {hotel} first."]
}

const deletion_warning =
  "{hotel} may still hold the booking of Garden room for {stay}, which is still to be canceled."

test "deleting a backup that's still to be canceled, or its card, warns first" {
  set_time_limit(120s)
  tab = open_tab("/")
  use_sea_room(tab)
  stored = tab.stored(:local, "trips")
  (doomed, cards_left) = each((garden, 10), ("Sea room", 9))
  delete(tab, doomed)
  expect tab.is_visible(deletion_warning)
  tab.click("Keep it")
  expect tab.stored(:local, "trips") == stored
  tab.click("Delete")
  tab.click("Delete anyway")
  expect backups(tab).is_empty() and tab.count(css(".part")) == cards_left
}

test "there's no warning for another card that has no yes, or once they've been asked to cancel" {
  set_time_limit(120s)
  tab = open_tab("/")
  use_sea_room(tab)
  delete(tab, "Van to the airport")
  mark_as_asked(tab, hotel)
  delete(tab, "Sea room")
  expect tab.count(css(".part")) == 8
}

test "nothing is deleted if another tab switches back while the warning shows" {
  set_time_limit(120s)
  (first, second) = (open_tab("/"), open_tab("/"))
  use_sea_room(first)
  delete(first, garden)
  expect first.is_visible(deletion_warning)
  use_backup(second, garden)
  first.click("Delete anyway")
  expect first.count(css("dialog")) == 0 and verdicts(first) == sample_verdicts
}
