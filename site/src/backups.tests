// Adding, changing and deleting backups, and where they show.
import test_tabs { css, open_tab }
import ./helpers/porto { add_douro, cruise, douro, sample_verdicts }
import ./helpers/readings { backups, figure_rows, ride_figures, status, verdicts }
import ./helpers/steps {
  add_backup, delete, fill_in, open_file, rename_supplier, save_as_file, search_figures,
}
import ./helpers/words { curb, gate, no_lift }

with test_tabs

test "a backup with no figures is suggested, and changes no day or card" {
  set_time_limit(120s)
  tab = open_tab("/")
  add_douro(tab, figures: [])
  expect backups(tab) == ["River cruise, Douro Boats, Suggested, Entrance: not measured"]
  expect verdicts(tab) == sample_verdicts
  expect status(tab, "Van to the quay").starts_with("Confirmed")
}

test "the board has only the cards in use, each with its number of backups" {
  set_time_limit(120s)
  tab = open_tab("/")
  add_douro(tab)
  for name in ["Miramar", "Ribeira"] { add_backup(tab, "Garden room", "Suite", name, []) }
  tab.click("Board")
  expect tab.count(css(".part")) == 10 and not tab.has_text(css(".board"), "River cruise")
  expect tab.texts(css("#lane-measured .backup-count")) == ["1 backup"]
  expect tab.texts(css(".backup-count")) == ["1 backup", "2 backups"]
}

test "a backup with a blank supplier can't be saved" {
  set_time_limit(120s)
  tab = open_tab("/")
  is_new = each(true, false)
  if not is_new { add_douro(tab) }
  stored = tab.stored(:local, "trips")
  tab.click(if is_new { "Add backup for Six bridges cruise" } else { douro })
  for blank in ["", " ", "\u{a0}", "\u{85}"] {
    tab.type("Supplier", blank)
    tab.click("Save")
    expect tab.count(css(".form-dialog")) == 1 and tab.stored(:local, "trips") == stored
  }
}

test "a backup starts with the card's title and own spots, and from then on they're its own" {
  set_time_limit(120s)
  tab = open_tab("/")
  tab.click("Garden room")
  tab.type("Something else to measure", "Balcony")
  tab.click("Add")
  tab.type("Balcony", "90")
  tab.click(no_lift)
  tab.click("Save")

  tab.click("Add backup for Garden room")
  expect tab.texts(css(".form-dialog h2")) == ["New backup for Garden room"]
  expect ["Title", "Supplier", "What they claim", "Asked on"].map(field => tab.value(field))
    == ["Garden room", "", "", ""]
  expect tab.texts(css("output")) == List.filled(8, "not measured")
  expect not tab.is_visible("Delete")
  tab.type("Supplier", "Miramar")
  tab.click("Remove Balcony")
  tab.click("Save")

  fill_in(tab, "Garden room", [("Title", "Attic")])
  expect backups(tab) == ["Garden room, Miramar, Suggested, Entrance: not measured"]
  tab.click("Attic")
  expect tab.value("Balcony") == "90"
}

test "a backup's form has no day, nights or tick of its own" {
  set_time_limit(120s)
  tab = open_tab("/")
  is_backup = each(true, false)
  tab.click(if is_backup { "Add backup for Garden room" } else { "Garden room" })
  for field in ["select:not([aria-label])", ".short-field", "#agreed"] {
    expect tab.count(css(".form-dialog {field}")) == if is_backup { 0 } else { 1 }
  }
}

test "a backup's answers go with its supplier, unless that's only renamed" {
  set_time_limit(120s)
  tab = open_tab("/")
  add_douro(tab)
  expect backups(tab) == ["River cruise, Douro Boats, Measured, Lift door: 9 cm to spare"]
  rename_supplier(tab, douro, "Douro Lines")
  expect backups(tab) == ["River cruise, Douro Lines, Measured, Lift door: 9 cm to spare"]
  fill_in(tab, "River cruise (backup from Douro Lines)", [("Supplier", "Ribeira Boats")])
  expect backups(tab) == ["River cruise, Ribeira Boats, Suggested, Entrance: not measured"]
  expect status(tab, "Van to the quay").starts_with("Confirmed")
}

test "a transfer's backup keeps only its ramp's figures on a changed route" {
  set_time_limit(120s)
  tab = open_tab("/")
  taxi = "Van to the quay (backup from Andorinha Taxis)"
  add_backup(tab, "Van to the quay", "Van to the quay", "Andorinha Taxis", [
    (gate, "90"),
    (curb, "1"),
    ("Ramp or lift width", "85"),
    ("Ramp or lift limit", "300"),
  ])
  expect backups(tab)[0].contains("Measured")
  fill_in(tab, cruise, [("Supplier", "Lisbon Ferries")])
  expect backups(tab) == ["Van to the quay, Andorinha Taxis, Asked, {gate}: not measured"]
  expect ride_figures(tab, taxi) == "- - 85 300"
  fill_in(tab, cruise, [("Supplier", "Gaivota Cruises")])
  expect ride_figures(tab, taxi) == "90 1 85 300"
}

test "a backup is offered another ride's figures, and never its own card's" {
  set_time_limit(120s)
  tab = open_tab("/")
  tab.click("Add backup for Van from the airport")
  tab.type("Title", "Spare van")
  tab.type("Supplier", "Rota Livre Vans")
  expect tab.has_text(css(".measurements .notice"), "Is it the same vehicle as Van to the quay?")
  tab.click("Copy its figures")
  tab.click("Save")
  expect ride_figures(tab, "Spare van (backup from Rota Livre Vans)") == "- - 80 350"
}

test "a backup moves with its card, goes in its file, and is deleted and brought back with it" {
  set_time_limit(120s)
  tab = open_tab("/")
  add_douro(tab)
  shown = backups(tab)
  fill_in(tab, cruise, [("Day", "Day 4 · Thu, May 13")])
  tab.reload()
  expect tab.count(css("#day-4 .backup")) == 1 and backups(tab) == shown

  colleague = open_tab("/", browser: "colleague")
  open_file(colleague, save_as_file(tab))
  expect colleague.count(css("#day-4 .backup")) == 1 and backups(colleague) == shown

  delete(tab, cruise)
  expect backups(tab).is_empty() and tab.count(css(".part")) == 9
  tab.click("Undo")
  expect backups(tab) == shown and tab.count(css(".part")) == 10
}

test "deleting a backup leaves its card and the other backups" {
  set_time_limit(120s)
  tab = open_tab("/")
  add_douro(tab)
  add_backup(tab, cruise, "Ferry", "Ribeira Boats", [])
  delete(tab, douro)
  expect backups(tab) == ["Ferry, Ribeira Boats, Suggested, Entrance: not measured"]
  expect tab.count(css(".part")) == 10
}

test "a backup's form closes when another tab deletes its card" {
  set_time_limit(120s)
  (first, second) = (open_tab("/"), open_tab("/"))
  add_douro(first)
  first.click(douro)
  delete(second, cruise)
  expect first.count(css(".form-dialog")) == 0 and backups(first).is_empty()
}

test "Figures lists a backup's measurements after its card's, and marks them" {
  set_time_limit(120s)
  tab = open_tab("/")
  add_douro(tab, figures: [("Lift door", "80")])
  tab.click("Figures")
  tab.set_printing(true)
  expect tab.count(css("tbody tr")) == 46 + 5
  search_figures(tab, "cruise")
  rows = figure_rows(tab).map(row => row.join(", "))
  expect rows.size == 10 and rows[..5].all(row => row.starts_with("{cruise}, 2,"))
  expect rows[5] == "{douro}, 2, Entrance, Unknown, 71 cm or more, not measured"
  expect rows[8] == "{douro}, 2, Lift door, 80 cm, 71 cm or more, 9 cm to spare"
}

test "a new chair's preview lists just the backups that it would change, and marks them" {
  set_time_limit(120s)
  tab = open_tab("/")
  add_douro(tab)
  add_backup(tab, cruise, "Ferry", "Ribeira Boats", [("Entrance", "90")])
  tab.click("Change the chair")
  tab.type("Chair's width", "75")
  expect not tab.has_text(css(".effects"), "backup")
  tab.type("Chair's width", "76")
  expect tab.texts(css(".effect strong")).filter(title => title.contains("backup")) == [douro]
  expect tab.texts(css(".effect .part-risk")).last() == "Lift door: 1 cm too narrow"
  tab.click("Save and recheck")
  expect backups(tab)[0] == "River cruise, Douro Boats, Measured, Lift door: 1 cm too narrow"
}
