// A correction to one ride's vehicle is offered to the other rides that had the same answers.
import test_tabs { BrowserTab, open_tab }
import ./helpers/porto { vans }
import ./helpers/readings {
  backups, figure_rows, named_rides, question_count, ride_figures, status, verdicts,
}
import ./helpers/steps { add_backup, fill_in, rename_supplier, search_figures }
import ./helpers/words { correct_too, gate, no_lift, no_ramp, renamed }

with test_tabs

const first_van = "Van from the airport"
const limit = "Ramp or lift limit"
const width = "Ramp or lift width"

const other_vans: List<Text> = [
  "Van to the quay (day 2)",
  "Van to the museum (day 3)",
  "Van to the airport (day 4)",
]

fn lower_the_limit(tab: BrowserTab) {
  tab.click(first_van)
  tab.type(limit, "200")
}

test "a corrected limit reaches the other vans only if it's ticked, as one step of Undo" {
  set_time_limit(120s)
  tab = open_tab("/")
  lower_the_limit(tab)
  expect named_rides(tab) == other_vans and not tab.is_checked(correct_too)
  tab.click("Save")
  expect verdicts(tab) == ["Doesn't fit", "Doesn't fit", "Has a gap", "Needs dates"]
  expect question_count(tab) == "22"

  tab.click("Undo")
  lower_the_limit(tab)
  tab.click(correct_too)
  tab.click("Save")
  for van in vans {
    expect status(tab, van) == "Measured, {limit}: 20 kg over the limit"
  }

  expect verdicts(tab) == List.filled(4, "Doesn't fit") and question_count(tab) == "24"
  tab.click("Undo")
  for van in vans { expect ride_figures(tab, van) == "84 2 80 350" }
}

test "a van with another ramp is neither named nor corrected" {
  set_time_limit(120s)
  tab = open_tab("/")
  fill_in(tab, "Van to the museum", [(width, "85")])
  lower_the_limit(tab)
  expect named_rides(tab) == [other_vans[0], other_vans[2]]
  tab.click(correct_too)
  tab.click("Save")
  expect status(tab, "Van to the museum").starts_with("Confirmed")
  expect ride_figures(tab, "Van to the museum") == "84 2 85 350"
  expect verdicts(tab) == ["Doesn't fit", "Doesn't fit", "Has a gap", "Doesn't fit"]
  expect question_count(tab) == "23"
}

test "no ride is named for a gate, a replaced supplier or a ride's first figures" {
  set_time_limit(120s)
  tab = open_tab("/")
  cases: List<(Str, List<(Str, Str)>)> = [
    (first_van, [(gate, "70")]),
    (first_van, [(limit, "200"), ("Supplier", "Andorinha Taxis")]),
    (first_van, [(limit, "200"), ("Supplier", "")]),
    (first_van, [(limit, "200"), (limit, "350")]),
    ("Taxi back from the quay", [(width, "80"), (limit, "200")]),
  ]

  for (title, fields) in cases {
    tab.click(title)
    for (field, text) in fields { tab.type(field, text) }
    expect named_rides(tab).is_empty() and not tab.is_visible(correct_too)
    tab.click("Cancel")
  }
}

test "a tick does nothing once the supplier is replaced, but holds if they're only renamed" {
  set_time_limit(120s)
  tab = open_tab("/")
  lower_the_limit(tab)
  tab.click(correct_too)
  tab.type("Supplier", "Rota Vans")
  is_renamed = each(false, true)
  if is_renamed { tab.click(renamed) }
  expect named_rides(tab) == if is_renamed { other_vans } else { [] }
  tab.click("Save")
  expect ride_figures(tab, "Van to the quay").ends_with(if is_renamed { "200" } else { "350" })
}

test "a supplier who's being renamed has their rides named under either name, in the trip's order" {
  set_time_limit(120s)
  tab = open_tab("/")
  rename_supplier(tab, "Van to the museum", "Rota Vans")
  lower_the_limit(tab)
  expect named_rides(tab) == [other_vans[0], other_vans[2]]
  tab.type("Supplier", "Rota Vans")
  tab.click(renamed)
  expect named_rides(tab) == other_vans
  tab.click(correct_too)
  tab.click("Save")
  for van in vans {
    expect status(tab, van) == "Measured, {limit}: 20 kg over the limit"
  }

  expect question_count(tab) == "24"
}

test "a new spot that's saved with a correction goes to the backup, and not to the other rides" {
  set_time_limit(120s)
  tab = open_tab("/")
  add_backup(tab, first_van, "Cab", "Andorinha Taxis", [])
  lower_the_limit(tab)
  tab.click(correct_too)
  tab.type("Something else to measure", "Driveway")
  tab.click("Save")
  tab.click("Figures")
  search_figures(tab, "Driveway")
  expect figure_rows(tab).map(row => "{row[0]}, {row[2]}, {row[5]}") == [
    "{first_van}, Driveway, not measured",
    "Cab (backup from Andorinha Taxis), Driveway, not measured",
  ]
  expect question_count(tab) == "30"

  tab.click("Days")
  tab.click("Undo")
  expect verdicts(tab)[0] == "Confirmed" and question_count(tab) == "25"
  expect backups(tab) == ["Cab, Andorinha Taxis, Suggested, {gate}: not measured"]
}

test "a backup neither gives nor takes a correction" {
  set_time_limit(120s)
  tab = open_tab("/")
  spare = "Spare van (backup from Rota Livre Vans)"
  add_backup(tab, "Van to the quay", "Spare van", "Rota Livre Vans", [
    (width, "80"),
    (limit, "350"),
  ])
  tab.click(spare)
  tab.type(limit, "200")
  expect named_rides(tab).is_empty()
  tab.click("Cancel")

  lower_the_limit(tab)
  expect named_rides(tab) == other_vans
  tab.click(correct_too)
  tab.click("Save")
  expect ride_figures(tab, spare) == "- - 80 350"
}

test "a figure in another unit is the same answer, but the same number in another unit isn't" {
  set_time_limit(120s)
  tab = open_tab("/")
  tab.click("Van to the quay")
  for (field, text) in [(width, "800"), ("{width}, unit", "mm")] { tab.type(field, text) }
  expect named_rides(tab).is_empty()
  tab.click("Save")

  tab.click(first_van)
  tab.type("{limit}, unit", "lb")
  expect named_rides(tab) == other_vans
  tab.click(correct_too)
  tab.click("Save")
  expect status(tab, "Van to the quay") == "Measured, {limit}: 62 kg over the limit"
}

test "an outing that needs no lift isn't a ride, and neither gives nor takes a correction" {
  set_time_limit(120s)
  tab = open_tab("/")
  ticks = [("Fado dinner", no_lift), ("Taxi back from dinner", no_ramp)]
  for (title, tick) in ticks {
    tab.click(title)
    tab.type("Supplier", "Taberna Tours")
    tab.click(tick)
    tab.click("Save")
  }

  for (title, tick) in ticks {
    tab.click(title)
    tab.click(tick)
    expect named_rides(tab).is_empty()
    tab.click("Cancel")
  }
}
