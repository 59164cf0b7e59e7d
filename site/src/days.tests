import test_tabs { css, open_tab }
import ./helpers/readings { verdicts }
import ./helpers/steps { delete, fill_in, tick_confirmation }

with test_tabs

test "each day of the sample says where it stands" {
  tab = open_tab("/")
  expect verdicts(tab) == ["Confirmed", "Doesn't fit", "Has a gap", "Needs dates"]
  expect tab.texts(css(".gap-words")) == ["No transfer from Tile museum to Fado dinner"]
  expect tab.has_text(css("#day-2"), "Tuesday, May 11, 2027")
}

test "each card shows its stage and its own weakest point" {
  tab = open_tab("/")
  expect tab.texts(css("#day-3 .stage")) == ["Confirmed", "Asked", "Suggested", "Suggested"]

  // The ramp is 80 cm for a need of 71. The lift's 440 lb is 199.58 kg, for a load of 220.
  expect tab.texts(css("#day-2 .part-risk")) == [
    "Ramp or lift width: 9 cm to spare",
    "Lift limit: 21 kg over the limit",
    "Narrowest door or gate: not measured",
  ]
  expect tab.count(css("#day-2 .pips .tone-good")) == 8
  expect tab.count(css("#day-2 .pips .tone-bad")) == 1
  expect tab.count(css("#day-2 .pips .tone-open")) == 4
}

test "inches and pounds are rounded against the trip, and outlast a reload" {
  tab = open_tab("/")
  tab.click("in · lb")
  tab.reload()

  // 9 cm is 3.54 in, and 220 kg is 485.02 lb.
  expect tab.texts(css("#day-2 .part-risk"))[..2]
    == ["Ramp or lift width: 3½ in to spare", "Lift limit: 46 lb over the limit"]
}

test "two rooms for one night are pointed out" {
  tab = open_tab("/")
  fill_in(tab, "Add room to day 1", [("Title", "Attic")])

  // Both are beds for the night, so the route goes to the attic and then back.
  expect tab.texts(css("#day-1 .gap-words"))
    == ["Garden room and Attic overlap", "Attic and Garden room overlap"]
  expect tab.texts(css("#day-1 .weakest h3")) == ["Two rooms share a night"]
}

test "the index counts the confirmed days, and jumps to one from any tab" {
  tab = open_tab("/")
  expect tab.is_visible("1 of 4 days confirmed")
  expect tab.texts(css(".day-index .verdict")) == tab.texts(css(".day .verdict"))
  tab.click("Board")
  tab.click(css(".day-index .tone-near"))
  expect tab.is_focused(css("#day-4"))
}

test "a day's colors agree with its words" {
  tab = open_tab("/")
  for day, tone in ["good", "bad", "open", "near"] {
    expect tab.count(css("#day-{day + 1} > header .tone-{tone}")) == 1
    expect tab.count(css("#day-{day + 1} .weakest.tone-{tone}")) == 1
  }
}

test "the index gives each day its own date" {
  expect open_tab("/").texts(css(".day-index .muted"))
    == ["Mon, May 10", "Tue, May 11", "Wed, May 12", "Thu, May 13"]
}

test "a card names its supplier, and its marks go only as far as its facts" {
  tab = open_tab("/")
  expect tab.texts(css("#day-2 .part-name small"))
    == ["Rota Livre Vans", "Gaivota Cruises", "Andorinha Taxis"]

  // They're confirmed, measured and suggested.
  expect tab.count(css("#day-2 .stage-track .reached")) == 4 + 3 + 1
  expect tab.attribute(css("#day-2 .part.tone-bad .pips i:first-child"), "data-tip")
    == "Entrance: 20.4 cm to spare"
}

test "a room that's only passed through shows whether it's confirmed" {
  tab = open_tab("/")
  expect tab.texts(css("#day-2 .bed.tone-good"))
    == ["Wake up in Garden room", "Back to Garden room"]
  tick_confirmation(tab, "Garden room")
  expect tab.texts(css("#day-4 .bed.tone-near"))
    == ["Wake up in Garden room, which isn't confirmed"]
}

test "a missing way back is added at the end of the day" {
  tab = open_tab("/")
  delete(tab, "Taxi back from the quay")
  expect tab.texts(css("#day-2 .gap-words"))
    == ["No transfer from Six bridges cruise to Garden room"]
  tab.click(css("#day-2 .gap button"))
  tab.type("Title", "Tram back")
  tab.click("Save")
  expect tab.texts(css("#day-2 .part h3")) == ["Van to the quay", "Six bridges cruise", "Tram back"]
  expect tab.count(css("#day-2 .gap")) == 0
}

test "on the day of check-in, a missing way back isn't added before the check-in" {
  tab = open_tab("/")
  fill_in(tab, "Add outing to day 1", [("Title", "Concert")])
  tab.click(css("#day-1 .route > .gap button"))
  tab.type("Title", "Tram back")
  tab.click("Save")
  expect tab.texts(css("#day-1 .part h3"))
    == ["Van from the airport", "Garden room", "Concert", "Tram back"]
}
