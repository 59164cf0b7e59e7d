import test_tabs { css, open_tab }
import ./helpers/steps { change_chair, open_trip }
import ./rules/card { Card }
import ./rules/examples { agreed_trip, roomy }

with test_tabs

test "the welcome goes once the agent has a trip of her own" {
  tab = open_tab("/")
  tab.click("Start your own trip")
  tab.type("Trip's name", "Oslo")
  tab.click("Next: the traveler")
  expect tab.count(css(".welcome")) == 0
}

test "a weakest link opens its card" {
  tab = open_tab("/")
  tab.click("Open Six bridges cruise")
  expect tab.value("Lift limit") == "440"
}

test "every view fits a phone" {
  set_time_limit(120s)
  tab = open_tab("/")
  tab.resize(360, 740)
  for position in 1..=4 {
    tab.click(css("[role=tab]:nth-of-type({position})"))
    expect not tab.overflows_horizontally(css("html"))
  }

  tab.click("Days")
  tab.click("Garden room")
  expect not tab.overflows_horizontally(css(".form-body"))
  tab.type("Supplier", "Hotel Miramar")
  expect not tab.overflows_horizontally(css(".form-body"))
}

test "a toast doesn't cover the Save button" {
  tab = open_tab("/")
  tab.resize(each(390, 1280), 700)
  change_chair(tab, [])
  tab.click("Garden room")
  toast = tab.bounding_box(css(".toast"))
  expect toast.y + toast.height < tab.bounding_box("Save").y
}

test "random use never breaks the page" {
  set_time_limit(120s)
  open_tab("/").run_random_steps(80)
}

test "a month's trip of 120 cards is rechecked in full" {
  set_time_limit(120s)
  var cards: List<Card> = [Card { ..roomy(0, :room, "Hotel"), nights: 29 }]
  for id in 1..120 {
    cards.push(roomy(id, if id % 4 == 2 { :outing } else { :transfer }, "Card {id}", day: id / 4))
  }

  tab = open_trip(agreed_trip(cards))
  expect tab.is_visible("30 of 30 days confirmed")
  tab.click("Change the chair")
  tab.type("Traveler's weight", "253")
  expect tab.count(css(".effect")) == 120
  tab.click("Save and recheck")
  expect tab.is_visible("0 of 30 days confirmed")
}
