import test_tabs { BrowserTab, css, open_tab, wait }

with test_tabs

fn open_tall_tab() -> BrowserTab {
  tab = open_tab("/")
  tab.resize(1300, 2000)
  tab
}

// Holds a card by its middle, and carries it to the top of the target.
fn carry(tab: BrowserTab, card: Str, target: Str) {
  tab.point_at(css(card), 120.0, 30.0)
  tab.pointer_down()
  tab.point_at(css(card), 120.0, 45.0)
  tab.point_at(css(target), 120.0, 5.0)
  wait(500ms)
}

test "a card that's dragged to another day rechecks both days" {
  tab = open_tall_tab()
  carry(tab, "#day-2 .part.tone-bad", "#day-4 .planned")
  tab.pointer_up()
  expect tab.texts(css("#day-4 .part h3")).sorted() == ["Six bridges cruise", "Van to the airport"]
  expect tab.texts(css(".day .verdict"))
    == ["Confirmed", "Needs answers", "Has a gap", "Doesn't fit"]
  expect tab.texts(css("#day-2 .part-risk"))[0] == "The plan changed, so confirm it again"
  expect tab.count(css("dialog")) == 0
}

test "a drag that's ended by Escape changes nothing" {
  tab = open_tall_tab()
  carry(tab, "#day-2 .part.tone-bad", "#day-4 .planned")
  tab.press("escape")
  tab.pointer_up()
  expect tab.texts(css("#day-4 .part h3")) == ["Van to the airport"] and tab.is_disabled("Undo")
}

test "the keys put a day in another order" {
  tab = open_tall_tab()
  tab.press_in("Move Six bridges cruise", "space")
  tab.press("up")
  tab.press("space")
  expect tab.texts(css("#day-2 .gap-words"))
    == ["No transfer from Garden room to Six bridges cruise"]
}
