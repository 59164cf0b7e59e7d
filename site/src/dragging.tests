import test_tabs { BrowserTab, css, open_tab, wait }
import ./helpers/readings { verdicts }
import ./helpers/steps { fill_in }
import ./helpers/words { curb, gate }

with test_tabs

fn open_tall_tab() -> BrowserTab {
  tab = open_tab("/")
  tab.resize(1300, 2000)
  tab
}

// Holds a card by its middle, and carries it to the top of the target.
fn carry(tab: BrowserTab, card: Str, target: Str) {
  tab.point_at(css(card), 120.0, 30.0)
  tab.pointer_down()
  tab.point_at(css(card), 120.0, 45.0)
  tab.point_at(css(target), 120.0, 5.0)
  wait(500ms)
}

test "a card that's dragged to another day rechecks both days" {
  tab = open_tall_tab()
  carry(tab, "#day-2 .part.tone-bad", "#day-4 .planned")
  tab.pointer_up()
  expect tab.texts(css("#day-4 .part h3")).sorted() == ["Six bridges cruise", "Van to the airport"]
  expect verdicts(tab) == ["Confirmed", "Needs answers", "Has a gap", "Doesn't fit"]
  expect tab.texts(css("#day-2 .part-risk"))[0] == "Narrowest door or gate: not measured"
  expect tab.count(css("dialog")) == 0
  wait(500ms)
  fill_in(tab, "Van to the quay", [(gate, "84"), (curb, "2")])
  expect tab.texts(css("#day-2 .part-risk"))[0] == "The plan changed, so confirm it again"
}

test "a drag that's ended by Escape changes nothing" {
  tab = open_tall_tab()
  carry(tab, "#day-2 .part.tone-bad", "#day-4 .planned")
  tab.press("escape")
  tab.pointer_up()
  expect tab.texts(css("#day-4 .part h3")) == ["Van to the airport"] and tab.is_disabled("Undo")
}

test "the keys put a day in another order" {
  tab = open_tall_tab()
  tab.press_in("Move Six bridges cruise", "space")
  tab.press("up")
  tab.press("space")
  expect tab.texts(css("#day-2 .gap-words"))
    == ["No transfer from Garden room to Six bridges cruise"]
}

fn open_board() -> BrowserTab {
  tab = open_tall_tab()
  tab.click("Board")
  tab
}

fn lane(tab: BrowserTab, stage: Str) -> List<Text> { tab.texts(css("#lane-{stage} h3")) }

fn drag_to_lane(tab: BrowserTab, title: Str, stage: Str) {
  tab.drag("Move {title}", css("#lane-{stage} ul"))
  wait(500ms)
}

test "the board has each card in its stage, in the order of the trip" {
  tab = open_board()
  expect tab.texts(css(".lane-count")) == ["3", "1", "2", "4"]
  expect lane(tab, "suggested")
    == ["Taxi back from the quay", "Fado dinner", "Taxi back from dinner"]
  expect lane(tab, "measured") == ["Six bridges cruise", "Van to the airport"]
  expect tab.texts(css("#lane-measured .eyebrow")).map(text => text.lower_ascii())
    == ["day 2", "day 4"]
}

test "a suggestion can be dragged to Asked and back" {
  tab = open_board()
  drag_to_lane(tab, "Fado dinner", "asked")
  expect lane(tab, "asked") == ["Tile museum", "Fado dinner"]
  drag_to_lane(tab, "Fado dinner", "suggested")
  expect lane(tab, "asked") == ["Tile museum"]
}

test "a card can't be dragged past its facts, and the page says why" {
  tab = open_board()
  drag_to_lane(tab, "Six bridges cruise", "confirmed")
  expect tab.is_visible(
    "Six bridges cruise can't be confirmed yet. Lift limit: 21 kg over the limit."
  )
  drag_to_lane(tab, "Tile museum", "measured")
  expect tab.is_visible("Tile museum can't be measured yet. Narrowest passage: not measured.")
  drag_to_lane(tab, "Garden room", "asked")
  expect tab.texts(css(".lane-count")) == ["3", "1", "2", "4"] and tab.is_disabled("Undo")
}

test "a card with figures can't be dragged back to Suggested" {
  tab = open_board()
  drag_to_lane(tab, "Tile museum", "suggested")
  expect tab.is_visible("Tile museum already has figures. Open it and erase them to move it back.")
  expect tab.texts(css(".lane-count")) == ["3", "1", "2", "4"] and tab.is_disabled("Undo")
}

test "a card that fits is confirmed only on the supplier's word" {
  tab = open_board()
  drag_to_lane(tab, "Van to the airport", "confirmed")
  expect tab.is_visible("Van to the airport: May 13, 2027, from Hotel das Camélias.")
  tab.click("Not yet")
  expect lane(tab, "confirmed").size == 4
  drag_to_lane(tab, "Van to the airport", "confirmed")
  tab.click("They have")
  expect lane(tab, "confirmed").last() == "Van to the airport"
}

test "dragging a card out of Confirmed withdraws its dates" {
  tab = open_board()
  drag_to_lane(tab, "Garden room", "measured")
  expect lane(tab, "measured").first() == "Garden room" and tab.is_visible("0 of 4 days confirmed")
}

test "a late yes doesn't overwrite a figure that another tab has corrected" {
  tab = open_board()
  drag_to_lane(tab, "Van to the airport", "confirmed")
  other = open_tab("/")
  fill_in(other, "Van to the airport", [("Ramp or lift limit", "200")])
  tab.click("They have")
  expect tab.texts(css("#lane-measured .part-risk")).last()
    == "Ramp or lift limit: 20 kg over the limit"
}
