import test_tabs { css, open_tab }
import ./helpers/steps { delete, fill_in }

with test_tabs

test "deleting a transfer leaves a gap, which Undo closes again" {
  tab = open_tab("/")
  delete(tab, "Van to the quay")
  tab.click("Delete anyway")
  gap: List<Text> = ["No transfer from Garden room to Six bridges cruise"]
  expect tab.texts(css("#day-2 .gap-words")) == gap
  tab.click("Undo")
  expect tab.count(css("#day-2 .gap")) == 0 and tab.texts(css("#day-2 .stage"))[0] == "Confirmed"
  tab.click("Redo")
  expect tab.texts(css("#day-2 .gap-words")) == gap
  tab.press("ctrl+z")
  expect tab.count(css("#day-2 .gap")) == 0
  tab.press("ctrl+shift+z")
  expect tab.texts(css("#day-2 .gap-words")) == gap
}

test "the keys undo nothing behind an open form" {
  tab = open_tab("/")
  delete(tab, "Van to the quay")
  tab.click("Delete anyway")
  tab.click("Garden room")
  tab.press_in("Cancel", "ctrl+z")
  tab.click("Cancel")
  expect tab.count(css("#day-2 .gap")) == 1
}

test "saving a card unchanged isn't a step to undo" {
  tab = open_tab("/")
  fill_in(tab, "Garden room", [])
  expect tab.is_disabled("Undo")
}

test "neither Undo nor an open form can erase another tab's work" {
  (first, second) = (open_tab("/"), open_tab("/"))
  delete(first, "Fado dinner")
  first.click("Garden room")
  fill_in(second, "Garden room", [("Room door", "60")])
  expect first.is_visible("The trip was changed in another tab, so the form was closed.")
  expect first.is_disabled("Undo")
  expect first.texts(css("#day-1 .weakest h3")) == ["Room door: 11 cm too narrow"]
}
