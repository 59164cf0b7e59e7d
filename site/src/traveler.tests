import test_tabs { BrowserTab, css, open_tab }
import ./helpers/readings { verdicts }
import ./helpers/steps { change_chair }

with test_tabs

fn open_form() -> BrowserTab {
  tab = open_tab("/")
  tab.click("Change the chair")
  tab
}

const first_needs: List<Text> = ["71 cm or more", "220 kg or more", "4 cm or less"]

test "the panel adds up what the traveler needs" {
  tab = open_tab("/")
  expect tab.texts(css(".need")) == first_needs
  expect tab.texts(css(".sum"))[..2]
    == ["66 cm chair + 5 cm clearance", "152 kg chair + 68 kg traveler"]
  tab.click("in · lb")
  expect tab.texts(css(".need")) == ["28 in or more", "486 lb or more", "1½ in or less"]
  expect tab.texts(css(".sum"))[0] == "26 in chair + 2 in clearance"
}

test "a wider chair is previewed, and then rechecks every day" {
  tab = open_form()

  // 28 in is 71.12 cm, so the 76 cm door misses by 1.2 mm.
  tab.type("Chair's width", "28")
  tab.type("Chair's width, unit", "in")
  expect tab.is_visible("With these figures, 0 of 4 days would be confirmed.")
  expect tab.texts(css(".effect > *")) == ["Garden room", "Bathroom door: 0.2 cm too narrow"]
  tab.click("Save and recheck")
  expect tab.is_visible("Rechecked 10 cards.")
  tab.reload()
  expect verdicts(tab) == List.filled(4, "Doesn't fit")
  expect tab.texts(css("#day-1 .stage")) == ["Confirmed", "Measured"]
  expect tab.has_text(css("#day-4 .bed"), "which isn't confirmed")
}

test "a lighter chair clears the cruise's lift" {
  tab = open_form()
  tab.type("Chair's weight", "131.6")
  expect tab.count(css(".effect")) == 0
  tab.type("Chair's weight", "131.5")
  expect tab.texts(css(".effect > *"))
    == ["Six bridges cruise", "It fits, but the date isn't confirmed"]
}

test "a step that's too high is drawn above the chair's tolerance" {
  tab = open_tab("/")
  change_chair(tab, [("Step tolerance", "1.5")])
  expect tab.texts(css("#day-1 text")) == ["Step 2 cm", "Chair takes 1.5 cm"]
  expect tab.attribute(css("#day-1 .riser"), "height")?.to_float() == 50.0
  expect tab.attribute(css("#day-1 .limit"), "y1")?.to_float() == -37.5
}

test "a weight that's blank or zero lets no lift pass" {
  tab = open_form()
  weight = each("", "0")
  tab.type("Traveler's weight", weight)
  expect tab.is_visible("This can't be zero, so it counts as unknown.") == (weight == "0")
  tab.click("Save and recheck")
  expect tab.texts(css(".need"))[1] == "Not recorded" and tab.is_visible(css(".caution"))
  expect tab.texts(css("#day-1 .weakest h3"))
    == ["Ramp or lift limit: needs the traveler's figures"]
}

test "a figure that can't be read stops the form from being saved" {
  tab = open_tab("/")
  change_chair(tab, [("Chair's width", "about 70")])
  expect tab.value("Chair's width") == "about 70"
  tab.click("Cancel")
  expect tab.texts(css(".need")) == first_needs
}

test "Escape asks before it loses what was typed" {
  tab = open_form()
  tab.type("Chair's width", "90")
  tab.press("escape")
  tab.click("Keep editing")
  expect tab.value("Chair's width") == "90"
  tab.press("escape")
  tab.click("Discard")
  expect tab.count(css("dialog")) == 0 and tab.texts(css(".need")) == first_needs
}

test "inches that are typed as centimeters are questioned" {
  tab = open_form()
  expect not tab.is_visible(css(".caution"))
  tab.type("Chair's width", "26")
  tab.click("Save and recheck")
  expect tab.texts(css(".caution")) == ["That's a very narrow chair. Is the unit right?"]
}

test "each field sets its own figure, and a chair may take no step at all" {
  tab = open_tab("/")
  change_chair(tab, [("Clearance", "8"), ("Step tolerance", "0"), ("Chair's weight", "")])
  expect tab.texts(css(".need")) == ["74 cm or more", "Not recorded", "0 cm or less"]
  expect tab.texts(css(".sum"))[..2] == ["66 cm chair + 8 cm clearance", "? chair + 68 kg traveler"]
}

test "going back to the old chair is previewed, and restores what was confirmed" {
  tab = open_tab("/")
  change_chair(tab, [("Chair's width", "90")])
  expect tab.is_visible("0 of 4 days confirmed")
  tab.click("Change the chair")
  tab.type("Chair's width", "66")
  expect tab.is_visible("With these figures, 1 of 4 days would be confirmed.")
  tab.click("Save and recheck")
  expect tab.is_visible("1 of 4 days confirmed")
}
