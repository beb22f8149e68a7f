// These use the controls that lie over the picture.
import shading { vec2 }
import test_tabs { css, open_tab, wait }
import ./visiting { open_mountain, sliders, tap }

with test_tabs

// With the sliders left alone, the first cave sounds C5 by then.
test "the acid's strength and the drip rate decide which note is carved in fourteen seconds" {
  set_time_limit(10m)
  (slider, value, notes) =
    each(("Acid strength", "3", ""), ("Acid strength", "10", "G4"), ("Drip rate", "120", "A4"))
  tab = open_mountain()
  tab.type(slider, value)
  wait(13.8s)
  expect tab.texts(css(".name")).join(" ") == notes
}

test "each slider keeps its setting when another is moved" {
  tab = open_tab("/")
  for (slider, value) in [("Wind", "20"), ("Acid strength", "2"), ("Drip rate", "30")] {
    tab.type(slider, value)
  }

  expect sliders(tab) == ["2", "30", "20"]

  tab.type("Wind", "70")
  expect sliders(tab) == ["2", "30", "70"]
}

test "the first touch turns the sound on, but a later one doesn't undo Mute" {
  set_time_limit(10m)
  tab = open_mountain()
  expect tab.is_visible("Listen")
  tap(tab, vec2(270, 30))
  expect test_tabs.becomes_true(5s, () => tab.is_visible("Mute"))
  tab.click("Mute")
  tap(tab, vec2(300, 30))
  expect tab.is_visible("Listen") and tab.browser_messages().is_empty()
}

test "the help lists the keys" {
  tab = open_tab("/")
  expect tab.texts(css("h1")) == ["Tuning a Mountain"]
  tab.click("How to play")
  expect tab.is_visible("Add a drip")
  tab.click("Close")
  expect not tab.is_visible("Add a drip")
}

test "the help opens at its beginning, in a window of any height" {
  set_time_limit(10m)
  tab = open_tab("/")
  tab.resize(667, each(300, 600, 1000))
  tab.click("How to play")
  wait(1s)
  expect tab.bounding_box(css("h2")).y > tab.bounding_box(css("dialog")).y
}
