// These tune caves as a person would.
import shading { vec2 }
import test_tabs { BrowserTab, becomes_true, css, open_tab, wait }
import ./grid { Cell }
import ./helpers { carve, heart_after_a_minute, note, save_of, twin, untouched, voices_of }
import ./visiting {
  after_a_minute, click, draw_saved, finger_tap, hung, names, open_mountain, open_phone, open_saved,
  pick, playing, point_at, sliders, tap, type_keys,
}

with test_tabs

fn offered(tab: BrowserTab) -> List<Text> { tab.texts(css(".offer button:enabled")) }

fn scale_from(name: Str) -> List<Text> {
  scale.notes.filter(it => it <= note(name)).map(note_name) + ["No target"]
}

test "README.md's example runs as shown, for a quick visitor or a slow one" {
  set_time_limit(10m)
  (first_look, name, pause) = each((10s, "D5", 2s), (13s, "C5", 40s))
  tab = open_mountain()
  wait(first_look)
  click(tab, "Hold {name}")
  wait(pause)
  click(tab, "Tune")
  tap(tab, voices_of(twin(10))[0].shape.heart())
  wait(200ms)
  expect tab.texts(css(".name.picked")) == [name]

  click(tab, "A4")
  expect names(tab).any(text => text.starts_with("{name} → A4 "))
  expect becomes_true(10s, () => tab.is_visible("A4 is in tune."))
  expect tab.texts(css(".name[aria-pressed=true]")) == ["A4"]
}

test "by taps alone on a phone, the first voice is given A4, and is held there with one message" {
  set_time_limit(10m)
  (width, height) = each((320, 568), (568, 320))
  erosion = twin(10)
  [voice] = voices_of(erosion) else panic("there's one voice")
  tab = open_phone(width, height)
  wait(9.6s)
  tab.tap("Tune")
  wait(200ms)
  finger_tap(tab, voice.shape.heart())
  wait(200ms)
  expect offered(tab) == scale_from("D5") and tab.is_disabled("F5")
  expect tab.texts(css(".name.picked")) == ["D5"]

  // D5 goes by, and nothing moves.
  places = tab.bounding_boxes(css(".offer button"))
  wait(2.4s)
  expect offered(tab) == scale_from("C5") and tab.bounding_boxes(css(".offer button")) == places

  tab.tap("A4")
  wait(200ms)
  expect tab.texts(css(".offer [aria-pressed=true]")) == ["A4"]
  expect becomes_true(7s, () => tab.count(css(".toast")) > 0)
  expect tab.texts(css(".name[aria-pressed=true]")) == ["A4"]
  wait(1s)
  expect tab.count(css(".toast")) == 1 and tab.is_visible("A4 is in tune.")

  found = playing(tab).erosion
  expect found.land.caves.volume_at(voice.id) == 175 and found.land.targets.is_empty()
  expect found.drips.all == erosion.drips.all
}

test "every note on offer takes a tap, in the smallest windows" {
  set_time_limit(10m)
  (width, height) = each((320, 568), (568, 320))
  var land = untouched()
  id = carve(edit land, 100, 24, false)
  tab = draw_saved(save_of(land), width, height)
  click(tab, "Tune")
  pick(tab, id)
  expect offered(tab) == scale_from("D6")
  for name in scale.notes.map(note_name) {
    tab.tap(name)
    wait(100ms)
    expect names(tab)[0].starts_with("D6 → {name} ")
  }

  click(tab, "No target")
  expect names(tab) == ["D6 silent"]
  click(tab, "Tune")
  expect names(tab).is_empty() and not tab.is_visible("No target")
}

test "a held cave is let go for a lower note, and a cave between notes is offered the lower" {
  set_time_limit(10m)
  var land = untouched()
  (held, sliding) = (carve(edit land, 110, 456, true), carve(edit land, 60, 720, false))
  land.toggle_hold(held)
  tab = open_saved(save_of(land))
  click(tab, "Tune")
  expect offered(tab).is_empty()
  pick(tab, sliding)
  expect offered(tab) == scale_from("A3")

  pick(tab, held)
  click(tab, "No target")
  expect offered(tab) == scale_from("D4") and tab.attribute("Hold D4", "aria-pressed") == "true"
  click(tab, "A3")
  expect names(tab) == ["D4 → A3 62%"] and tab.attribute("Hold D4", "aria-pressed") == "false"

  // Its own note holds it at once, though the world is standing still for want of a GPU.
  click(tab, "D4")
  expect names(tab) == ["D4"] and tab.attribute("Hold D4", "aria-pressed") == "true"
  expect tab.count(css(".toast")) == 1 and tab.is_visible("D4 is in tune.")

  click(tab, "A3")
  click(tab, "New mountain")
  click(tab, "Leave it")
  expect names(tab).is_empty() and offered(tab).is_empty()
  expect playing(tab).erosion.land.targets.is_empty()
}

test "in tuning, the pointer neither hangs a drip, nor moves one, nor takes one down" {
  set_time_limit(10m)
  at_first = twin(0).drips.all
  tab = open_mountain()
  click(tab, "Tune")
  for place in [vec2(270, 30), grid.center(at_first[2].cell)] { tap(tab, place) }
  tab.pointer_down()
  point_at(tab, vec2(270, 30))
  tab.pointer_up()
  expect playing(tab).erosion.drips.all == at_first

  click(tab, "Tune")
  tap(tab, vec2(270, 30))
  expect playing(tab).erosion.drips.all.size == 4
}

test "a picked cave stays picked when a larger one swallows it" {
  set_time_limit(10m)
  (before, after) = (twin(40), twin(42).land.caves)
  lost =
    voices_of(before).first_where(voice => not after.by_id.has(voice.id)) else panic("a wall falls")
  tab = open_mountain()
  wait(39.4s)
  click(tab, "Tune")
  tap(tab, lost.shape.heart())
  wait(200ms)
  expect tab.texts(css(".name.picked")) == ["G4"]
  wait(2s)
  expect tab.texts(css(".name.picked")) == ["A3"] and offered(tab) == scale_from("A3")
}

test "a new mountain keeps the sliders and tuning, but has its own drips and nothing picked" {
  set_time_limit(10m)
  tab = after_a_minute(open_mountain())
  tab.type("Acid strength", "9")
  tab.type("Wind", "80")
  for label in ["Take down all drips", "Tune"] { click(tab, label) }
  tap(tab, heart_after_a_minute("D4"))
  wait(200ms)
  expect tab.texts(css(".name.picked")) == ["D4"] and offered(tab) == scale_from("D4")

  for label in ["New mountain", "Leave it"] { click(tab, label) }
  expect sliders(tab) == ["9", "0", "80"] and hung(tab).size == 3
  expect tab.attribute("Tune", "aria-pressed") == "true"
  expect tab.count(css(".picked")) == 0 and offered(tab).is_empty()
}

test "in tuning, W adds a drip and the button takes them all down, while the cave stays picked" {
  set_time_limit(10m)
  tab = after_a_minute(open_mountain())
  click(tab, "Tune")
  tap(tab, heart_after_a_minute("D4"))
  wait(200ms)
  expect tab.texts(css(".name.picked")) == ["D4"] and hung(tab).size == 3

  type_keys(tab, "w")
  expect tab.texts(css(".name.picked")) == ["D4"] and hung(tab).size == 4

  click(tab, "Take down all drips")
  expect tab.texts(css(".name.picked")) == ["D4"] and hung(tab).is_empty()
}

test "by keys alone, the first voice is given A4, and is held there with one message" {
  set_time_limit(10m)
  tab = open_mountain()
  wait(9.4s)
  type_keys(tab, "l k")
  expect tab.count(css(".picked, .offer")) == 0

  // The two caves on the left are sealed.
  type_keys(tab, "t l l")
  expect tab.count(css(".name.silent.picked")) == 1
  type_keys(tab, "l l j")
  expect tab.texts(css(".name.picked")) == ["D5"] and offered(tab) == scale_from("D5")

  type_keys(tab, "k i i k k k enter")
  expect names(tab)[0].starts_with("D5 → G4 ")
  type_keys(tab, "x")
  expect names(tab) == ["D5"]
  type_keys(tab, "i enter t")
  expect tab.count(css(".picked, .offer, .toast")) == 0
  expect becomes_true(8s, () => tab.is_visible("A4 is in tune."))
  expect tab.count(css(".toast")) == 1 and tab.texts(css(".name[aria-pressed=true]")) == ["A4"]
}

test "keys go on working when the note that has the focus goes by" {
  set_time_limit(10m)
  tab = open_mountain()
  wait(9.8s)
  type_keys(tab, "t l l l k")
  expect tab.is_focused(css(".offer button", text: "D5"))
  expect becomes_true(3s, () => offered(tab) == scale_from("C5"))
  type_keys(tab, "enter")
  expect tab.count(css(".name small, .name[aria-pressed=true]")) == 0
  type_keys(tab, "k k enter")
  expect tab.texts(css(".offer [aria-pressed=true]")) == ["A4"]
}

test "the instructions and the help tell of tuning" {
  tab = open_tab("/")
  expect tab.has_text(css("header"), "Tune chooses a cave's note.")
  tab.press("t")
  expect tab.texts(css("header p")) == ["Tap a cave, and then its new note."]
  expect tab.attribute("Tune", "aria-pressed") == "true"
  tab.click("How to play")
  expect tab.has_text(css("dialog"), "press Tune") and tab.is_visible("Start or stop tuning")
  expect tab.has_text(css("dialog"), "an open cave chimes when you pick it")
}
