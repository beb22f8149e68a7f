// These see where the page really draws the names, and use them as a finger would.
import random
import test_tabs { BoundingBox, BrowserTab, css, wait }
import ./erosion { Erosion }
import ./grid
import ./helpers { carve, note, room, save_of, tunnelled, twin, untouched }
import ./mountain
import ./visiting {
  finger_tap, names, on_screen, open_mountain, open_phone, open_saved, playing, type_keys,
}

with test_tabs

test "on a phone, a tap on the left drip takes it down and leaves the D4 held" {
  set_time_limit(10m)
  (width, height) = each((320, 568), (568, 320))
  [summit, left, right] = twin(0).drips.all else panic("there are three drips")
  tab = open_phone(width, height)
  wait(59.8s)
  tab.tap("Hold D4")
  wait(200ms)
  expect not tab.bounding_box("Hold D4").overlaps(tab.bounding_box(css("header")))

  // The name has made way for the drip, so a line leads from it to its cave.
  expect tab.bounding_boxes(css(".tethers line")).any(
    line => BoundingBox { ..line, width: line.width + 1.0 }.overlaps(tab.bounding_box("Hold D4"))
  )

  finger_tap(tab, grid.center(left.cell))
  wait(200ms)
  expect tab.texts(css(".name[aria-pressed=true]")) == ["D4"]
  expect playing(tab).erosion.drips.all == [summit, right]
}

test "a small held cave keeps its name among larger ones, and gives up its place once it's let go" {
  set_time_limit(10m)
  tab = open_saved(save_of(tunnelled([30, 60] + List.filled(15, 40), held: 1)))
  expect tab.texts(css(".name")).sorted().join("") == "C6".repeat(14) + "D6G5"

  tab.click("Hold D6")
  wait(200ms)
  expect tab.texts(css(".name")).sorted().join("") == "C6".repeat(15) + "G5"
}

test "the longest names, as they're really drawn, keep clear of each other on a phone" {
  set_time_limit(10m)
  var land = untouched()
  for (top, size, target) in [(60, 226, "A4"), (75, 240, "G4"), (90, 305, "C1"), (108, 301, "G4")] {
    id = carve(edit land, top, size, false)
    land.set_target(id, note(target))
  }

  for (top, is_held) in [(110, true), (128, false), (146, false)] {
    id = carve(edit land, top, 305, true)
    if is_held { land.toggle_hold(id) } else { land.set_target(id, note("G3")) }
  }

  tab = open_saved(save_of(land))
  expect names(tab).has("G4 → G4 100%, silent needs a lower note")
    and names(tab).has("F♯4 → G3 31%")
  for (width, height) in [(320, 568), (568, 320)] {
    tab.resize(width, height)
    wait(200ms)
    boxes = tab.bounding_boxes(css(".name"))
    expect boxes.size == 7 and tab.bounding_box(css(".name[aria-pressed=true]")).width <= 48.0
    for k, box in boxes {
      expect 0.0 <= box.x <= F64(width) - box.width and box.y >= 0.0
      expect not boxes[..k].any(other => other.overlaps(box))
    }
  }
}

test "the notes' names stay above the controls, however short the window is" {
  set_time_limit(40m)
  tab = open_mountain()
  tab.type("Acid strength", "10")
  tab.type("Drip rate", "120")
  wait(130s)  // By now, a cave has opened near the mountain's foot.
  tab.resize(600, 160)
  wait(200ms)
  (names, controls) = (tab.bounding_boxes(css(".name")), tab.bounding_box(css("footer")))
  expect names.size == 6 and not names.any(name => name.overlaps(controls))
}

// Where the drips are, and the cells of the caves that can be picked.
fn spots_to_see(tab: BrowserTab, erosion: Erosion) -> List<BoundingBox> {
  cells = List
    .filled_by(grid.cell_count, cell => cell)
    .filter(cell => erosion.land.caves.volume_at(cell) >= 24)
  on_screen(tab, (cells + erosion.drips.all.map(drip => drip.cell)).map(grid.center))
    .map(((x, y)) => BoundingBox { x, y, width: 0.1, height: 0.1 })
}

fn middles_of_names(tab: BrowserTab) -> List<(F64, F64)> {
  tab.bounding_boxes(css(".name"))
    .map(box => ((box.x + box.width / 2.0).round(), (box.y + box.height / 2.0).round()))
}

test "on a small phone, silent names cover no cave, name, drip or text, and keep still" {
  set_time_limit(20m)
  tab = open_phone(320, 568)
  wait(59.8s)
  tab.type("Drip rate", "0")
  tab.click("Tune")
  for _ in 0..3 { type_keys(tab, "l k k enter") }

  // The last of the acid is still at work, so a name's words and its width may change.
  middles = middles_of_names(tab)
  for _ in 0..25 {
    wait(1s)
    expect middles_of_names(tab) == middles
  }

  boxes = tab.bounding_boxes(css(".name"))
  erosion = playing(tab).erosion
  spots = spots_to_see(tab, erosion)
  silent = tab.bounding_boxes(css(".name.silent"))
  expect erosion.land.targets.size == 3 and silent.size >= 2
  for box in silent {
    expect spots.count(spot => spot.overlaps(box)) == 0
    expect boxes.count(other => other.overlaps(box)) == 1
    expect not box.overlaps(tab.bounding_box(css("header")))
  }
}

test "on any mountain and in any window, a silent name covers nothing while there's ample room" {
  set_time_limit(20m)
  var land = untouched(), dice = random.new(each(1, 2, 3, 4))
  for _ in 0..30 {
    for cell in room(60 + dice.below(280), 40 + dice.below(150), 10 + dice.below(300)) {
      if land.softness[cell] > 0 and not land.is_air(cell) { _ = land.etch(cell, mountain.solid) }
    }
  }

  sealed = land.caves.by_id.filter((_, cave) => cave.volume >= 24 and cave.mouth is none).keys()
  for id in sealed[..2 + dice.below(7)] { land.set_target(id, note("C1")) }
  tab = open_saved(save_of(land))
  for key in ["w", "w", "t"] { tab.press(key) }
  erosion = playing(tab).erosion
  for (width, height) in [(320, 568), (568, 320), (390, 800), (1200, 750)] {
    tab.resize(width, height)
    wait(100ms)
    things = tab.bounding_boxes(css(".name, header")) + spots_to_see(tab, erosion)
    controls_top = tab.bounding_box(css("footer")).y
    ample = List
      .filled_by(width / 20 * height / 20, k => BoundingBox {
        x: F64(k % (width / 20) * 20),
        y: F64(k / (width / 20) * 20),
        width: 130.0,
        height: 80.0,
      })
      .filter(box => box.x + box.width <= F64(width) and box.y + box.height <= controls_top)
    has_room = ample.any(box => not things.any(thing => thing.overlaps(box)))
    for box in tab.bounding_boxes(css(".name.silent")) {
      expect things.count(thing => thing.overlaps(box)) == 1 or not has_room
    }
  }
}
