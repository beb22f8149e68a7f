// These use the names and the picture as a finger would.
import random
import shading { vec2 }
import test_tabs { BoundingBox, BrowserTab, css, wait }
import ./erosion { Erosion }
import ./grid { Cell }
import ./helpers { carve, note, room, save_of, tunnelled, twin, untouched }
import ./mountain
import ./visiting {
  after_a_minute, finger_down, finger_move, finger_tap, hung, names, on_screen, open_mountain,
  open_phone, open_saved, playing, point_at, type_keys,
}

with test_tabs

test "on a phone, a tap on the left drip takes it down and leaves the D4 held" {
  set_time_limit(10m)
  (width, height) = each((320, 568), (568, 320))
  [summit, left, right] = twin(0).drips.all else panic("there are three drips")
  tab = open_phone(width, height)
  wait(59.8s)
  tab.tap("Hold D4")
  wait(200ms)
  expect not tab.bounding_box("Hold D4").overlaps(tab.bounding_box(css("header")))

  // The name has made way for the drip, so a line leads from it to its cave.
  expect tab.bounding_boxes(css(".tethers line")).any(
    line => BoundingBox { ..line, width: line.width + 1.0 }.overlaps(tab.bounding_box("Hold D4"))
  )

  finger_tap(tab, grid.center(left.cell))
  wait(200ms)
  expect tab.texts(css(".name[aria-pressed=true]")) == ["D4"]
  expect playing(tab).erosion.drips.all == [summit, right]
}

test "the longest names, as they're really drawn, keep clear of each other on a phone" {
  set_time_limit(10m)
  var land = untouched()
  for (top, size, target) in [(60, 226, "A4"), (75, 240, "G4"), (90, 305, "C1"), (108, 301, "G4")] {
    id = carve(edit land, top, size, false)
    land.set_target(id, note(target))
  }

  for (top, is_held) in [(110, true), (128, false), (146, false)] {
    id = carve(edit land, top, 305, true)
    if is_held { land.toggle_hold(id) } else { land.set_target(id, note("G3")) }
  }

  tab = open_saved(save_of(land))
  expect names(tab).has("G4 → G4 100%, silent needs a lower note")
    and names(tab).has("F♯4 → G3 31%")
  for (width, height) in [(320, 568), (568, 320)] {
    tab.resize(width, height)
    wait(200ms)
    boxes = tab.bounding_boxes(css(".name"))
    expect boxes.size == 7 and tab.bounding_box(css(".name[aria-pressed=true]")).width <= 48.0
    for k, box in boxes {
      expect 0.0 <= box.x <= F64(width) - box.width and box.y >= 0.0
      expect not boxes[..k].any(other => other.overlaps(box))
    }
  }
}

// Presses the mouse, switches tuning on or off, and then drags and lets go.
fn drag_across_tuning(tab: BrowserTab, from: Cell, to: Cell) {
  point_at(tab, grid.center(from))
  tab.pointer_down()
  tab.press("t")
  wait(200ms)
  point_at(tab, grid.center(to))
  tab.pointer_up()
  wait(200ms)
}

test "a press goes on as it began, though tuning starts or stops before it's over" {
  set_time_limit(10m)
  (start, middle, end) = (grid.cell_at(270, 30), grid.cell_at(300, 20), grid.cell_at(340, 40))
  tab = after_a_minute(open_mountain())
  three = hung(tab)
  drag_across_tuning(tab, start, middle)
  expect three.size == 3 and hung(tab) == three + [middle]
  expect tab.attribute("Tune", "aria-pressed") == "true" and tab.count(css(".picked")) == 0

  drag_across_tuning(tab, middle, end)
  expect tab.attribute("Tune", "aria-pressed") == "false" and hung(tab) == three + [middle]
}

test "a pinch leaves six drips as they were, and no drip jumps to a second finger" {
  set_time_limit(10m)
  tab = open_phone(390, 800)
  for x in [F32(80), 160, 340] { finger_tap(tab, vec2(x, 20)) }
  six = hung(tab)
  finger_down(tab, 1, vec2(200, 140))
  finger_down(tab, 2, vec2(230, 150))
  finger_move(tab, 1, vec2(170, 120))
  finger_move(tab, 2, vec2(260, 170))
  for finger in [1, 2] { tab.finger_up(finger: finger) }
  expect six.size == 6 and hung(tab) == six

  finger_down(tab, 1, grid.center(six[1]))
  finger_down(tab, 2, vec2(340, -40))
  tab.finger_up(finger: 1)
  finger_move(tab, 2, vec2(320, -20))
  tab.finger_up(finger: 2)
  expect hung(tab) == six

  finger_tap(tab, vec2(270.5, 30.5))
  expect hung(tab) == six[1..] + [grid.cell_at(270, 30)]
}

test "any touch with several fingers leaves the drips as they were, and a tap then works" {
  set_time_limit(20m)
  var land = untouched(), dice = random.new(1)
  _ = carve(edit land, 120, 250, true)
  tab = open_saved(save_of(land))
  tab.resize(390, 800)
  for _ in 0..5 { tab.press("w") }
  wait(100ms)
  for round in 0..24 {
    before = hung(tab)

    // A finger lands on a drip, the sky, the rock, a name or the edge of the controls.
    (name, controls) = (tab.bounding_box(css(".name")), tab.bounding_box(css("footer")))
    spots = on_screen(tab, [grid.center(before[0]), vec2(330, -30), vec2(200, 170)])
      + [(name.x + 9.0, name.y + 9.0), (3.0, controls.y + 3.0)]
    var down = List<Int>(), landings = 0
    while landings < 2 or not down.is_empty() {
      (x, y) = spots[dice.below(spots.size)]
      finger = down.get(dice.below(max(down.size, 1))) else 0
      match if down.is_empty() { 0 } else { dice.below(6) } {
        0 | 1 if down.size < 3 => {
          landings += 1
          down.push([1, 2, 3].first_where(it => not down.has(it)) else panic("one is free"))
          tab.finger_down(css("body"), x, y + F64(down.size), finger: down[down.size - 1])
        }
        2 => tab.finger_move(css("body"), x + 20.0, y - 20.0, finger: finger)
        3 | 4 if landings >= 2 => {
          tab.finger_up(finger: finger)
          down.retain(it => it != finger)
        }
        5 if landings >= 2 and round % 4 == 0 => {
          tab.cancel_touch()
          down.clear()
        }
        else => wait(20ms)
      }
    }

    expect hung(tab) == before
    place = grid.cell_at(80 + round * 45 % 270, 5)
    if round % 3 == 0
        and before.all(cell => (grid.center(cell) - grid.center(place)).length() > 25) {
      finger_tap(tab, grid.center(place))
      expect hung(tab) == before[before.size - 5..] + [place]
    }
  }
}

// Where the drips are, and the cells of the caves that can be picked.
fn spots_to_see(tab: BrowserTab, erosion: Erosion) -> List<BoundingBox> {
  cells = List
    .filled_by(grid.cell_count, cell => cell)
    .filter(cell => erosion.land.caves.volume_at(cell) >= 24)
  on_screen(tab, (cells + erosion.drips.all.map(drip => drip.cell)).map(grid.center))
    .map(((x, y)) => BoundingBox { x, y, width: 0.1, height: 0.1 })
}

fn middles_of_names(tab: BrowserTab) -> List<(F64, F64)> {
  tab.bounding_boxes(css(".name"))
    .map(box => ((box.x + box.width / 2.0).round(), (box.y + box.height / 2.0).round()))
}

test "on a small phone, silent names cover no cave, name, drip or text, and keep still" {
  set_time_limit(20m)
  tab = open_phone(320, 568)
  wait(59.8s)
  tab.type("Drip rate", "0")
  tab.click("Tune")
  for _ in 0..3 { type_keys(tab, "l k k enter") }

  // The last of the acid is still at work, so a name's words and its width may change.
  middles = middles_of_names(tab)
  for _ in 0..25 {
    wait(1s)
    expect middles_of_names(tab) == middles
  }

  boxes = tab.bounding_boxes(css(".name"))
  erosion = playing(tab).erosion
  spots = spots_to_see(tab, erosion)
  silent = tab.bounding_boxes(css(".name.silent"))
  expect erosion.land.targets.size == 3 and silent.size >= 2
  for box in silent {
    expect spots.count(spot => spot.overlaps(box)) == 0
    expect boxes.count(other => other.overlaps(box)) == 1
    expect not box.overlaps(tab.bounding_box(css("header")))
  }
}

test "on any mountain and in any window, a silent name covers nothing while there's ample room" {
  set_time_limit(20m)
  var land = untouched(), dice = random.new(each(1, 2, 3, 4))
  for _ in 0..30 {
    for cell in room(60 + dice.below(280), 40 + dice.below(150), 10 + dice.below(300)) {
      if land.softness[cell] > 0 and not land.is_air(cell) { _ = land.etch(cell, mountain.solid) }
    }
  }

  sealed = land.caves.by_id.filter((_, cave) => cave.volume >= 24 and cave.mouth is none).keys()
  for id in sealed[..2 + dice.below(7)] { land.set_target(id, note("C1")) }
  tab = open_saved(save_of(land))
  for key in ["w", "w", "t"] { tab.press(key) }
  erosion = playing(tab).erosion
  for (width, height) in [(320, 568), (568, 320), (390, 800), (1200, 750)] {
    tab.resize(width, height)
    wait(100ms)
    things = tab.bounding_boxes(css(".name, header")) + spots_to_see(tab, erosion)
    controls_top = tab.bounding_box(css("footer")).y
    ample = List
      .filled_by(width / 20 * height / 20, k => BoundingBox {
        x: F64(k % (width / 20) * 20),
        y: F64(k / (width / 20) * 20),
        width: 130.0,
        height: 80.0,
      })
      .filter(box => box.x + box.width <= F64(width) and box.y + box.height <= controls_top)
    has_room = ample.any(box => not things.any(thing => thing.overlaps(box)))
    for box in tab.bounding_boxes(css(".name.silent")) {
      expect things.count(thing => thing.overlaps(box)) == 1 or not has_room
    }
  }
}

test "a small held cave keeps its name among larger ones, and gives up its place once it's let go" {
  set_time_limit(10m)
  tab = open_saved(save_of(tunnelled([30, 60] + List.filled(15, 40), held: 1)))
  expect tab.texts(css(".name")).sorted().join("") == "C6".repeat(14) + "D6G5"

  tab.click("Hold D6")
  wait(200ms)
  expect tab.texts(css(".name")).sorted().join("") == "C6".repeat(15) + "G5"
}
