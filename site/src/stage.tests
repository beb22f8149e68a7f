// These press on the picture, with the mouse and with fingers.
import random
import shading { vec2 }
import test_tabs { BrowserTab, css, wait }
import ./drips
import ./grid { Cell }
import ./helpers { carve, save_of, twin, untouched }
import ./looking { color_at, is_green, line, look, share }
import ./visiting {
  after_a_minute, finger_down, finger_move, finger_tap, hung, on_screen, open_mountain, open_phone,
  open_saved, point_at, tap,
}

with test_tabs

test "a tap hangs a drip, a drag moves it, and another tap takes it down" {
  set_time_limit(10m)
  (first, second) = (vec2(270, 30), vec2(300, 20))
  beside_glint = vec2(1, 1)
  tab = open_mountain()
  tab.type("Drip rate", "0")
  tap(tab, first)
  wait(1s)
  look(tab)
  expect is_green(color_at(tab, first + beside_glint))
  expect share(tab, line(first + vec2(0, 6), first + vec2(0, 20)), is_green) == 0.0

  tab.pointer_down()
  point_at(tab, second)
  tab.pointer_up()
  look(tab)
  expect is_green(color_at(tab, second + beside_glint))
    and not is_green(color_at(tab, first + beside_glint))

  tap(tab, second)
  look(tab)
  expect not is_green(color_at(tab, second + beside_glint))
}

test "only the main button hangs a drip" {
  set_time_limit(10m)
  over_middle = grid.center(drips.over_ground(twin(0).land, grid.width / 2)) + vec2(1, 1)
  tab = open_mountain()
  tab.type("Drip rate", "0")
  tab.press("c")
  var seen = ""
  for is_main in [false, true, false] {
    if is_main { tab.click(css("canvas")) } else { tab.right_click(css("canvas")) }
    look(tab)
    seen.add(if is_green(color_at(tab, over_middle)) { "o" } else { "-" })
  }

  expect seen == "-oo"
}

// Presses the mouse, switches tuning on or off, and then drags and lets go.
fn drag_across_tuning(tab: BrowserTab, from: Cell, to: Cell) {
  point_at(tab, grid.center(from))
  tab.pointer_down()
  tab.press("t")
  wait(200ms)
  point_at(tab, grid.center(to))
  tab.pointer_up()
  wait(200ms)
}

test "a press goes on as it began, though tuning starts or stops before it's over" {
  set_time_limit(10m)
  (start, middle, end) = (grid.cell_at(270, 30), grid.cell_at(300, 20), grid.cell_at(340, 40))
  tab = after_a_minute(open_mountain())
  three = hung(tab)
  drag_across_tuning(tab, start, middle)
  expect three.size == 3 and hung(tab) == three + [middle]
  expect tab.attribute("Tune", "aria-pressed") == "true" and tab.count(css(".picked")) == 0

  drag_across_tuning(tab, middle, end)
  expect tab.attribute("Tune", "aria-pressed") == "false" and hung(tab) == three + [middle]
}

test "a press still has its drip after the tab has been left, but can't be taken back" {
  set_time_limit(10m)
  (start, end) = (grid.cell_at(270, 30), grid.cell_at(300, 20))
  tab = open_saved(save_of(untouched()))
  finger_down(tab, 1, grid.center(start))
  tab.hide()
  tab.show()
  finger_move(tab, 1, grid.center(end))
  finger_down(tab, 2, vec2(200, 140))
  finger_move(tab, 1, grid.center(start))
  for finger in [1, 2] { tab.finger_up(finger: finger) }
  expect hung(tab) == [end]
}

test "a pinch leaves six drips as they were, and no drip jumps to a second finger" {
  set_time_limit(10m)
  tab = open_phone(390, 800)
  for x in [F32(80), 160, 340] { finger_tap(tab, vec2(x, 20)) }
  six = hung(tab)
  finger_down(tab, 1, vec2(200, 140))
  finger_down(tab, 2, vec2(230, 150))
  finger_move(tab, 1, vec2(170, 120))
  finger_move(tab, 2, vec2(260, 170))
  for finger in [1, 2] { tab.finger_up(finger: finger) }
  expect six.size == 6 and hung(tab) == six

  finger_down(tab, 1, grid.center(six[1]))
  finger_down(tab, 2, vec2(340, -40))
  tab.finger_up(finger: 1)
  finger_move(tab, 2, vec2(320, -20))
  tab.finger_up(finger: 2)
  expect hung(tab) == six

  finger_tap(tab, vec2(270.5, 30.5))
  expect hung(tab) == six[1..] + [grid.cell_at(270, 30)]
}

test "any touch with several fingers leaves the drips as they were, and a tap then works" {
  set_time_limit(20m)
  var land = untouched(), dice = random.new(1)
  _ = carve(edit land, 120, 250, true)
  tab = open_saved(save_of(land))
  tab.resize(390, 800)
  for _ in 0..5 { tab.press("w") }
  wait(100ms)
  for round in 0..24 {
    before = hung(tab)

    // A finger lands on a drip, the sky, the rock, a name or the edge of the controls.
    (name, controls) = (tab.bounding_box(css(".name")), tab.bounding_box(css("footer")))
    spots = on_screen(tab, [grid.center(before[0]), vec2(330, -30), vec2(200, 170)])
      + [(name.x + 9.0, name.y + 9.0), (3.0, controls.y + 3.0)]
    var down = List<Int>(), landings = 0
    while landings < 2 or not down.is_empty() {
      (x, y) = spots[dice.below(spots.size)]
      finger = down.get(dice.below(max(down.size, 1))) else 0
      match if down.is_empty() { 0 } else { dice.below(6) } {
        0 | 1 if down.size < 3 => {
          landings += 1
          down.push([1, 2, 3].first_where(it => not down.has(it)) else panic("one is free"))
          tab.finger_down(css("body"), x, y + F64(down.size), finger: down[down.size - 1])
        }
        2 => tab.finger_move(css("body"), x + 20.0, y - 20.0, finger: finger)
        3 | 4 if landings >= 2 => {
          tab.finger_up(finger: finger)
          down.retain(it => it != finger)
        }
        5 if landings >= 2 and round % 4 == 0 => {
          tab.cancel_touch()
          down.clear()
        }
        else => wait(20ms)
      }
    }

    expect hung(tab) == before
    place = grid.cell_at(80 + round * 45 % 270, 5)
    if round % 3 == 0
        and before.all(cell => (grid.center(cell) - grid.center(place)).length() > 25) {
      finger_tap(tab, grid.center(place))
      expect hung(tab) == before[before.size - 5..] + [place]
    }
  }
}
