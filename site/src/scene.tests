// These open the page in windows of many sizes, and see what lies over the mountain.
import test_tabs { BoundingBox, BrowserTab, css, open_tab, wait }
import ./erosion { Erosion }
import ./geology { Geology }
import ./helpers { largest_sealed_cave, twin }
import ./hillside
import ./looking { color_at, is_dark, is_green, look }
import ./visiting { on_screen, open_mountain, tap }
import ./world

with test_tabs

const small_windows = [(700, 485), (800, 600), (850, 520), (568, 320), (320, 568)]

fn is_under_text(tab: BrowserTab, places: [Vec2]) -> Bool {
  texts = tab.bounding_boxes(css("header h1, header p"))
  on_screen(tab, places)
    .any(((x, y)) => texts.any(text => x <= text.x + text.width and y <= text.y + text.height))
}

// The corners of each starting drip, as it's drawn.
fn drip_corners() -> List<Vec2> {
  corners = [vec2(-3, -5.5), vec2(3, -5.5), vec2(-3, 3), vec2(3, 3)]
  twin(0).drips.all.flat_map(drip => corners.map(corner => grid.center(drip.cell) + corner))
}

test "in a small window, the stripes and the drips are in the clear, and a tap lands in a cave" {
  set_time_limit(20m)
  erosion = twin(12)
  cave = largest_sealed_cave(erosion)
  target = cave[cave.size / 2]

  // Once the acid has gone, only the drips are green.
  tab = open_mountain()
  wait(11.8s)
  tab.type("Drip rate", "0")
  wait(25s)
  for (width, height) in small_windows {
    tab.resize(width, height)
    wait(200ms)
    tap(tab, target)
    look(tab)
    controls = tab.bounding_box(css("footer"))
    for k in 0..20 {
      expect is_dark(tab.color_at(css("canvas"), F64(width * k / 20), controls.y))
    }

    expect not is_under_text(tab, drip_corners())
    for drip in erosion.drips.all {
      expect is_green(color_at(tab, grid.center(drip.cell) + vec2(1, 0.5)))
    }

    expect is_green(color_at(tab, target + vec2(1, 0.5)))
    tap(tab, target)
  }
}

// The bottom of the lowest cell that can dissolve.
fn foot_of(erosion: Erosion) -> Vec2 {
  cell =
    erosion.land.softness.find_last_where(softness => softness > 0) else panic("some rock is soft")
  grid.center(cell) + 0.5
}

// These lie on each side of the sizes at which the styles change, and all the way between.
const sides = [320, 360, 420, 480, 481, 520, 567, 568, 620, 700, 780, 850, 960, 1100, 1400, 2600]

test "in any window, the controls are below the soft rock, and the text is clear of the mountain" {
  set_time_limit(20m)
  rocks = Geology(world.first_seed)
  ridge = List.filled_by(grid.width, x => vec2(F32(x), hillside.crest(rocks, F32(x))))
  (drips, foot) = (drip_corners(), foot_of(twin(0)))
  tab = open_tab("/")
  width = each(sides)
  heights = sides.filter(height => max(width, height) >= 568)
  for k, height in heights + heights {
    if k == heights.size { tab.click("Tune") }
    tab.resize(width, height)
    [(_, summit_y), (_, foot_y)] = on_screen(tab, [rocks.summit, foot]) else panic("two places")
    expect foot_y <= tab.bounding_box(css("footer")).y
    expect not is_under_text(tab, ridge + drips)
    expect on_screen(tab, drips).all(((x, y)) => 0.0 < x < F64(width) and y > 0.0)

    for box in tab.bounding_boxes(css("footer button, footer input")) {
      expect box.y >= foot_y
        and box.y + box.height <= F64(height)
        and min(box.width, box.height) >= 16.0
      expect 0.0 <= box.x <= F64(width) - box.width
    }

    // The mountain mustn't get out of the way by dwindling.
    expect foot_y - summit_y > F64(min(width, height)) * 0.45
  }
}

test "the mountain has the same room when its first note changes the instructions" {
  set_time_limit(10m)
  tab = open_mountain()
  tab.resize(568, 320)
  before = tab.bounding_box(css("header"))
  wait(10.6s)
  expect tab.texts(css("header p"))[1..] == ["Tap a note to hold it there."]
  expect tab.bounding_box(css("header")) == before
}

test "a message that stays on the screen leaves the starting drips in sight" {
  set_time_limit(10m)
  tab = open_tab("/")
  tab.store(:local, "mountain", "damaged")

  // A tab that goes on finds that it's not its own, and one that starts again can't read it.
  if each(true, false) { tab.reload() }
  wait(5s)
  for (width, height) in small_windows {
    tab.resize(width, height)
    message = tab.bounding_box(css(".toast"))
    for (x, y) in on_screen(tab, drip_corners()) {
      expect not message.overlaps(BoundingBox { x, y, width: 1.0, height: 1.0 })
    }
  }
}
