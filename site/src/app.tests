import shading { Vec2, vec2 }
import test_tabs { BrowserTab, TestColor, css, open_blank_tab, open_tab, wait }
import ./choir { Choir, Voice }
import ./erosion { Erosion }
import ./geology { Geology }
import ./grid
import ./mist
import ./rings
import ./scene
import ./world { Settings, World }

with test_tabs

const window_size = vec2(960, 600)

// Drawing in software is slow, so it's off until a test calls `look`.
fn open_mountain() -> BrowserTab {
  tab = open_blank_tab()
  tab.add_gpu()
  tab.resize(960, 600)
  tab.set_frame_rate(10)
  tab.visit("/")
  tab.set_gpu_drawing(false)
  wait(200ms)
  tab
}

fn look(tab: BrowserTab) {
  tab.set_gpu_drawing(true)
  wait(200ms)
  tab.set_gpu_drawing(false)
}

fn on_screen(place: Vec2) -> (F64, F64) {
  camera = scene.camera_for(window_size.x / window_size.y)
  at = (place - camera.top_left) / camera.size * window_size
  (F64(at.x), F64(at.y))
}

fn color_at(tab: BrowserTab, place: Vec2) -> TestColor {
  (x, y) = on_screen(place)
  tab.color_at(css("canvas"), x, y)
}

// The place in the first mountain that's this far down through its beds.
fn at_depth(x: F32, depth: F32) -> Vec2 {
  var at = vec2(x, 0)
  while Geology(world.first_seed).depth(at) < depth { at.y += 0.5 }
  at
}

fn is_cream(color: TestColor) -> Bool { color.r > color.g > color.b > 120 }
fn is_rust(color: TestColor) -> Bool { color.r > color.g + 50 and color.g > color.b }
fn is_violet(color: TestColor) -> Bool { color.b > color.r > color.g + 12 and color.b > 80 }
fn is_night_blue(color: TestColor) -> Bool { 140 > color.b > color.r + 20 }
fn is_green(color: TestColor) -> Bool { color.g > max(color.r, color.b) + 25 and color.g > 130 }
fn is_dark(color: TestColor) -> Bool { max(color.r, max(color.g, color.b)) < 100 }
fn is_silver(color: TestColor) -> Bool { min(color.r, color.g) > 110 and color.b > color.g }
fn is_white(color: TestColor) -> Bool { min(color.r, min(color.g, color.b)) > 190 }

test "the first screen has a striped mountain under an evening sky" {
  set_time_limit(120s)
  tab = open_mountain()
  look(tab)
  expect is_cream(color_at(tab, at_depth(215, 94)))
  expect is_violet(color_at(tab, at_depth(215, 110)))
  expect is_rust(color_at(tab, at_depth(215, 118)))
  expect is_night_blue(color_at(tab, vec2(250, 5)))
  expect is_white(color_at(tab, vec2(332, 22)))  // This is the moon.

  // The far half of the mountain stands dark against the sunset.
  behind = line(vec2(60, 0), vec2(90, 0))
    .map(at => vec2(at.x, Geology(world.first_seed).skyline(at.x) - 4))
  expect share(tab, behind, is_dark) > 0.9
}

// The same mountain as the page's, after as many seconds. It says where to look in the picture.
fn twin(seconds: Int) -> Erosion {
  var erosion = World(world.first_seed).erosion
  usual = Settings {}
  for _ in 0..seconds * 60 { erosion.step(usual.rate, usual.strength) }
  erosion
}

// The cells along a cave's walls are left out, since the rock's smoothed edge runs through them.
fn places_in(erosion: Erosion, id: Int) -> List<Vec2> {
  owners = erosion.land.caves.owners
  List
    .filled_by(grid.cell_count, cell => cell)
    .filter(cell => owners[cell] == id and grid.neighbors(cell).all(other => owners[other] == id))
    .map(cell => grid.center(cell))
}

// A cave may be half flooded, and acid hides whatever is behind it.
fn dry(erosion: Erosion, places: [Vec2]) -> List<Vec2> {
  places.filter(place => erosion.drops.all(drop => (drop.place() - place).length() > 1.5))
}

// The highest on the mountain comes first.
fn voices_of(erosion: Erosion) -> List<Voice> {
  var choir = Choir()
  _ = choir.step(erosion.land.caves, 1)
  choir.voices.sorted_by(voice => voice.shape.heart().y)
}

fn largest_sealed_cave(erosion: Erosion) -> List<Vec2> {
  caves = erosion.land.caves.by_id
  sealed = caves.keys().filter(id => caves[id].mouth is none)
  places_in(erosion, sealed.max_by(id => caves[id].volume) else panic("no cave is sealed"))
}

fn line(from: Vec2, to: Vec2) -> List<Vec2> { List.filled_by(20, k => from.mix(to, F32(k) / 20)) }

// Places that are spread evenly over an ellipse.
fn spiral(center: Vec2, reach: Vec2) -> List<Vec2> {
  List.filled_by(200, k => center + shading.direction(F32(k) * 2.4) * reach * (F32(k) / 200).sqrt())
}

// What the brighter of these colors have that the darker lack.
fn contrast(colors: [TestColor]) -> TestColor {
  sorted = colors.sorted_by(color => color.r + color.g + color.b)
  (dark, bright) = (sorted[1], sorted[sorted.size - 2])
  TestColor { r: bright.r - dark.r, g: bright.g - dark.g, b: bright.b - dark.b }
}

// Whether a color is at least this bright, and is clearly of a note's hue.
fn is_lit_by(voice: Voice, color: TestColor, brightness: Int) -> Bool {
  chroma = vec2(F32(2 * color.r - color.g - color.b) / 2, F32(color.g - color.b) * 0.866)
  agreement = chroma.dot(shading.direction(rings.hue(voice.pitch) / 57.3))
  max(color.r, max(color.g, color.b)) > brightness and agreement > max(15, chroma.length() * 0.85)
}

// About what share of these places have a color that passes the check, judging by 20 of them.
fn share(tab: BrowserTab, places: [Vec2], check: fn(TestColor) -> Bool) -> F64 {
  var passed = 0
  for k in 0..20 {
    if check(color_at(tab, places[k * places.size / 20])) { passed += 1 }
  }

  F64(passed) / 20.0
}

test "green acid falls from the drips, and lies in the dark cave that it has eaten" {
  set_time_limit(120s)
  erosion = twin(12)
  cave = largest_sealed_cave(erosion)
  tab = open_mountain()
  look(tab)
  expect share(tab, cave, is_cream) > 0.7

  wait(11.4s)
  look(tab)
  expect share(tab, cave, is_cream) < 0.1 and share(tab, dry(erosion, cave), is_dark) > 0.4
  expect share(tab, cave[cave.size - 20..], is_green) > 0.5
  for drip in erosion.drips {
    expect is_green(color_at(tab, grid.center(drip.cell) + vec2(1.5, -1)))
    expect is_green(color_at(tab, grid.center(drip.cell) + vec2(0, 5)))
  }

  // Pools are hidden behind the rock, so what shows in a crack is the drops themselves.
  creeping =
    erosion.drops.filter(drop => not erosion.land.is_air(drop.cell)).map(drop => drop.place())
  expect share(tab, creeping, is_green) > 0.2
}

test "open caves glow and ring in their notes' colors, and a sealed one stays dark" {
  set_time_limit(180s)
  erosion = twin(40)
  voices = voices_of(erosion)
  expect voices.size == 4

  tab = open_mountain()
  wait(39.6s)
  look(tab)
  expect share(
    tab,
    largest_sealed_cave(erosion),
    color => is_green(color) or color.r + color.b < 130,
  ) > 0.7
  for voice in voices {
    (heart, reach) = (voice.shape.heart(), voice.shape.reach)
    expect share(
      tab,
      dry(erosion, places_in(erosion, voice.id)),
      color => is_lit_by(voice, color, 50),
    ) > 0.3
    expect share(
      tab,
      dry(erosion, spiral(heart, reach * 0.7)),
      color => is_lit_by(voice, color, 140),
    ) > 0.1
  }

  for voice in voices[..2] {
    outside =
      voice.shape.mouth() + mist.outward_from(Geology(world.first_seed), voice.shape.mouth()) * 12
    expect share(tab, line(voice.shape.mouth(), outside), is_silver) > 0.4
  }

  // The summit's cave sends out ripples, which add its color to the sky's.
  mouth = voices[0].shape.mouth()
  outward = vec2(shading.sign(mouth.x - voices[0].shape.heart().x), 0.4)
  colors = line(mouth + outward * 8, mouth + outward * 17).map(place => color_at(tab, place))
  expect is_lit_by(voices[0], contrast(colors.filter(color => not is_green(color))), 30)
}

test "a browser with no GPU is told so" {
  expect open_tab("/").is_visible("This page needs a browser that has WebGPU.")
}
