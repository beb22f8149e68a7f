// Helpers for the tests that open the page and look at its picture.
import json
import shading { Vec2, vec2 }
import test_tabs { BrowserTab, TestColor, css, open_blank_tab, wait }
import ./choir { Choir, Voice }
import ./erosion { Erosion }
import ./geology { Geology }
import ./grid { Cell }
import ./rings
import ./scene { Layout }
import ./snapshot { Snapshot }
import ./world { Settings, World }

// Drawing in software is slow, so it's off until a test calls `look`.
pub fn open_mountain(browser: Str = "tab") -> BrowserTab {
  tab = open_blank_tab(browser: browser)
  start(tab, 960, 600)
  tab
}

pub fn open_phone(width: Int, height: Int) -> BrowserTab {
  tab = open_blank_tab()
  tab.add_touch_screen()
  start(tab, width, height)
  tab
}

fn start(tab: BrowserTab, width: Int, height: Int) {
  tab.add_gpu()
  tab.resize(width, height)
  tab.set_frame_rate(10)
  tab.visit("/")
  tab.set_gpu_drawing(false)
  wait(200ms)
}

// Lets a tab that has just been opened play until it's a minute old, and then stops the dripping.
pub fn after_a_minute(take tab: BrowserTab) -> BrowserTab {
  wait(59.8s)
  tab.type("Drip rate", "0")
  expect names(tab).sorted() == ["A3", "A3", "D4"]
  tab
}

// The drip that has been left alone the longest comes first.
pub fn hung(tab: BrowserTab) -> List<Cell> { playing(tab).erosion.drips.all.map(drip => drip.cell) }

pub fn sliders(tab: BrowserTab) -> List<Text> {
  ["Acid strength", "Drip rate", "Wind"].map(slider => tab.value(slider))
}

pub fn finger_down(tab: BrowserTab, finger: Int, place: Vec2) {
  (x, y) = on_screen(tab, [place])[0]
  tab.finger_down(css("canvas"), x, y, finger: finger)
  wait(100ms)
}

pub fn reload(tab: BrowserTab) {
  tab.reload()
  tab.set_gpu_drawing(false)
  wait(200ms)
}

pub fn stored(tab: BrowserTab) -> World {
  text = tab.stored(:local, "mountain") else panic("nothing is saved")
  (snapshot.read(text) else panic("the save can't be read")).0
}

// The mountain that a tab is playing. It's made to save that, by a slider that carves nothing.
pub fn playing(tab: BrowserTab) -> World {
  tab.store(:local, "mountain", none)
  tab.type("Wind", if tab.value("Wind") == "54" { "53" } else { "54" })
  tab.hide()
  tab.show()
  stored(tab)
}

pub fn open_saved(save: Snapshot) -> BrowserTab { open_with_stored(json.encode(save)) }

pub fn open_with_stored(text: Str) -> BrowserTab {
  tab = open_blank_tab()
  tab.store(:local, "mountain", text)
  tab.visit("/")
  wait(200ms)
  tab
}

pub fn draw_saved(save: Snapshot, width: Int, height: Int) -> BrowserTab {
  tab = open_blank_tab()
  tab.store(:local, "mountain", json.encode(save))
  start(tab, width, height)
  tab
}

pub fn look(tab: BrowserTab) {
  tab.set_gpu_drawing(true)
  wait(200ms)
  tab.set_gpu_drawing(false)
}

// Where a mountain's places are, in the window as it is now.
pub fn on_screen(
  tab: BrowserTab,
  places: [Vec2],
  seed: u32 = world.first_seed,
) -> List<(F64, F64)> {
  [canvas, text, controls] =
    tab.bounding_boxes(css("canvas, header, footer")) else panic("the page isn't open")
  layout = Layout {
    size: vec2(F32(canvas.width), F32(canvas.height)),
    text_corner: vec2(F32(text.x + text.width), F32(text.y + text.height)),
    controls_top: F32(controls.y),
  }

  camera = scene.camera_for(layout, Geology(seed))
  places.map(place => {
    at = (place - camera.top_left) / camera.size * layout.size
    (F64(at.x), F64(at.y))
  })
}

pub fn point_at(tab: BrowserTab, place: Vec2) {
  (x, y) = on_screen(tab, [place])[0]
  tab.point_at(css("canvas"), x, y)
}

pub fn tap(tab: BrowserTab, place: Vec2) {
  point_at(tab, place)
  tab.pointer_down()
  tab.pointer_up()
}

// Whatever lies over the place takes the tap.
pub fn finger_tap(tab: BrowserTab, place: Vec2) {
  (x, y) = on_screen(tab, [place])[0]
  tab.finger_down(css("canvas"), x, y)
  tab.finger_up()
}

pub fn color_at(tab: BrowserTab, place: Vec2) -> TestColor {
  (x, y) = on_screen(tab, [place])[0]
  tab.color_at(css("canvas"), x, y)
}

// The place in the first mountain that's this far down through its beds.
pub fn at_depth(x: F32, depth: F32) -> Vec2 {
  var at = vec2(x, 0)
  while Geology(world.first_seed).depth(at) < depth { at.y += 0.5 }
  at
}

pub fn is_cream(color: TestColor) -> Bool { color.r > color.g > color.b > 120 }
pub fn is_rust(color: TestColor) -> Bool { color.r > color.g + 50 and color.g > color.b }
pub fn is_violet(color: TestColor) -> Bool { color.b > color.r > color.g + 12 and color.b > 80 }
pub fn is_night_blue(color: TestColor) -> Bool { 140 > color.b > color.r + 20 }
pub fn is_green(color: TestColor) -> Bool { color.g > max(color.r, color.b) + 25 and color.g > 130 }
pub fn is_dark(color: TestColor) -> Bool { max(color.r, max(color.g, color.b)) < 100 }
pub fn is_silver(color: TestColor) -> Bool { min(color.r, color.g) > 110 and color.b > color.g }
pub fn is_white(color: TestColor) -> Bool { min(color.r, min(color.g, color.b)) > 190 }

// A cave may be half flooded, and acid hides whatever is behind it.
pub fn dry(erosion: Erosion, places: [Vec2]) -> List<Vec2> {
  places.filter(place => erosion.drops.all(drop => (drop.place() - place).length() > 1.5))
}

pub fn line(from: Vec2, to: Vec2) -> List<Vec2> {
  List.filled_by(20, k => from.mix(to, F32(k) / 20))
}

// Places that are spread evenly over an ellipse.
pub fn spiral(center: Vec2, reach: Vec2) -> List<Vec2> {
  List.filled_by(200, k => center + shading.direction(F32(k) * 2.4) * reach * (F32(k) / 200).sqrt())
}

// What the brighter of these colors have that the darker lack.
pub fn contrast(colors: [TestColor]) -> TestColor {
  sorted = colors.sorted_by(color => color.r + color.g + color.b)
  (dark, bright) = (sorted[1], sorted[sorted.size - 2])
  TestColor { r: bright.r - dark.r, g: bright.g - dark.g, b: bright.b - dark.b }
}

// Whether a color is at least this bright, and is clearly of a note's hue.
pub fn is_lit_by(voice: Voice, color: TestColor, brightness: Int) -> Bool {
  chroma = vec2(F32(2 * color.r - color.g - color.b) / 2, F32(color.g - color.b) * 0.866)
  agreement = chroma.dot(shading.direction(rings.hue(voice.pitch) / 57.3))
  max(color.r, max(color.g, color.b)) > brightness and agreement > max(15, chroma.length() * 0.85)
}

// About what share of these places have a color that passes the check, judging by 20 of them.
pub fn share(tab: BrowserTab, places: [Vec2], check: fn(TestColor) -> Bool) -> F64 {
  var passed = 0
  for k in 0..20 {
    if check(color_at(tab, places[k * places.size / 20])) { passed += 1 }
  }

  F64(passed) / 20.0
}

// What each name says, on one line.
pub fn names(tab: BrowserTab) -> List<Text> {
  tab.texts(css(".note")).map(text => text.words().list().join(" "))
}
