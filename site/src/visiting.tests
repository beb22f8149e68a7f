// Helpers for the tests that open the page, do what a person would, and read back what it says.
import json
import shading { Vec2, vec2 }
import test_tabs { BrowserTab, css, open_blank_tab, wait }
import ./geology { Geology }
import ./grid { Cell }
import ./scene { Layout }
import ./snapshot { Snapshot }
import ./world { World }

// Drawing in software is slow, so it's off until a test calls `look`.
pub fn open_mountain(browser: Str = "tab") -> BrowserTab {
  tab = open_blank_tab(browser: browser)
  start(tab, 960, 600)
  tab
}

pub fn open_phone(width: Int, height: Int) -> BrowserTab {
  tab = open_blank_tab()
  tab.add_touch_screen()
  start(tab, width, height)
  tab
}

pub fn open_saved(save: Snapshot) -> BrowserTab { open_with_stored(json.encode(save)) }

pub fn open_with_stored(text: Str) -> BrowserTab {
  tab = open_blank_tab()
  tab.store(:local, "mountain", text)
  tab.visit("/")
  wait(200ms)
  tab
}

pub fn draw_saved(save: Snapshot, width: Int, height: Int) -> BrowserTab {
  tab = open_blank_tab()
  tab.store(:local, "mountain", json.encode(save))
  start(tab, width, height)
  tab
}

fn start(tab: BrowserTab, width: Int, height: Int) {
  tab.add_gpu()
  tab.resize(width, height)
  tab.set_frame_rate(10)
  tab.visit("/")
  tab.set_gpu_drawing(false)
  wait(200ms)
}

// Lets a tab that has just been opened play until it's a minute old, and then stops the dripping.
pub fn after_a_minute(take tab: BrowserTab) -> BrowserTab {
  wait(59.8s)
  tab.type("Drip rate", "0")
  expect names(tab).sorted() == ["A3", "A3", "D4"]
  tab
}

pub fn reload(tab: BrowserTab) {
  tab.reload()
  tab.set_gpu_drawing(false)
  wait(200ms)
}

// This and `type_keys` wait for the page to answer, which it does at its next frame.
pub fn click(tab: BrowserTab, label: Str) {
  tab.click(label)
  wait(200ms)
}

// The keys have spaces between them.
pub fn type_keys(tab: BrowserTab, keys: Str) {
  for key in keys.split(' ') {
    tab.press(key)
    wait(100ms)
  }
}

// Where a mountain's places are, in the window as it is now.
pub fn on_screen(
  tab: BrowserTab,
  places: [Vec2],
  seed: u32 = world.first_seed,
) -> List<(F64, F64)> {
  [canvas, text, controls] =
    tab.bounding_boxes(css("canvas, header, footer")) else panic("the page isn't open")
  layout = Layout {
    size: vec2(F32(canvas.width), F32(canvas.height)),
    text_corner: vec2(F32(text.x + text.width), F32(text.y + text.height)),
    controls_top: F32(controls.y),
  }

  camera = scene.camera_for(layout, Geology(seed))
  places.map(place => {
    at = (place - camera.top_left) / camera.size * layout.size
    (F64(at.x), F64(at.y))
  })
}

pub fn point_at(tab: BrowserTab, place: Vec2) {
  (x, y) = on_screen(tab, [place])[0]
  tab.point_at(css("canvas"), x, y)
}

pub fn tap(tab: BrowserTab, place: Vec2) {
  point_at(tab, place)
  tab.pointer_down()
  tab.pointer_up()
}

// Whatever lies over the place takes the tap.
pub fn finger_tap(tab: BrowserTab, place: Vec2) {
  (x, y) = on_screen(tab, [place])[0]
  tab.finger_down(css("canvas"), x, y)
  tab.finger_up()
}

pub fn finger_down(tab: BrowserTab, finger: Int, place: Vec2) {
  (x, y) = on_screen(tab, [place])[0]
  tab.finger_down(css("canvas"), x, y, finger: finger)
  wait(100ms)
}

pub fn finger_move(tab: BrowserTab, finger: Int, place: Vec2) {
  (x, y) = on_screen(tab, [place])[0]
  tab.finger_move(css("canvas"), x, y, finger: finger)
  wait(100ms)
}

// A place in a cave that `carve` has dug.
pub fn inside(id: Cell) -> Vec2 { grid.center(id + 10) }

// Taps such a cave, which picks it in tuning.
pub fn pick(tab: BrowserTab, id: Cell) {
  tap(tab, inside(id))
  wait(200ms)
}

// What each name says, on one line.
pub fn names(tab: BrowserTab) -> List<Text> {
  tab.texts(css(".name")).map(text => text.words().list().join(" "))
}

pub fn sliders(tab: BrowserTab) -> List<Text> {
  ["Acid strength", "Drip rate", "Wind"].map(slider => tab.value(slider))
}

pub fn stored(tab: BrowserTab) -> World {
  text = tab.stored(:local, "mountain") else panic("nothing is saved")
  (snapshot.read(text) else panic("the save can't be read")).0
}

// The mountain that a tab is playing. It's made to save that, by a slider that carves nothing.
pub fn playing(tab: BrowserTab) -> World {
  tab.store(:local, "mountain", none)
  tab.type("Wind", if tab.value("Wind") == "54" { "53" } else { "54" })
  tab.hide()
  tab.show()
  stored(tab)
}

// The drip that has been left alone the longest comes first.
pub fn hung(tab: BrowserTab) -> List<Cell> { playing(tab).erosion.drips.all.map(drip => drip.cell) }
