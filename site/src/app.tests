import shading { Vec2, vec2 }
import test_tabs { BrowserTab, TestColor, css, open_blank_tab, open_tab, wait }
import ./geology { Geology }
import ./scene

with test_tabs

const window_size = vec2(960, 600)

// Drawing in software is slow, so it's off until a test calls `look`.
fn open_mountain() -> BrowserTab {
  tab = open_blank_tab()
  tab.add_gpu()
  tab.resize(960, 600)
  tab.set_frame_rate(10)
  tab.visit("/")
  tab.set_gpu_drawing(false)
  wait(200ms)
  tab
}

fn look(tab: BrowserTab) {
  tab.set_gpu_drawing(true)
  wait(200ms)
  tab.set_gpu_drawing(false)
}

fn on_screen(place: Vec2) -> (F64, F64) {
  camera = scene.camera_for(window_size.x / window_size.y)
  at = (place - camera.top_left) / camera.size * window_size
  (F64(at.x), F64(at.y))
}

fn color_at(tab: BrowserTab, place: Vec2) -> TestColor {
  (x, y) = on_screen(place)
  tab.color_at(css("canvas"), x, y)
}

// The place in the first mountain that's this far down through its beds.
fn at_depth(x: F32, depth: F32) -> Vec2 {
  var at = vec2(x, 0)
  while Geology(1).depth(at) < depth { at.y += 0.5 }
  at
}

fn is_cream(color: TestColor) -> Bool { color.r > color.g > color.b > 120 }
fn is_rust(color: TestColor) -> Bool { color.r > color.g + 50 and color.g > color.b }
fn is_violet(color: TestColor) -> Bool { color.b > color.r > color.g + 12 and color.b > 80 }
fn is_night_blue(color: TestColor) -> Bool { 140 > color.b > color.r + 20 }
fn is_white(color: TestColor) -> Bool { min(color.r, min(color.g, color.b)) > 190 }

test "the first screen has a striped mountain under an evening sky" {
  set_time_limit(120s)
  tab = open_mountain()
  look(tab)
  expect is_cream(color_at(tab, at_depth(215, 94)))
  expect is_violet(color_at(tab, at_depth(215, 110)))
  expect is_rust(color_at(tab, at_depth(215, 118)))
  expect is_night_blue(color_at(tab, vec2(250, 5)))
  expect is_white(color_at(tab, vec2(332, 22)))  // This is the moon.
}

test "a browser with no GPU is told so" {
  expect open_tab("/").is_visible("This page needs a browser that has WebGPU.")
}
