// Helpers for the tests that look at the page's picture.
import shading { Vec2, vec2 }
import test_tabs { BrowserTab, TestColor, css, wait }
import ./choir { Voice }
import ./erosion { Erosion }
import ./geology { Geology }
import ./rings
import ./visiting { on_screen }
import ./world

pub fn look(tab: BrowserTab) {
  tab.set_gpu_drawing(true)
  wait(200ms)
  tab.set_gpu_drawing(false)
}

pub fn color_at(tab: BrowserTab, place: Vec2) -> TestColor {
  (x, y) = on_screen(tab, [place])[0]
  tab.color_at(css("canvas"), x, y)
}

// The place in the first mountain that's this far down through its beds.
pub fn at_depth(x: F32, depth: F32) -> Vec2 {
  var at = vec2(x, 0)
  while Geology(world.first_seed).depth(at) < depth { at.y += 0.5 }
  at
}

pub fn is_cream(color: TestColor) -> Bool { color.r > color.g > color.b > 120 }
pub fn is_rust(color: TestColor) -> Bool { color.r > color.g + 50 and color.g > color.b }
pub fn is_violet(color: TestColor) -> Bool { color.b > color.r > color.g + 12 and color.b > 80 }
pub fn is_night_blue(color: TestColor) -> Bool { 140 > color.b > color.r + 20 }
pub fn is_green(color: TestColor) -> Bool { color.g > max(color.r, color.b) + 25 and color.g > 130 }
pub fn is_dark(color: TestColor) -> Bool { max(color.r, max(color.g, color.b)) < 100 }
pub fn is_silver(color: TestColor) -> Bool { min(color.r, color.g) > 110 and color.b > color.g }
pub fn is_white(color: TestColor) -> Bool { min(color.r, min(color.g, color.b)) > 190 }

// A cave may be half flooded, and acid hides whatever is behind it.
pub fn dry(erosion: Erosion, places: [Vec2]) -> List<Vec2> {
  places.filter(place => erosion.drops.all(drop => (drop.place() - place).length() > 1.5))
}

pub fn line(from: Vec2, to: Vec2) -> List<Vec2> {
  List.filled_by(20, k => from.mix(to, F32(k) / 20))
}

// Places that are spread evenly over an ellipse.
pub fn spiral(center: Vec2, reach: Vec2) -> List<Vec2> {
  List.filled_by(200, k => center + shading.direction(F32(k) * 2.4) * reach * (F32(k) / 200).sqrt())
}

// What the brighter of these colors have that the darker lack.
pub fn contrast(colors: [TestColor]) -> TestColor {
  sorted = colors.sorted_by(color => color.r + color.g + color.b)
  (dark, bright) = (sorted[1], sorted[sorted.size - 2])
  TestColor { r: bright.r - dark.r, g: bright.g - dark.g, b: bright.b - dark.b }
}

// Whether a color is at least this bright, and is clearly of a note's hue.
pub fn is_lit_by(voice: Voice, color: TestColor, brightness: Int) -> Bool {
  chroma = vec2(F32(2 * color.r - color.g - color.b) / 2, F32(color.g - color.b) * 0.866)
  agreement = chroma.dot(shading.direction(rings.hue(voice.pitch) / 57.3))
  max(color.r, max(color.g, color.b)) > brightness and agreement > max(15, chroma.length() * 0.85)
}

// About what share of these places have a color that passes the check, judging by 20 of them.
pub fn share(tab: BrowserTab, places: [Vec2], check: fn(TestColor) -> Bool) -> F64 {
  var passed = 0
  for k in 0..20 {
    if check(color_at(tab, places[k * places.size / 20])) { passed += 1 }
  }

  F64(passed) / 20.0
}
