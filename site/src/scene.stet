// What every shader needs to know about the moment that it's drawing.
import graphics { Fragment, Frame, Texture }
import math { tau }
import shading { Camera2d, Rgba, Vec2, cos, smoothstep, vec2 }
import ./geology { Geology }
import ./grid

// Dusk deepens into night and comes back in this many seconds.
const evening_seconds = 420

const grid_size = vec2(grid.width, grid.height)

// `pixel` is a pixel's size, in cells. `wind` goes from 0.0 to 1.0, and `drift` is how many cells
// it has carried things so far.
pub data Scene { camera: Camera2d, pixel: F32, time: F32, wind: F32, drift: F32 }

// The window, in pixels. The text fills its top left corner as far as `text_corner`, and the
// controls cover it from `controls_top` down. `font_size` is the browser's setting.
pub data Layout {
  size: Vec2,
  text_corner: Vec2,
  controls_top: F32,
  font_size: F32 = usual_font_size,
}

pub const usual_font_size = 16

// A tap reaches a drip or a cave that's this many pixels away.
pub const finger_pixels = 20

// The stripes' ragged edge is drawn a little below the last rock that can dissolve.
const foot_row = geology.bedrock_row + 3

// The far hillside and the starting drips reach this far to the left of the skyline and above it.
const headroom = vec2(7, 20)

// A drip in the grid's first row is drawn up to here.
const top_row = -6

// Lifts the mountain until its foot is above the controls, and then shrinks it until it's clear of
// the text and of the window's top. In a window that's too small for that, it stops at half size.
pub fn camera_for(layout: Layout, rocks: Geology) -> Camera2d {
  roomy = roomy_camera(layout.size.x / layout.size.y)
  full_zoom = layout.size.y / roomy.size.y
  foot = vec2(grid.width / 2, foot_row)
  anchor =
    vec2(layout.size.x / 2, min((foot.y - roomy.top_left.y) * full_zoom, layout.controls_top))
  var zoom = min(full_zoom, anchor.y / (foot_row - top_row))
  for column in 0..=grid.width by 4 {
    // Each part of the outline has to be either to the right of the text, or below it.
    outline = vec2(F32(column), rocks.skyline(F32(column))) - headroom
    limits = (anchor - layout.text_corner) / (foot - outline).max(vec2(1, 1))
    zoom = min(zoom, max(limits.x, limits.y))
  }

  zoom = max(zoom, full_zoom / 2)
  Camera2d { top_left: foot - anchor / zoom, size: layout.size / zoom }
}

// Shows the whole mountain, with some bedrock under it. A tall window shows more of that, and does
// without the plain at each side.
fn roomy_camera(aspect: F32) -> Camera2d {
  tallness = smoothstep(1.3, 0.6, aspect)
  height = max(250, (grid.width - 16 - tallness * 60) / aspect)
  bottom = grid_size.y + max(16, (height - 250) * 0.42)
  Camera2d {
    top_left: vec2((grid_size.x - height * aspect) / 2, bottom - height),
    size: vec2(height * aspect, height),
  }
}

// The camera for a texture that covers the grid.
pub const grid_camera = Camera2d { top_left: Vec2.zero(), size: grid_size }

// Makes such a texture, with a pixel for each cell.
pub fn render_grid(edit frame: Frame, color: pure fn(Fragment) -> Rgba) -> Texture {
  frame.render_to_texture(
    grid.width,
    grid.height,
    shading.transparent,
    (edit pass) => pass.fill_with_alpha(:replace, color),
  )
}

// Where a place is in such a texture.
pub fn grid_uv(at: Vec2) -> Vec2 { at / grid_size }

// Reads such a texture, and fades it out at the sides so that it isn't smeared across the plain.
pub fn read_faded(texture: Texture, at: Vec2) -> Rgba {
  uv = grid_uv(at)
  texture.sample(uv) * smoothstep(0, 0.02, min(uv.y, min(uv.x, 1 - uv.x)))
}

pub fn Scene.night(self) -> F32 { 0.5 - 0.5 * cos(@time * tau / evening_seconds) }

// How much of a pixel a shape covers, given how far inside the shape the pixel is.
pub fn Scene.coverage(self, inside: F32) -> F32 { smoothstep(-0.7, 0.7, inside / @pixel) }
