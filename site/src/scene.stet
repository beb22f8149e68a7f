// What every shader needs to know about the moment that it's drawing.
import graphics { Fragment, Frame, Texture }
import math { tau }
import shading { Camera2d, Rgba, Vec2, cos, smoothstep, vec2 }
import ./grid

// Dusk deepens into night and comes back in this many seconds.
const evening_seconds = 420

const grid_size = vec2(grid.width, grid.height)

// `pixel` is a pixel's size, in cells. `wind` goes from 0.0 to 1.0, and `drift` is how many cells
// it has carried things so far.
pub data Scene { camera: Camera2d, pixel: F32, time: F32, wind: F32, drift: F32 }

// Shows the whole mountain, with room under it for the controls. They take more rows in a tall
// window, which also does without the plain at each side.
pub fn camera_for(aspect: F32) -> Camera2d {
  tallness = smoothstep(1.3, 0.6, aspect)
  height = max(250, (grid.width - 16 - tallness * 60) / aspect)
  bottom = grid_size.y + max(16, (height - 250) * 0.42)
  Camera2d {
    top_left: vec2((grid_size.x - height * aspect) / 2, bottom - height),
    size: vec2(height * aspect, height),
  }
}

// The camera for a texture that covers the grid.
pub const grid_camera = Camera2d { top_left: Vec2.zero(), size: grid_size }

// Makes such a texture, with a pixel for each cell.
pub fn render_grid(edit frame: Frame, color: pure fn(Fragment) -> Rgba) -> Texture {
  frame.render_to_texture(
    grid.width,
    grid.height,
    shading.transparent,
    (edit pass) => pass.fill_with_alpha(:replace, color),
  )
}

// Where a place is in such a texture.
pub fn grid_uv(at: Vec2) -> Vec2 { at / grid_size }

// Reads such a texture, and fades it out at the sides so that it isn't smeared across the plain.
pub fn read_faded(texture: Texture, at: Vec2) -> Rgba {
  uv = grid_uv(at)
  texture.sample(uv) * smoothstep(0, 0.02, min(uv.y, min(uv.x, 1 - uv.x)))
}

pub fn Scene.night(self) -> F32 { 0.5 - 0.5 * cos(@time * tau / evening_seconds) }

// How much of a pixel a shape covers, given how far inside the shape the pixel is.
pub fn Scene.coverage(self, inside: F32) -> F32 { smoothstep(-0.7, 0.7, inside / @pixel) }
