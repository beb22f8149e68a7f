// The light inside the mountain, which comes from whatever glows there.
import graphics { Frame, Texture }
import shading { Rgba, Vec2, direction, sqrt, transparent }
import ./droplets { acid_green }
import ./grid
import ./scene { grid_camera, grid_uv }

const samples = 28

// Turning by this much each time spreads samples evenly around a point.
const golden_angle = 2.4

// Its color is the light that reaches each place. Its alpha is how much rock is nearby, by which a
// cave is shaded to look round.
pub fn render(edit frame: Frame, solidity: Texture, wetness: Texture) -> Texture {
  sources = frame.render_to_texture(
    grid.width,
    grid.height,
    transparent,
    (edit pass) => pass.fill_with_alpha(:replace, pixel => {
      (acid_green * min(wetness.sample(pixel.uv).r, 0.6)).with_alpha(solidity.sample(pixel.uv).r)
    }),
  )
  softened = blur(edit frame, sources, 3)
  blur(edit frame, softened, 11)
}

// The samples crowd toward the center, so a glow has a bright core.
fn blur(edit frame: Frame, picture: Texture, radius: F32) -> Texture {
  frame.render_to_texture(
    grid.width,
    grid.height,
    transparent,
    (edit pass) => pass.fill_with_alpha(:replace, pixel => {
      var total = transparent
      for k in 0..samples {
        total += picture.sample(
          pixel.uv + grid_uv(direction(F32(k) * golden_angle) * (radius * F32(k) / samples))
        )
      }

      total / samples
    }),
  )
}
