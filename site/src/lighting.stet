// The light inside the mountain, which comes from whatever glows there.
import gpu
import graphics { Frame, Texture }
import shading { direction, transparent, vec2 }
import ./caves { Caves }
import ./droplets { acid_green, pool_opacity }
import ./grid
import ./rings { Hum }
import ./scene { Scene, grid_uv, render_grid }

const samples = 28

// Turning by this much each time spreads samples evenly around a point.
const golden_angle = 2.4

// Its color is the light that reaches each place. Its alpha is how much rock is nearby, by which a
// cave is shaded to look round.
pub fn render(edit frame: Frame, solidity: Texture, wetness: Texture, auras: Texture) -> Texture {
  sources = render_grid(edit frame, pixel => {
    pool = wetness.sample(pixel.uv)
    glow = acid_green * (min(pool.r, 0.6) * pool_opacity(pool)) + auras.sample(pixel.uv).rgb()
    glow.with_alpha(solidity.sample(pixel.uv).r)
  })

  softened = blur(edit frame, sources, 3)
  blur(edit frame, softened, 11)
}

// Each sounding cave, filled with its note's color. The alpha is 1.0 in a held cave.
pub fn render_auras(
  edit frame: Frame,
  scene: Scene,
  caves: Caves,
  hums: gpu.Buffer<Hum>,
) -> Texture {
  owners = gpu.Buffer.of(caves.owners)
  render_grid(edit frame, pixel => {
    at = vec2(pixel.x, pixel.y)
    owner = owners.items()[grid.cell_under(at)]
    for hum in hums.items() {
      if hum.cave == owner {
        return hum.aura(scene, at).with_alpha(if hum.is_held { 1 } else { 0 })
      }
    }

    transparent
  })
}

// The samples crowd toward the center, so a glow has a bright core.
fn blur(edit frame: Frame, picture: Texture, radius: F32) -> Texture {
  render_grid(edit frame, pixel => {
    var total = transparent
    for k in 0..samples {
      offset = direction(F32(k) * golden_angle) * (radius * F32(k) / samples)
      total += picture.sample(pixel.uv + grid_uv(offset))
    }

    total / samples
  })
}
