// Draws the acid: its pools, each of its drops, and the drips that it falls from.
import gpu
import graphics { Frame, RenderPass, Texture }
import shading {
  Quad, Rgba, Vec2, abs, direction, mix, noise, rgb, sin, smoothstep, sqrt, transparent, vec2,
  white,
}
import ./acid { Drop }
import ./drips { Drips }
import ./grid
import ./scene { Scene, grid_camera, read_faded }

pub const acid_green = rgb(0.3, 1, 0.02)
const spent_green = rgb(0.04, 0.42, 0.14)
const fizz_yellow = rgb(0.95, 1, 0.45)

// A drop, as the GPU needs it.
pub data Droplet { at: Vec2, velocity: Vec2, freshness: F32, is_biting: Bool, seed: u32 }

pub fn of(drops: [Drop]) -> gpu.Buffer<Droplet> {
  gpu.Buffer.of(drops.map(drop => Droplet {
    at: drop.place(),
    seed: drop.seed,
    velocity: drop.motion.velocity,
    freshness: drop.freshness(),
    is_biting: drop.aim is not :nothing,
  }))
}

// Its red is how much acid there is around each place, and its green is how much of that is still
// fresh. Where drops crowd, they run together into a pool.
pub fn render_wetness(edit frame: Frame, droplets: gpu.Buffer<Droplet>) -> Texture {
  frame.render_to_texture(grid.width * 2, grid.height * 2, transparent, (edit pass) => {
    pass.camera = grid_camera
    pass.draw_quads(
      droplets,
      :add,
      droplet => Quad.square(droplet.at, 2),
      (pixel, droplet) => {
        nearness = smoothstep(2, 0, (pixel.position_2d() - droplet.at).length())
        rgb(1, droplet.freshness, 0).with_alpha(nearness * mix(0.09, 0.2, sqrt(droplet.freshness)))
      },
    )
  })
}

// A pool fades as a drop does, by how fresh its drops are on average.
pub fn pool_opacity(wetness: Rgba) -> F32 { opacity(wetness.g / max(wetness.r, 0.001)) }

fn opacity(freshness: F32) -> F32 { smoothstep(0, 0.3, freshness) }

// Pools are drawn before the rock's face, which trims them.
pub fn draw_pools(edit pass: RenderPass, scene: Scene, wetness: Texture) {
  pass.fill_with_alpha(:alpha, pixel => {
    at = pixel.position_2d()
    pool = read_faded(wetness, at)
    wet = pool.r
    if wet < 0.24 { return transparent }

    bubbles = smoothstep(0.7, 0.9, noise(at * 1.3 + vec2(0, scene.time * 4)))
    (acid_green * mix(1, 0.5, smoothstep(0.3, 0.8, wet)) + fizz_yellow * bubbles * 0.3).with_alpha(
      smoothstep(0.24, 0.38, wet) * 0.85 * pool_opacity(pool)
    )
  })
}

// Drops that are deep in a pool melt into it.
pub fn draw(
  edit pass: RenderPass,
  scene: Scene,
  droplets: gpu.Buffer<Droplet>,
  wetness: Texture,
  solidity: Texture,
) {
  pass.draw_quads(
    droplets,
    :alpha,
    droplet => droplet.quad(scene),
    (pixel, droplet) => {
      pooled = read_faded(wetness, droplet.at).r * (1 - read_faded(solidity, droplet.at).r)
      color = droplet.color_at(pixel.uv)
      color.rgb().with_alpha(color.a * mix(1, 0.14, smoothstep(0.25, 0.5, pooled)))
    },
  )
}

// A drop shrinks as it's spent, and stretches as it flies. It also circles its place, which hides
// the grid's rows in a pool.
fn Droplet.quad(self, scene: Scene) -> Quad {
  variety = shading.random(@seed)
  at = @at + direction(F32(@seed % 97) + scene.time * (variety * 6 - 3)) * 0.36
  radius = mix(0.14, 0.24 + variety * 0.16, @freshness) + scene.pixel * 0.5
  Quad.stroke(at - @velocity * 1.2 - vec2(0, 0.01), at, radius)
}

fn Droplet.color_at(self, uv: Vec2) -> Rgba {
  away = (uv - 0.5).length() * 2
  core = smoothstep(0.6, 0, away) * (if @is_biting { 1 } else { @freshness * 0.5 })
  spent_green
    .mix(acid_green, smoothstep(0, 0.7, @freshness))
    .mix(fizz_yellow, core)
    .with_alpha(smoothstep(1, 0.6, away) * opacity(@freshness))
}

const drip_radius = 2.6

pub fn draw_drips(edit pass: RenderPass, scene: Scene, drips: Drips) {
  if drips.is_led_by_keys and drips.all.last() is some(latest) {
    draw_marker(edit pass, scene, grid.center(latest.cell))
  }

  bulbs = gpu.Buffer.of(drips.all.map(drip => grid.center(drip.cell)))
  pass.draw_quads(
    bulbs,
    :premultiplied,
    bulb => Quad.square(bulb, drip_radius * 5),
    (pixel, bulb) => {
      throb = 1 + sin(scene.time * 3 + bulb.x) * 0.04
      drip_color(scene, (pixel.position_2d() - bulb) / (drip_radius * throb))
    },
  )
}

// A white ring shows which drip the keys will move.
fn draw_marker(edit pass: RenderPass, scene: Scene, at: Vec2) {
  pass.draw_quads(
    gpu.Buffer.of([at]),
    :alpha,
    center => Quad.square(center, drip_radius * 4),
    (pixel, center) => {
      gap = abs((pixel.position_2d() - center).length() - drip_radius * 2.5)
      white.with_alpha(scene.coverage(0.6 - gap))
    },
  )
}

// A drip is a glowing teardrop. `at` is from the center of its bulb, in radii.
fn drip_color(scene: Scene, at: Vec2) -> Rgba {
  is_in_tip = -at.y > abs(at.x) * 0.577
  outside = (if is_in_tip { abs(at.x) * 0.866 - at.y * 0.5 } else { at.length() }) - 1
  glint = smoothstep(0.36, 0.12, (at - vec2(-0.38, -0.2)).length())
  body = spent_green
    .mix(acid_green, smoothstep(-2, 0.3, at.y))
    .mix(fizz_yellow, smoothstep(-0.25, 0, outside) * 0.6)
    .mix(white, glint)
  halo = acid_green * (smoothstep(5, 0, at.length()).powi(4) * 0.2)
  halo.with_alpha(0).mix(body.opaque(), scene.coverage(-outside * drip_radius))
}
