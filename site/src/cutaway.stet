// Draws the mountain, sliced open: its striped face, its cracks and the caves behind.
import gpu
import graphics { Frame, RenderPass, Texture }
import shading {
  Quad, Rgb, Rgba, Vec2, abs, floor, gray, mix, modulo, noise, rgb, saturate, sin, smoothstep, srgb,
  transparent, vec2,
}
import ./cracks { Cracks, Segment }
import ./geology { Geology, bedrock_top, chalk_thickness, cycle_thickness, quartzite_thickness }
import ./grid
import ./mountain { Mountain, Rock }
import ./scene { Scene, grid_uv, read_faded, render_grid }

const cream = srgb(0xf1dfb8)
const ochre = srgb(0xdfb584)
const rust = srgb(0xb4522c)
const violet = srgb(0x633f8e)
const basalt = srgb(0x1e1733)
const cave_dark = srgb(0x171029)
const ice = srgb(0xd2ecff)
const rind = srgb(0x5a4258)

// The rock's edge is drawn where its solidity falls to this. It's nearer to air's than to rock's,
// so that two cells of rock which meet at a corner are drawn as one wall.
const edge_solidity = 0.29
const thickest_air = 0.18
const faintest_rock = 0.46

// The parts of a mountain that never change. `ground` is 1.0 under the skyline, and 0.0 above it.
pub type Cutaway { rocks: Geology, ground: gpu.Buffer<F32>, cracks: gpu.Buffer<Segment> }

pub fn Cutaway.new(rocks: Geology, land: Mountain, cracks: Cracks) -> Cutaway {
  ground: List<F32> = land.caves.is_sky.map(is_sky => if is_sky { 0 } else { 1 })
  Cutaway { rocks, ground: gpu.Buffer.of(ground), cracks: gpu.Buffer.of(cracks.segments) }
}

pub fn Cutaway.render_solidity(self, edit frame: Frame, land: Mountain) -> Texture {
  rock = gpu.Buffer.of(land.rock)
  render_grid(
    edit frame,
    pixel => gray(solidity_at(rock.items(), @ground.items(), vec2(pixel.x, pixel.y))).opaque(),
  )
}

// How much rock the cell at a place has left, slightly blurred. The sky is left out of the blur,
// since the skyline is cut afterward by its formula.
fn solidity_at(rock: [Rock], ground: [F32], at: Vec2) -> F32 {
  var total: F32 = 0.001, weights: F32 = 0.001
  for down in -1..=1 {
    for across in -1..=1 {
      cell = grid.cell_under(at + vec2(F32(across), F32(down)))
      weight = ground[cell] * (2 - abs(F32(across))) * (2 - abs(F32(down)))
      left = F32(rock[cell]) / mountain.solid
      if left > 0 { total += weight * mix(0.62, 1, left) }
      weights += weight
    }
  }

  // The blur may round a wall off, but never rubs one out or closes a way that the wind can take.
  here = grid.cell_under(at)
  if rock[here] > 0 { return max(total / weights, faintest_rock) }
  is_airway =
    ground[here] > 0 or grid.neighbors(here).any(other => ground[other] > 0 and rock[other] == 0)
  if is_airway { min(total / weights, thickest_air) } else { total / weights }
}

// How much of a pixel under the skyline is rock.
pub fn rock_cover(scene: Scene, solidity: Texture, at: Vec2) -> F32 {
  scene.coverage((solidity.sample(grid_uv(at)).r - edge_solidity) * 2.5)
}

// The back walls of the caves, which are darker the farther they are from the cut.
pub fn Cutaway.draw_caves(
  self,
  edit pass: RenderPass,
  scene: Scene,
  solidity: Texture,
  light: Texture,
  auras: Texture,
) {
  pass.fill_with_alpha(:alpha, pixel => {
    at = pixel.position_2d()
    cover = scene.coverage(at.y - @rocks.skyline(at.x))
    if cover == 0 or rock_cover(scene, solidity, at) == 1 { return transparent }

    glow = read_faded(light, at)
    scallops = noise(at * vec2(0.3, 0.16)) * 0.6 + noise(at * vec2(0.9, 0.3)) * 0.4
    wall = stone_color(@rocks, at + vec2(0, 5 - glow.a * 9)) * (0.55 + scallops * 0.7)
    lit = wall * (rgb(0.16, 0.09, 0.2) * glow.a.powi(2) + glow.rgb() * (0.04 + glow.a * 0.45))
    aura = read_faded(auras, at)
    glaze = crystals(scene, at, glow.a)
    (cave_dark * 0.7 + lit + aura.rgb() * 0.09).mix(glaze.rgb(), glaze.a * aura.a).with_alpha(cover)
  })
}

// The twinkling facets that line a held cave. They grow wherever there's enough rock nearby.
fn crystals(scene: Scene, at: Vec2, rock_nearby: F32) -> Rgba {
  facet = vec2(at.x + at.y * 0.55, at.x - at.y * 0.55).map(along => floor(along * 0.6))
  variety = shading.random((facet.x * 613 + facet.y).to_int_clamped(-1_000_000, 1_000_000))
  twinkle = saturate(sin(scene.time * 1.5 + variety * 90)).powi(12)
  (ice * (0.3 + variety * 0.7 + twinkle)).with_alpha(
    smoothstep(0.4, 0.43, rock_nearby + variety * 0.22)
  )
}

pub fn Cutaway.draw_face(
  self,
  edit pass: RenderPass,
  scene: Scene,
  solidity: Texture,
  light: Texture,
) {
  pass.fill_with_alpha(:alpha, pixel => {
    at = pixel.position_2d()
    buried = at.y - @rocks.skyline(at.x)
    cover = scene.coverage(buried) * rock_cover(scene, solidity, at)
    if cover == 0 { return transparent }

    weathered = smoothstep(-0.5, 0.2, @rocks.into_rind(at, @rocks.depth(at)) + noise(at * 0.5))
    lip = mix(0.45, 1, smoothstep(0.3, 0.95, solidity.sample(grid_uv(at)).r))
    lit = daylight(scene, at) + read_faded(light, at).rgb() * 1.2
    (stone_color(@rocks, at).mix(rind, weathered) * lit * lip).with_alpha(cover)
  })

  pass.draw_quads(
    @cracks,
    :alpha,
    crack => Quad.stroke(crack.from, crack.to, 1),
    (pixel, crack) => {
      at = pixel.position_2d()
      in_rock = scene.coverage(at.y - @rocks.skyline(at.x)) * rock_cover(scene, solidity, at)
      half_width = 0.12 + noise(at * 0.4) * 0.22
      cave_dark.with_alpha(scene.coverage(half_width - distance_to(crack, at)) * in_rock * 0.8)
    },
  )
}

fn distance_to(segment: Segment, at: Vec2) -> F32 {
  span = segment.to - segment.from
  (
    at - segment.from - span * saturate((at - segment.from).dot(span) / span.length_squared())
  ).length()
}

// The summit catches the last of the sun.
fn daylight(scene: Scene, at: Vec2) -> Rgb {
  dusk = rgb(1.05, 0.97, 0.88).mix(rgb(0.66, 0.52, 0.46), smoothstep(20, 250, at.y + at.x * 0.12))
  dusk * gray(1).mix(rgb(0.62, 0.63, 0.72), scene.night())
}

fn stone_color(rocks: Geology, at: Vec2) -> Rgb {
  depth = rocks.depth(at)
  into_cycle = modulo(depth, cycle_thickness)
  chalk = ochre.mix(cream, rocks.purity(at, depth))
  banded = rust
    .mix(chalk, smoothstep(0, 0.5, into_cycle))
    .mix(violet, smoothstep(-0.25, 0.25, into_cycle - chalk_thickness))
    .mix(rust, smoothstep(-0.25, 0.25, into_cycle - chalk_thickness - quartzite_thickness))
    .mix(basalt, smoothstep(-0.3, 0.3, at.y - bedrock_top(at.x) + 1 - noise(at * 0.12) * 3))

  // Each bed is made of thin leaves, which show most in the darker stones.
  leaves =
    noise(vec2(at.x * 0.015, depth * 0.55)) + noise(vec2(at.x * 0.04, depth * 1.9)) * 0.7 - 0.85
  grit = noise(at.rotate(vec2(2.1, 1.3))) - 0.5
  banded * (1 + leaves * mix(0.75, 0.05, banded.g) + grit * 0.13)
}
