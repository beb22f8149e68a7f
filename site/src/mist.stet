// Silver mist, which blows past the mountain and streams into its open caves. A mote has no state,
// since the time and how far the wind has blown say where it is.
import gpu
import graphics { RenderPass }
import shading {
  Quad, Vec2, direction, floor, fract, mix, noise, random, rgb, saturate, sign, sin, smoothstep,
  vec2,
}
import ./geology { Geology }
import ./rings { Hum, ring_count }
import ./scene { Scene }
import ./survey { route_size }

const silver = rgb(0.78, 0.84, 1)

// A mote's life goes from 0.0 to 1.0. It's at the mouth, and then at the rings, at these ages.
const entering = 0.36
const gathering = 0.52

// Each cave has this many motes, and so does the open air.
const mote_count = 1800

// Three random numbers from 0.0 to 1.0.
data Mote { birth: F32, lane: F32, quirk: F32 }

pub type Mist { motes: gpu.Buffer<Mote> }

pub fn Mist.new() -> Mist {
  motes = List.filled_by(mote_count, k => Mote {
    birth: random(k * 3),
    lane: random(k * 3 + 1),
    quirk: random(k * 3 + 2),
  })

  Mist { motes: gpu.Buffer.of(motes) }
}

// Long wisps that cross the sky in ribbons, and show how hard the wind is blowing.
pub fn Mist.draw_wind(self, edit pass: RenderPass, scene: Scene) {
  pass.draw_quads(
    @motes,
    :add,
    mote => mote.wisp(scene),
    (pixel, _) => {
      gust = noise((pixel.position_2d() - vec2(scene.drift, 0)) * vec2(0.009, 0.03))
      silver.with_alpha(softness(pixel.uv) * smoothstep(0.45, 0.85, gust) * scene.wind * 0.08)
    },
  )
}

fn Mote.wisp(self, scene: Scene) -> Quad {
  across = fract(@birth + scene.drift * mix(0.7, 1.3, @quirk) / scene.camera.size.x)
  x = scene.camera.top_left.x + scene.camera.size.x * mix(-0.1, 1.1, across)
  Quad.stroke(@in_wind(scene, x - 4 - scene.wind * 22), @in_wind(scene, x), 0.3 + @quirk * 0.9)
}

fn Mote.in_wind(self, scene: Scene, x: F32) -> Vec2 {
  ribbon = floor(@lane * 8)
  swell = noise(vec2(x * 0.008 - scene.time * 0.05, ribbon * 3.7)) * 44
  vec2(x, ribbon * 24 - 18 + swell + (fract(@lane * 8) - 0.5) * sin(x * 0.02 + ribbon) * 13)
}

pub fn Mist.draw_stream(self, edit pass: RenderPass, scene: Scene, rocks: Geology, hum: Hum) {
  outward = rocks.outward(hum.shape.mouth().x)

  // A small cave has as many motes as a large one, so they have to be fainter.
  density = mix(0.03, 0.24, smoothstep(2, 20, hum.shape.reach.y))
  pass.draw_quads(
    @motes,
    :add,
    mote => mote.streak(scene, hum, outward),
    (pixel, mote) => {
      age = mote.age(scene)
      tint = smoothstep(entering + 0.04, gathering + 0.06, age)
      presence = smoothstep(0, entering, age) * smoothstep(1, 0.8, age) * mix(0.14, density, tint)
      silver.mix(hum.color, tint * 0.85).with_alpha(softness(pixel.uv) * presence * hum.loudness)
    },
  )
}

fn Mote.age(self, scene: Scene) -> F32 { fract(@birth + scene.time * 0.04 + scene.drift * 0.0028) }

// A mote is a broad puff far from the mouth, and is drawn out into a thread as it goes in.
fn Mote.streak(self, scene: Scene, hum: Hum, outward: Vec2) -> Quad {
  age = @age(scene)
  radius = mix(2, 0.35, smoothstep(0, entering, age)) * (0.5 + @quirk) + scene.pixel * 0.4
  tail = @in_stream(scene, hum, outward, max(age - 0.025, 0))
  Quad.stroke(tail, @in_stream(scene, hum, outward, age), radius)
}

fn Mote.in_stream(self, scene: Scene, hum: Hum, outward: Vec2, age: F32) -> Vec2 {
  if age < entering {
    return hum.shape.mouth() + @in_funnel(scene, 1 - age / entering).rotate(outward)
  }

  progress = saturate((age - entering) / (gathering - entering))
  on_route = along_route(hum, progress)
    + @in_funnel(scene, 0).rotate(outward) * (1 + progress * hum.shape.reach.y * 0.5)
  on_route.mix(@in_ring(scene, hum, age), smoothstep(0.35, 1, progress))
}

// The mist is drawn to the mouth in several waving strands. Here x points out of the hillside, and
// `away` falls to 0.0 at the mouth.
fn Mote.in_funnel(self, scene: Scene, away: F32) -> Vec2 {
  strand = floor(@lane * 5) - 2
  waving = sin(away * 6 + scene.time * 1.3 + strand * 2) * 3.5
  vec2(away * 44, (strand * away * 8 + waving) * away + (@quirk - 0.5) * (2.2 + away * 3))
}

// Neighboring rings turn in opposite directions.
fn Mote.in_ring(self, scene: Scene, hum: Hum, age: F32) -> Vec2 {
  ring = floor(@lane * ring_count)
  way_in = hum.shape.route[route_size - 3] - hum.shape.heart()
  speed = mix(9, 22, @quirk) * sign(fract(ring / 2) - 0.25)
  angle = way_in.y.atan2(way_in.x + 0.01) + (age - gathering + 0.06) * speed
  radius = hum.ring_radius(scene, ring, angle) + (fract(@lane * ring_count) - 0.5) * 0.12
  hum.shape.heart() + direction(angle) * hum.shape.reach * radius
}

fn along_route(hum: Hum, progress: F32) -> Vec2 {
  legs = progress * (route_size - 1)
  leg = legs.to_int_clamped(0, route_size - 2)
  hum.shape.route[leg].mix(hum.shape.route[leg + 1], legs - F32(leg))
}

fn softness(uv: Vec2) -> F32 { smoothstep(0.5, 0, (uv - 0.5).length()) }
