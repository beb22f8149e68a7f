// Everything behind the mountain: an evening sky, the moon, clouds and far ranges.
import shading { Rgb, Vec2, abs, exp, floor, noise, sin, smoothstep, srgb, vec2 }
import ./scene { Scene }

const zenith = srgb(0x0d1238)
const high_dusk = srgb(0x34336e)
const low_dusk = srgb(0xa85f86)
const afterglow = srgb(0xffb27a)
const low_night = srgb(0x2b4a7c)
const moonlight = srgb(0xf4efdc)
const near_range = srgb(0x1d1a40)

const moon_at = vec2(338, 20)

pub fn color_at(scene: Scene, at: Vec2) -> Rgb {
  open_sky = air(scene, at) + moonlight * (stars(scene, at) + moon(scene, at))
  var color = open_sky.mix(air(scene, at + vec2(0, 60)) * 1.15, clouds(scene, at))
  haze = air(scene, vec2(at.x, 128))
  for k in 0..3 {
    below_ridge = at.y - ridge(at.x, F32(k))
    nearness = 0.5 + F32(k) * 0.22 - smoothstep(0, 45, below_ridge) * 0.16
    color = color.mix(haze.mix(near_range, nearness), scene.coverage(below_ridge))
  }

  color
}

// The sun has set on the left.
fn air(scene: Scene, at: Vec2) -> Rgb {
  lowness = (at.y - at.x * 0.07 + 30) / 180
  dusk = zenith
    .mix(high_dusk, smoothstep(-0.2, 0.55, lowness))
    .mix(low_dusk, smoothstep(0.35, 0.95, lowness))
    .mix(afterglow, smoothstep(0.68, 1.15, lowness))
  dusk.mix((zenith * 0.6).mix(low_night, smoothstep(0.1, 1.1, lowness)), scene.night() * 0.92)
}

// Each square of sky has one star, and most are too faint to see.
fn stars(scene: Scene, at: Vec2) -> F32 {
  square = (at / 7).map(floor)
  seed = (square.x + square.y * 997).to_int_clamped(-1_000_000, 1_000_000) * 3
  place = (square + vec2(shading.random(seed), shading.random(seed + 1)) * 0.8 + 0.1) * 7
  brightness = shading.random(seed + 2).powi(9) * (0.75 + 0.25 * sin(scene.time * 2 + place.x))
  brightness * min(1, 0.3 / scene.pixel).powi(2)
    * smoothstep(0.25 + scene.pixel * 0.7, 0, (at - place).length())
    * smoothstep(95 + scene.night() * 80, 0, at.y)
}

fn moon(scene: Scene, at: Vec2) -> F32 {
  away = (at - moon_at).length()
  lit = smoothstep(7.2, 8.2, (at - moon_at - vec2(3, -2)).length())
  scene.coverage(8 - away) * (0.012 + lit * 0.85) + exp(-away * 0.07) * 0.04
}

fn clouds(scene: Scene, at: Vec2) -> F32 {
  blown = vec2(at.x - scene.drift * 0.12, at.y)
  billows = noise(blown * vec2(0.011, 0.075)) * 0.6
    + noise(blown * vec2(0.03, 0.21)) * 0.28
    + noise(blown * vec2(0.1, 0.5)) * 0.12
  smoothstep(0.55, 0.8, billows) * smoothstep(-30, 70, at.y) * 0.55
}

fn ridge(x: F32, range: F32) -> F32 {
  peaks = abs(noise(vec2(x * 0.014, range * 7.3 + 2)) - 0.5) * 70
  122 + range * 21 + peaks + noise(vec2(x * 0.07, range)) * 8 + noise(vec2(x * 0.3, range)) * 1.6
}
