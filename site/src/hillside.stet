// The uncut half of the mountain, which shows behind the slice, with pines that bend in the wind.
import gpu
import graphics { RenderPass }
import shading {
  Quad, Rgb, Vec2, abs, fract, mix, noise, random, sin, smoothstep, srgb, transparent, vec2,
}
import ./geology { Geology }
import ./scene { Scene }

const shadow = srgb(0x1b1838)
const alpenglow = srgb(0x84527c)
const needles = srgb(0x10172c)

data Pine { foot: Vec2, height: F32 }

pub type Hillside { rocks: Geology, pines: gpu.Buffer<Pine> }

// Pines grow in clumps, and thin out toward the peaks.
pub fn Hillside.new(rocks: Geology) -> Hillside {
  var pines = List<Pine>()
  for k in 0..900 {
    x = mix(-200, 620, random(k * 3))
    foot = vec2(x, crest(rocks, x) + 1.5)
    vigor = smoothstep(50, 190, foot.y) * smoothstep(0.2, 0.7, noise(vec2(x * 0.08, rocks.grain)))
    if random(k * 3 + 1) < vigor {
      pines.push(Pine { foot, height: 5 + (2 + vigor * 7) * random(k * 3 + 2) })
    }
  }

  Hillside { rocks, pines: gpu.Buffer.of(pines) }
}

// The far half is a little broader and craggier than the slice.
pub fn crest(rocks: Geology, x: F32) -> F32 {
  broadened = min(rocks.skyline(x), min(rocks.skyline(x - 6), rocks.skyline(x + 6)) + 1)
  broadened - noise(vec2(x * 0.13, 3)) * 5 - noise(vec2(x * 0.5, 8)) * 1.5
}

pub fn Hillside.draw(self, edit pass: RenderPass, scene: Scene) {
  pass.fill_with_alpha(:alpha, pixel => {
    at = pixel.position_2d()
    if abs(at.y - @rocks.skyline(at.x) + 13) > 15 { return transparent }

    below_crest = at.y - crest(@rocks, at.x)
    slope_color(scene, at, below_crest).with_alpha(scene.coverage(below_crest))
  })

  pass.draw_quads(
    @pines,
    :alpha,
    pine => Quad.square(pine.foot - vec2(0, pine.height / 2), pine.height / 2),
    (pixel, pine) => {
      needles.with_alpha(scene.coverage(pine.inside(scene, pixel.uv) * pine.height))
    },
  )
}

fn slope_color(scene: Scene, at: Vec2, below_crest: F32) -> Rgb {
  gullies =
    smoothstep(0.35, 0.65, noise(at * vec2(0.3, 0.1)) * 0.7 + noise(at * vec2(0.9, 0.4)) * 0.3)
  light = mix(0.3, 1, gullies) * smoothstep(16, -2, below_crest) * smoothstep(230, 0, at.y)
  shadow.mix(alpenglow, light * (1 - scene.night() * 0.6))
}

// How far inside the tiers of branches a point of the pine's quad is, in pine heights.
fn Pine.inside(self, scene: Scene, uv: Vec2) -> F32 {
  bend = scene.wind * (0.14 + 0.08 * sin(scene.time * 2.2 - @foot.x * 0.15))
  uv.y * (0.16 + 0.1 * fract(uv.y * 5)) - abs(uv.x - 0.5 - bend * (1 - uv.y).powi(2))
}
