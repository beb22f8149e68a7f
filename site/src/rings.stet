// Shows each note: as trembling rings in its cave, and as ripples that spread from the cave's
// mouth.
import gpu
import graphics { RenderPass }
import math { tau }
import shading {
  Quad, Rgb, Vec2, abs, cos, exp, fract, mix, modulo, noise, rgb, round, saturate, sin, smoothstep,
  white,
}
import ./choir { Voice }
import ./scale
import ./scene { Scene }
import ./survey { Shape }

pub const ring_count = 4

// A voice, as the GPU needs it. `height` goes from 0.0 for the lowest note to 1.0 for the highest.
pub data Hum {
  cave: i32,
  shape: Shape,
  color: Rgb,
  height: F32,
  loudness: F32,
  accent: F32,
  is_held: Bool,
}

pub fn Hum.of(voice: Voice, is_held: Bool) -> Hum {
  note = F32(voice.pitch) / scale.semitone
  Hum {
    cave: i32(voice.id),
    shape: voice.shape,
    color: from_hue(hue(voice.pitch)),
    height: saturate((note - scale.lowest_note) / (scale.highest_note - scale.lowest_note)),
    loudness: voice.loudness,
    accent: voice.accent,
    is_held,
  }
}

// An octave goes once round the color wheel, in degrees, and hurries past the acid's green. C is
// magenta, D red, F gold, G aqua and A blue.
const hues: [F32; 13] = [292, 320, 350, 366, 383, 400, 470, 538, 560, 582, 605, 628, 652]

pub fn hue(pitch: Int) -> F32 {
  note = (pitch / scale.semitone).floor_mod(12)
  modulo(mix(hues[note], hues[note + 1], F32(pitch % scale.semitone) / scale.semitone), 360)
}

fn from_hue(degrees: F32) -> Rgb {
  rgb(0, 4, 2)
    .map(turn => mix(0.3, 1, saturate(abs(modulo(degrees / 60 + turn, 6) - 3) - 1)).powi(2))
}

// The radius of a ring in one direction, as a share of the cave's reach. It's a standing wave,
// which has more lobes and shakes faster for a higher note.
pub fn Hum.ring_radius(self, scene: Scene, ring: F32, angle: F32) -> F32 {
  lobes = round(mix(2, 7, @height)) + ring
  shake = sin(scene.time * round(mix(5, 17, @height)) + ring * 2)
  (ring + 1) / (ring_count + 0.3)
    * (1 + sin(angle * lobes + scene.time * 0.6) * shake * 0.075 * @loudness)
}

fn Hum.wavelength(self) -> F32 { mix(17, 3.5, @height) }

// The light at a place in the cave, where waves run out from the heart to the far walls.
pub fn Hum.aura(self, scene: Scene, at: Vec2) -> Rgb {
  away = ((at - @shape.heart()) / @shape.reach).length()
  crest = (0.5 + 0.5 * cos(away * @shape.reach.y / @wavelength() * tau - scene.time * 3)).powi(7)
  @color * (@loudness * (0.35 + crest * smoothstep(0.9, 1.2, away) * 2 + @accent.powi(3) * 2.5))
}

pub fn draw(edit pass: RenderPass, scene: Scene, hums: gpu.Buffer<Hum>) {
  pass.draw_quads(
    hums,
    :add,
    hum => Quad.rectangle(hum.shape.heart(), hum.shape.reach * 3, 0),
    (pixel, hum) => {
      offset = (pixel.position_2d() - hum.shape.heart()) / hum.shape.reach
      angle = offset.y.atan2(offset.x)
      var gap: F32 = 99
      for ring in 0..ring_count {
        gap = min(
          gap,
          abs(offset.length() - hum.ring_radius(scene, F32(ring), angle)) * hum.shape.reach.y,
        )
      }

      line = scene.coverage(0.2 - gap) * 0.35 + exp(-gap * 2) * 0.4
      hum.color.with_alpha(line * hum.loudness * smoothstep(1.5, 1.2, offset.length()))
    },
  )
}

pub fn draw_ripples(edit pass: RenderPass, scene: Scene, hums: gpu.Buffer<Hum>) {
  pass.draw_quads(
    hums,
    :add,
    hum => Quad.square(hum.shape.mouth(), hum.wavelength() * 7),
    (pixel, hum) => {
      at = pixel.position_2d()
      waves = (at - hum.shape.mouth()).length() / hum.wavelength()
      phase = fract(waves - scene.time * 0.7 + noise(at * 0.06 + scene.time * 0.3) * 0.15)
      crest = phase.powi(7) * smoothstep(1, 0.94, phase)
      hum.color.with_alpha(crest * smoothstep(7, 0, waves).powi(2) * hum.loudness)
    },
  )
}

// One great ring sweeps over the mountain when a cave opens, or when two become one.
pub fn draw_bursts(edit pass: RenderPass, hums: gpu.Buffer<Hum>) {
  pass.draw_quads(
    hums,
    :add,
    hum => Quad.square(hum.shape.heart(), hum.burst_radius()),
    (pixel, hum) => {
      away = (pixel.uv - 0.5).length() * 2
      hum.color.mix(white, 0.15).with_alpha(
        min(away, 1).powi(14) * smoothstep(1, 0.98, away) * hum.accent.powi(2) * hum.loudness * 2
      )
    },
  )
}

fn Hum.burst_radius(self) -> F32 {
  if @accent == 0 { 0 } else { (1 - @accent.powi(2)) * @wavelength() * 12 }
}
