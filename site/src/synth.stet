// Makes the sound, a sample at a time. Each cave is a blown bottle: a soft tone, and breath that
// rings at the same pitch.
import math { tau }
import ./choir { Voice }
import ./dice { Dice }
import ./echo { Echo }
import ./grid
import ./scale

pub const sample_rate = 44_100.0

// The share of the way to its note that a bottle moves at each sample. This is a glide of about a
// tenth of a second, which keeps changes from clicking.
const easing = 0.00025

// A bottle that has faded to this is forgotten.
const inaudible = 0.0001

// `pan` goes from 0.0 on the left to 1.0 on the right.
pub data Tone { id: Int, hertz: F64, gain: F64, pan: F64 }

// Deep notes need more power to sound as loud, and a large chord shares what there is.
pub fn chord_of(voices: [Voice]) -> List<Tone> {
  // Each voice has one tone, at its pitch, and there are no others.
  claim result.size == voices.size
  claim every k, voice in voices {
    result[k].id == voice.id and identical(result[k].hertz, scale.hertz(voice.pitch))
  }

  voices.map(voice => {
    hertz = scale.hertz(voice.pitch)
    power = (220.0 / hertz).pow(0.4) * 0.28 / (F64(voices.size) + 2.0).sqrt()
    Tone {
      id: voice.id,
      hertz,
      gain: power * F64(voice.loudness * (1 + voice.accent * 0.8)),
      pan: F64(voice.shape.mouth().x / grid.width),
    }
  })
}

// A filter that rings at one frequency.
data Resonator { low: F64 = 0.0, band: F64 = 0.0 }

// `turn` is that frequency, in radians for each sample. The result is about as loud for any.
fn Resonator.ring(edit self, input: F64, turn: F64, damping: F64) -> F64 {
  @low += turn * @band
  @band += turn * (input - @low - damping * @band)
  @band * (damping / turn).sqrt()
}

data Bottle {
  tone: Tone,
  hertz: F64,
  gain: F64 = 0.0,
  phase: F64 = 0.0,
  body: Resonator = Resonator {},
  neck: Resonator = Resonator {},
}

fn Bottle.blow(edit self, breath: F64) -> F64 {
  @hertz += (@tone.hertz - @hertz) * easing
  @gain += (@tone.gain - @gain) * easing
  turn = tau * @hertz / sample_rate
  @phase += turn
  if @phase > tau { @phase -= tau }

  // A bass has strong overtones, by which it carries on small speakers.
  (sine, cosine) = (@phase.sin(), @phase.cos())
  (second, third) = (2.0 * sine * cosine, sine * (3.0 - 4.0 * sine * sine))
  overtones = (second * 0.7 + third) * min(28.0 / @hertz, 0.5)
  air = @body.ring(breath, turn, 0.02) * 0.6 + @neck.ring(breath, turn * 3.0, 0.2) * 0.22
  (sine + overtones + air) * @gain
}

pub type Synth { bottles: List<Bottle> = [], dice: Dice, left_echo: Echo, right_echo: Echo }

pub fn Synth.new() -> Synth {
  Synth { dice: Dice(1), left_echo: Echo(0), right_echo: Echo(74) }
}

// Bottles that aren't in the chord fade away.
pub fn Synth.play(edit self, chord: [Tone]) {
  for edit bottle in @bottles { bottle.tone.gain = 0.0 }
  @bottles.retain(bottle => bottle.gain > inaudible)
  for tone in chord {
    match @bottles.find_where(bottle => bottle.tone.id == tone.id) {
      some(k) => @bottles[k].tone = tone
      none => @bottles.push(Bottle { tone, hertz: tone.hertz })
    }
  }
}

// The samples are for the left and the right in turn.
pub fn Synth.fill(edit self, edit samples: [F32]) {
  for k in 0..samples.size / 2 {
    var left = 0.0, right = 0.0
    for edit bottle in @bottles {
      sample = bottle.blow(F64(@dice.between(-1, 1)))
      left += sample * (1.0 - bottle.tone.pan)
      right += sample * bottle.tone.pan
    }

    samples[k * 2] = F32((left + @left_echo.reflect(left + right)).tanh())
    samples[k * 2 + 1] = F32((right + @right_echo.reflect(left + right)).tanh())
  }
}
