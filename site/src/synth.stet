// Makes the sound, a sample at a time. Each cave is a blown bottle: a soft tone, and breath that
// rings at the same pitch. A cave that's knocked on is a bell as well.
import math { tau }
import ./choir { Voice }
import ./dice { Dice }
import ./echo { Echo }
import ./grid
import ./picking { Chime }
import ./scale

pub const sample_rate = 44_100.0

// The share of the way to its note that a bottle moves at each sample. This is a glide of about a
// tenth of a second, which keeps changes from clicking.
const easing = 0.00025

// Caves that rest on one note are nearer than this in pitch, as a ratio. It's two cents.
const unison = 0.0012

// A bottle strays this far from its pitch to fall into step with another. That's five cents, which
// is too little to hear, and enough for the deepest unison to add up within five seconds.
const leeway = 0.003

// A bell starts and stops in about a hundredth of a second, which is sudden but isn't a click. It
// also glides sooner than a bottle, or it would have died away before it got there.
const bell_attack = 0.005
const bell_easing = 0.001

// This leaves a chime time to reach the ear, and still be over within two seconds.
const bell_seconds = 1.8

// A bottle or a bell that has faded to this is forgotten.
const inaudible = 0.0001

// `pan` goes from 0.0 on the left to 1.0 on the right.
pub data Tone { id: Int, hertz: F64, gain: F64, pan: F64 }

// Deep notes need more power to sound as loud.
fn power_for(hertz: F64) -> F64 { (220.0 / hertz).pow(0.4) }

// A large chord shares what power there is.
pub fn chord_of(voices: [Voice]) -> List<Tone> {
  // Each voice has one tone, at its pitch, and there are no others.
  claim result.size == voices.size
  claim every k, voice in voices {
    result[k].id == voice.id and identical(result[k].hertz, scale.hertz(voice.pitch))
  }

  voices.map(voice => {
    hertz = scale.hertz(voice.pitch)
    power = power_for(hertz) * 0.28 / (F64(voices.size) + 2.0).sqrt()
    Tone {
      id: voice.id,
      hertz,
      gain: power * F64(voice.loudness * (1 + voice.accent * 0.8)),
      pan: F64(voice.shape.mouth().x / grid.width),
    }
  })
}

// A chime starts several times as strong as a voice. The deepest are held back, to leave room for
// their overtones.
pub fn tone_of(chime: Chime) -> Tone {
  claim result.id == chime.cave and identical(result.hertz, scale.hertz(chime.pitch))

  hertz = scale.hertz(chime.pitch)
  pan = F64(grid.center(chime.mouth).x / grid.width)
  Tone { id: chime.cave, hertz, gain: min(power_for(hertz), 1.0) * 0.45, pan }
}

// A bass has strong overtones, by which it carries on small speakers.
fn wave(phase: F64, hertz: F64) -> F64 {
  (sine, cosine) = (phase.sin(), phase.cos())
  (second, third) = (2.0 * sine * cosine, sine * (3.0 - 4.0 * sine * sine))
  sine + (second * 0.7 + third) * min(28.0 / hertz, 0.5)
}

// A filter that rings at one frequency.
data Resonator { low: F64 = 0.0, band: F64 = 0.0 }

// `turn` is that frequency, in radians for each sample. The result is about as loud for any.
fn Resonator.ring(edit self, input: F64, turn: F64, damping: F64) -> F64 {
  @low += turn * @band
  @band += turn * (input - @low - damping * @band)
  @band * (damping / turn).sqrt()
}

// `leader` is the place of an earlier bottle that's on the same note.
data Bottle {
  tone: Tone,
  leader: Size? = none,
  hertz: F64,
  gain: F64 = 0.0,
  phase: F64 = 0.0,
  body: Resonator = Resonator {},
  neck: Resonator = Resonator {},
}

fn Bottle.blow(edit self, breath: F64) -> F64 {
  @hertz += (@tone.hertz - @hertz) * easing
  @gain += (@tone.gain - @gain) * easing
  turn = tau * @hertz / sample_rate
  @phase += turn
  if @phase > tau { @phase -= tau }
  air = @body.ring(breath, turn, 0.02) * 0.6 + @neck.ring(breath, turn * 3.0, 0.2) * 0.22
  (wave(@phase, @hertz) + air) * @gain
}

fn leader_of(bottles: [Bottle], k: Size) -> Size? {
  gaps = bottles[..k].map(other => (other.tone.hertz / bottles[k].tone.hertz - 1.0).abs())
  gaps.find_where(gap => gap < unison and gap == gaps.min())
}

// Two waves on one note add up only if they're in step, and could otherwise cancel for good.
fn keep_in_step(edit bottles: [Bottle]) {
  for k in 0..bottles.size {
    gap = bottles[bottles[k].leader else continue].phase - bottles[k].phase
    most = tau * bottles[k].hertz / sample_rate * leeway
    bottles[k].phase += (gap - tau * (gap / tau).round()).clamp(-most, most)
  }
}

// `life` runs down from 1.0 to 0.0.
data Bell {
  serial: Int,
  tone: Tone,
  hertz: F64,
  pan: F64,
  phase: F64,
  gain: F64 = 0.0,
  life: F64 = 1.0,
  is_stopped: Bool = false,
}

fn Bell.ring(edit self) -> F64 {
  @hertz += (@tone.hertz - @hertz) * bell_easing
  @pan += (@tone.pan - @pan) * bell_easing
  @gain += ((if @is_stopped { 0.0 } else { @tone.gain }) - @gain) * bell_attack
  @life = max(@life - 1.0 / (bell_seconds * sample_rate), 0.0)
  @phase += tau * @hertz / sample_rate
  if @phase > tau { @phase -= tau }
  wave(@phase, @hertz) * @gain * @life * @life * @life
}

pub type Synth {
  bottles: List<Bottle> = [],
  bells: List<Bell> = [],
  last_serial: Int = 0,
  dice: Dice,
  left_echo: Echo,
  right_echo: Echo,
}

pub fn Synth.new() -> Synth {
  Synth { dice: Dice(1), left_echo: Echo(0), right_echo: Echo(74) }
}

// Bottles that aren't in the chord fade away.
pub fn Synth.play(edit self, chord: [Tone]) {
  for edit bottle in @bottles { bottle.tone.gain = 0.0 }
  @bottles.retain(bottle => bottle.gain > inaudible)
  for tone in chord {
    match @bottles.find_where(bottle => bottle.tone.id == tone.id) {
      some(k) => @bottles[k].tone = tone
      none => @bottles.push(Bottle { tone, hertz: tone.hertz })
    }
  }

  for k in 0..@bottles.size { @bottles[k].leader = leader_of(@bottles, k) }
}

// A chime is struck only the first time that it's given. Any other bell is stopped for good.
pub fn Synth.ring(edit self, latest: Chime?) {
  for edit bell in @bells {
    if latest is some(chime) and chime.serial == bell.serial {
      bell.tone = tone_of(chime)
    } else {
      bell.is_stopped = true
    }
  }

  @bells.retain(bell => not bell.is_stopped or bell.gain > inaudible)
  chime = latest else return
  if chime.serial <= @last_serial { return }
  @last_serial = chime.serial

  // It starts in step with its cave's hum, which it might otherwise cancel.
  tone = tone_of(chime)
  phase = @bottles.first_where(bottle => bottle.tone.id == tone.id)?.phase else 0.0
  @bells.push(Bell { serial: chime.serial, tone, hertz: tone.hertz, pan: tone.pan, phase })
}

// The samples are for the left and the right in turn.
pub fn Synth.fill(edit self, edit samples: [F32]) {
  for k in 0..samples.size / 2 {
    keep_in_step(edit @bottles)
    var left = 0.0, right = 0.0
    for edit bottle in @bottles {
      sample = bottle.blow(F64(@dice.between(-1, 1)))
      left += sample * (1.0 - bottle.tone.pan)
      right += sample * bottle.tone.pan
    }

    // The bells have no echo, which would go on for seconds after they had been stopped.
    var left_bells = 0.0, right_bells = 0.0
    for edit bell in @bells {
      sample = bell.ring()
      left_bells += sample * (1.0 - bell.pan)
      right_bells += sample * bell.pan
    }

    samples[k * 2] = lay_over((left + @left_echo.reflect(left + right)).tanh(), left_bells)
    samples[k * 2 + 1] = lay_over((right + @right_echo.reflect(left + right)).tanh(), right_bells)
  }
}

// Adds the bells to the chord. Near full scale they give way smoothly, so that the sum never clips.
fn lay_over(chord: F64, bells: F64) -> F32 {
  if bells == 0.0 { return F32(chord) }
  room = if bells > 0.0 { 1.0 - chord } else { 1.0 + chord }
  F32(chord + bells / (1.0 + (bells / room).powi(8)).sqrt().sqrt().sqrt())
}
