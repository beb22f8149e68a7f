// The mountain's reverberation. It's a chain of all-pass delays, which smear a sound in time
// without making any note louder than another.

// These share no factors, so their echoes never line up.
const delay_samples = [1051, 2377, 4201, 6967]
const feedback = 0.72
const level = 0.2

data Delay { samples: List<F64>, next: Size = 0 }

pub type Echo { delays: List<Delay> }

// The two ears get different `extra` samples of delay, so that the space sounds wide.
pub fn Echo.new(extra: u8) -> Echo {
  Echo { delays: delay_samples.map(size => Delay { samples: List.filled(size + Int(extra), 0.0) }) }
}

pub fn Echo.reflect(edit self, input: F64) -> F64 {
  var sound = input
  for edit delay in @delays {
    delayed = delay.samples[delay.next]
    stored = sound + delayed * feedback
    delay.samples[delay.next] = stored
    delay.next = (delay.next + 1) % delay.samples.size
    sound = delayed - stored * feedback
  }

  sound * level
}
