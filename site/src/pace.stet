// Steps are all the same length, and frames aren't. This says how many steps a frame should take.
import ./world { step_seconds }

// A frame often lasts a whole number of steps, give or take a little. With no time in hand, one
// that was a hair short would miss a step and the next would take an extra one, which jerks.
const steps_in_hand = 0.25

// A late frame makes up for only a tenth of a second, or a slow machine would fall ever further
// behind.
const most_steps = 6.0

// `unspent` is the time that no step has been taken for yet, in seconds. `last_frame` is in
// milliseconds, as the browser gives it.
pub type Pace { unspent: F64 = steps_in_hand * step_seconds, last_frame: F64? = none }

pub fn Pace.new() -> Pace { Pace {} }

pub fn Pace.begin_frame(edit self, now: F64) {
  elapsed = (now - (@last_frame else now)) / 1000.0
  @unspent = min(@unspent + elapsed, (most_steps + steps_in_hand) * step_seconds)
  @last_frame = now
}

// Returns false once the frame has had all of its steps.
pub fn Pace.take_step(edit self) -> Bool {
  is_due = @unspent >= step_seconds
  if is_due { @unspent -= step_seconds }
  is_due
}

// The time from the last frame to the next isn't made up for.
pub fn Pace.pause(edit self) { @last_frame = none }
