// Chooses what's heard: the mountain's voices and any chime, or nothing.
import browser
import ./loudspeaker { Loudspeaker }
import ./session
import ./synth { chord_of }

// A browser allows sound only after a click or a key press, so until then it's `unasked`.
pub type Status = unasked | playing | muted | unavailable

pub var status = Status.unasked

// Turns the sound on, unless the person has already chosen.
pub fn wake() {
  if @status != :unasked { return }
  @status = if Loudspeaker.switch_on() { :playing } else { :unavailable }
}

pub fn toggle() {
  match @status {
    :unasked => wake()
    :playing => {
      @status = :muted
      session.ask(:hush)
    }
    :muted => @status = :playing
    :unavailable => {}
  }
}

// The world stands still in a hidden tab or without a GPU, and its last chord shouldn't drone on.
fn is_heard() -> Bool {
  @status == :playing and not document.hidden and session.has_gpu == true
}

// Makes the picked cave chime. If that couldn't be heard now, it never is.
pub fn knock() {
  if is_heard() { session.ask(:knock) }
}

task perform {
  run while @status is :playing | :muted
  restart on session.knocks  // A chime doesn't wait for the next round.

  loop {
    (chord, chime) = if is_heard() { (chord_of(session.voices), session.chime) } else { ([], none) }
    if not Loudspeaker.play(chord, chime) { break }
    await sleep(40ms)
  }

  @status = :unavailable
}
