// Chooses what's heard: the mountain's voices, or nothing.
import browser
import ./loudspeaker { Loudspeaker }
import ./session
import ./synth { chord_of }

// A browser allows sound only after a click or a key press, so until then it's `unasked`.
pub type Status = unasked | playing | muted | unavailable

pub var status = Status.unasked

// Turns the sound on, unless the person has already chosen.
pub fn wake() {
  if @status != :unasked { return }
  @status = if Loudspeaker.switch_on() { :playing } else { :unavailable }
}

pub fn toggle() {
  match @status {
    :unasked => wake()
    :playing => @status = :muted
    :muted => @status = :playing
    :unavailable => {}
  }
}

task perform {
  run while @status is :playing | :muted

  loop {
    // A hidden tab's world stands still, and its last chord shouldn't drone on.
    chord = if @status == :playing and not document.hidden { chord_of(session.voices) } else { [] }
    if not Loudspeaker.play(chord) { break }
    await sleep(40ms)
  }

  @status = :unavailable
}
