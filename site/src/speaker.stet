// Chooses what's heard: the mountain's voices, or nothing.
import browser
import ./loudspeaker { Loudspeaker }
import ./session
import ./synth { chord_of }

// A browser allows sound only after a click or a key press, so until then it's `unasked`.
pub type Status = unasked | playing | muted | unavailable

pub var status = Status.unasked

// Turns the sound on, unless the person has already chosen.
pub fn wake() {
  if @status != :unasked { return }
  @status = if Loudspeaker.switch_on() { :playing } else { :unavailable }
}

pub fn toggle() {
  match @status {
    :unasked => wake()
    :playing => @status = :muted
    :muted => @status = :playing
    :unavailable => {}
  }
}

task perform {
  run while @status is :playing | :muted

  loop {
    // The world stands still in a hidden tab or without a GPU, and its last chord shouldn't drone
    // on.
    is_running = not document.hidden and session.has_gpu == true
    chord = if @status == :playing and is_running { chord_of(session.voices) } else { [] }
    if not Loudspeaker.play(chord) { break }
    await sleep(40ms)
  }

  @status = :unavailable
}
