// Plays the mountain's voices, by keeping a Synth on the browser's audio thread.
import browser
import sound
import ./session
import ./synth { Synth, chord_of, sample_rate }

// A browser allows sound only after a click or a key press, so until then it's `unasked`.
pub type Status = unasked | playing | muted | unavailable

pub var status = Status.unasked

var audio: AudioContext? = none

// Turns the sound on, unless the person has already chosen.
pub fn wake() {
  if @status != :unasked { return }
  if window.supports("AudioContext") { @audio = AudioContext(sample_rate: sample_rate) }
  @status = if @audio is none { :unavailable } else { :playing }
}

pub fn toggle() {
  match @status {
    :unasked => wake()
    :playing => @status = :muted
    :muted => @status = :playing
    :unavailable => {}
  }
}

task perform {
  run while @audio is some(context)

  var (node, player) = await sound.keep(context, () => Synth(), Synth.fill, channels: 2) else {
    @status = :unavailable
    return
  }

  node.connect(context.destination)
  loop {
    // A hidden tab's world stands still, and its last chord shouldn't drone on.
    chord = if @status == :playing and not document.hidden { chord_of(session.voices) } else { [] }
    await player.run((edit it) => it.play(chord))
    await sleep(40ms)
  }
}
