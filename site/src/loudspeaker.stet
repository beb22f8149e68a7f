// Sounds a chord and a chime, by keeping a Synth on the browser's audio thread. It's behind a port
// so that a test can hear what the page plays.
import browser
import sound
import ./picking { Chime }
import ./synth { Synth, Tone, sample_rate }

pub port Loudspeaker {
  // Asks the browser to start the sound or bring it back, which it may do later or not at all.
  // Returns false if it can't make sound.
  switch_on() -> Bool

  // Whether the browser is letting the sound out. It may stop at any time, as for a phone call.
  is_running() -> Bool

  // The chord goes on sounding until the next one. A chime rings only while each call gives it.
  // Returns false if the browser can't make sound.
  play(chord: List<Tone>, chime: Chime?) -> Bool
}

var audio: AudioContext? = none
var unsent: (List<Tone>, Chime?)? = none

pub data WebAudio {}

pub WebAudio is Loudspeaker {
  fn switch_on(self) -> Bool {
    if loudspeaker.audio is none and window.supports("AudioContext") {
      loudspeaker.audio = AudioContext(sample_rate: sample_rate)
    }

    resume(loudspeaker.audio else return false)
    true
  }

  fn is_running(self) -> Bool { loudspeaker.audio?.state == :running }

  fn play(self, chord: List<Tone>, chime: Chime?) -> Bool {
    loudspeaker.unsent = (chord, chime)
    loudspeaker.audio is not none
  }
}

// A browser that refuses may never answer, so no try waits for an earlier one.
action resume(context: AudioContext) {
  restart if running

  await context.resume() catch _ {}  // It's then still not running, which the button shows.
}

task send_chords {
  run while @audio is some(context)

  var (node, player) = await sound.keep(context, () => Synth(), Synth.fill, channels: 2) else {
    @audio = none
    return
  }

  node.connect(context.destination)
  loop {
    await until @unsent is not none
    (chord, chime) = @unsent.take() else continue
    await player.run((edit it) => {
      it.play(chord)
      it.ring(chime)
    })
  }
}
