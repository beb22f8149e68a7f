// Sounds a chord and a chime, by keeping a Synth on the browser's audio thread. It's behind a port
// so that a test can hear what the page plays.
import browser
import sound
import ./picking { Chime }
import ./synth { Synth, Tone, sample_rate }

// Each of these returns false if the browser can't make sound.
pub port Loudspeaker {
  switch_on() -> Bool

  // The chord goes on sounding until the next one. A chime rings only while each call gives it.
  play(chord: List<Tone>, chime: Chime?) -> Bool
}

var audio: AudioContext? = none
var unsent: (List<Tone>, Chime?)? = none

pub data WebAudio {}

pub WebAudio is Loudspeaker {
  fn switch_on(self) -> Bool {
    if window.supports("AudioContext") {
      loudspeaker.audio = AudioContext(sample_rate: sample_rate)
    }

    loudspeaker.audio is not none
  }

  fn play(self, chord: List<Tone>, chime: Chime?) -> Bool {
    loudspeaker.unsent = (chord, chime)
    loudspeaker.audio is not none
  }
}

task send_chords {
  run while @audio is some(context)

  var (node, player) = await sound.keep(context, () => Synth(), Synth.fill, channels: 2) else {
    @audio = none
    return
  }

  node.connect(context.destination)
  loop {
    await until @unsent is not none
    (chord, chime) = @unsent.take() else continue
    await player.run((edit it) => {
      it.play(chord)
      it.ring(chime)
    })
  }
}
