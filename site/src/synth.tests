import ./caves { Caves }
import ./choir { Choir }
import ./helpers { cliff, dig_room }

// One second of the left channel.
fn record(edit synth: Synth) -> List<F64> {
  var samples = List.filled(88_200, F32(0))
  synth.fill(edit samples)
  List.filled_by(44_100, k => F64(samples[k * 2]))
}

fn blown(caves: Caves) -> Synth {
  var choir = Choir(), synth = Synth()
  for _ in 0..60 { _ = choir.step(caves, 1) }
  synth.play(chord_of(choir.voices))
  synth
}

fn strength_at(samples: [F64], hertz: F64) -> F64 {
  var real = 0.0, imaginary = 0.0
  for k, sample in samples {
    real += sample * (tau * hertz * F64(k) / 44_100.0).cos()
    imaginary += sample * (tau * hertz * F64(k) / 44_100.0).sin()
  }

  (real * real + imaginary * imaginary).sqrt() / F64(samples.size)
}

fn peak(samples: [F64]) -> F64 { samples.map(sample => sample.abs()).max() else 0.0 }

test "an open cave is heard at its note" {
  (width, hertz) = each((5, 880.0), (30, 392.0), (300, 98.0))
  var caves = cliff()
  dig_room(edit caves, 1, 10, width, 10)
  var synth = blown(caves)
  samples = record(edit synth)
  expect strength_at(samples, hertz) > 0.02
  for ratio in [0.5, 0.94, 1.06, 2.0, 3.0] {
    expect strength_at(samples, hertz * ratio) < strength_at(samples, hertz) / 2.0
  }
}

test "a sealed cave makes no sound at all" {
  var caves = cliff()
  dig_room(edit caves, 2, 10, 30, 10)
  var synth = blown(caves)
  expect peak(record(edit synth)) == 0.0
}

test "a cave on the left is louder on the left" {
  var west = Synth(), east = Synth()
  west.play([Tone { id: 1, hertz: 220.0, gain: 0.2, pan: 0.1 }])
  east.play([Tone { id: 1, hertz: 220.0, gain: 0.2, pan: 0.9 }])
  expect peak(record(edit west)) > peak(record(edit east)) * 2.0
}

test "a full chord starts without a click, doesn't clip, and dies away when it ends" {
  var caves = cliff()
  for k in 0..16 { dig_room(edit caves, 1, k * 12, 5 + k * 25, 11) }
  var synth = blown(caves)
  samples = record(edit synth)
  expect peak(samples[..20]) < 0.01 and 0.2 < peak(samples) < 0.9

  synth.play([])
  for _ in 0..5 { _ = record(edit synth) }
  synth.play([])
  expect peak(record(edit synth)) < 0.001 and synth.bottles.is_empty()
}
