expect name(69 * semitone) == "A4" and hertz(69 * semitone) == 440.0
expect name(60 * semitone - 1000) == "C4" and hertz(57 * semitone) == 220.0

test "the smallest chamber whistles, and a hollow mountain can still be heard" {
  expect name(pitch(1)) == "D6"
  expect name(pitch(50_000)) == "C1" and hertz(pitch(50_000)) > 32.0
}

// The proof is about pitches, and stops short of their frequencies.
test "no size that the grid allows is below 20 Hz" {
  expect name(lowest_audible) == "E♭0" and 20.0 <= hertz(lowest_audible) < 20.01
  for volume in 0..=grid.cell_count { expect hertz(pitch(volume)) >= 20.0 }
}

test "one more cell always lowers the frequency" (volume: u16) {
  expect hertz(pitch(Int(volume) + 1)) < hertz(pitch(volume))
}

test "a growing chamber spends about nine tenths of its time within two cents of the scale" {
  var in_tune = 0

  // This ends near the end of a note, so that each slide is counted with the rest that follows it.
  for volume in 0..9470 {
    note = pitch(volume).ceil_div(semitone)
    is_in_scale = note % 12 is 0 | 2 | 5 | 7 | 9
    if is_in_scale and note * semitone - pitch(volume) < semitone / 50 { in_tune += 1 }
  }

  expect 8523 <= in_tune < 8673
}

// The proofs are about pitches, and stop short of their frequencies.
test "growing by a third lowers the frequency by a tenth or more" {
  for volume in 24..=grid.cell_count * 3 / 4 {
    expect hertz(pitch((volume * 4).ceil_div(3))) < hertz(pitch(volume)) * 0.9
  }
}

test "a growing chamber passes every note in turn" {
  var names = List<Text>()
  for volume in 280..=800 {
    if not names.has(name(pitch(volume))) { names.push(name(pitch(volume))) }
  }

  expect names.join(" ") == "G4 F♯4 F4 E4 E♭4 D4 C♯4 C4 B3 B♭3 A3"
}

test "the scale has 27 notes, which rest at the sizes that were promised" {
  names = notes.map(note_name)
  expect names.size == 27 and names[..6].join(" ") == "D6 C6 A5 G5 F5 D5" and names[26] == "C1"
  for (name, smallest, largest) in [
    ("D5", 99, 128),
    ("A4", 175, 226),
    ("G4", 233, 301),
    ("F4", 311, 401),
    ("D4", 414, 534),
    ("C4", 551, 712),
    ("A3", 735, 949),
  ] {
    note = notes[names.find(name) else panic("it's in the scale")]
    expect rest_of(note) == Rest { note, smallest, largest }
  }
}

// One cell of the gentlest slide lowers the pitch far more than resting does.
test "a note's rest is all the sizes between two slides" {
  for note in notes {
    Rest { smallest, largest, .. } = rest_of(note)
    expect pitch(smallest) - pitch(largest) == largest - smallest
    expect pitch(largest) - pitch(largest + 1) > 1000
    expect note == highest_note or pitch(smallest - 1) - pitch(smallest) > 1000
    expect name(pitch(smallest)) == note_name(note) and name(pitch(largest)) == note_name(note)
  }
}

// These are F4, C4, G4 and D6.
expect [250, 310, 311, 401].map(volume => progress(volume, 65)) == [80, 99, 100, 100]
expect progress(301, 60) == 54 and progress(240, 67) == 100 and progress(24, 86) == 100
