test "each note of the scale has a hue of its own, in every octave, and none is the acid's" {
  octave = each(2..7)
  found = [0, 2, 5, 7, 9].map(note => hue((octave * 12 + note) * scale.semitone))
  expect found == [292, 350, 40, 178, 222]
}
