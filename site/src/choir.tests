import ./helpers { cliff, dig_room, sing }

fn notes(choir: Choir) -> List<Text> { choir.voices.map(voice => scale.name(voice.pitch)) }

test "open caves have voices, but a sealed cave and a dent don't" {
  var caves = cliff(), choir = Choir()
  dig_room(edit caves, 1, 10, 20, 10)
  dig_room(edit caves, 2, 30, 40, 10)
  dig_room(edit caves, 1, 50, 3, 3)
  dig_room(edit caves, 1, 60, 30, 10)
  expect sing(edit choir, caves, 1).is_empty()
  expect notes(choir) == ["G4", "A4"]
}

test "when a thin wall goes, two voices become one, and that's reported once" {
  var caves = cliff(), choir = Choir()
  dig_room(edit caves, 1, 10, 30, 10)
  dig_room(edit caves, 1, 21, 20, 10)
  for _ in 0..100 { _ = sing(edit choir, caves, 1) }
  dig_room(edit caves, 9, 20, 1, 1)
  expect sing(edit choir, caves, 1)
    == [Merger { kept: scale.pitch(300), lost: scale.pitch(200), outcome: scale.pitch(501) }]
  expect notes(choir) == ["D4"] and choir.voices[0].accent > 0.9
  expect sing(edit choir, caves, 1).is_empty()
}

test "voices swell in the wind, and die away without it" {
  var caves = cliff(), choir = Choir()
  dig_room(edit caves, 1, 10, 30, 10)
  for _ in 0..180 { _ = sing(edit choir, caves, 1) }
  expect choir.voices[0].loudness > 0.49

  for _ in 0..180 { _ = sing(edit choir, caves, 0) }
  expect choir.voices[0].loudness < 0.001
}

test "of too many caves, the largest are heard" {
  var caves = cliff(), choir = Choir()
  for k in 0..20 { dig_room(edit caves, 1, k * 2, 30 + k, 1) }
  _ = sing(edit choir, caves, 1)
  expect choir.voices.map(voice => voice.pitch) == List.filled_by(16, k => scale.pitch(49 - k))
}

fn named(name: Text, count: Size) -> List<Text> { List.filled(count, name) }

test "a held cave keeps its voice when a larger one opens, until it's let go" {
  var caves = cliff(), choir = Choir()
  for k in 0..15 { dig_room(edit caves, 1, k * 2, 40, 1) }
  dig_room(edit caves, 1, 30, 30, 1)
  held = [grid.cell_at(1, 30)]
  _ = sing(edit choir, caves, 1, held)
  dig_room(edit caves, 1, 32, 60, 1)
  _ = sing(edit choir, caves, 1, held)
  expect notes(choir).sorted() == named("C6", 14) + ["D6", "G5"]

  _ = sing(edit choir, caves, 1)
  expect notes(choir).sorted() == named("C6", 15) + ["G5"]
}

test "with 16 caves held, a newly opened one waits until one is let go" {
  var caves = cliff(), choir = Choir()
  for k in 0..16 { dig_room(edit caves, 1, k * 2, 40, 1) }
  held = caves.by_id.keys()
  dig_room(edit caves, 1, 32, 60, 1)
  _ = sing(edit choir, caves, 1, held)
  expect notes(choir) == named("C6", 16)

  _ = sing(edit choir, caves, 1, held[1..])
  expect notes(choir).sorted() == named("C6", 15) + ["G5"]
}

test "a cave is first heard at 24 cells" {
  var caves = cliff(), choir = Choir()
  dig_room(edit caves, 1, 10, 23, 1)
  dig_room(edit caves, 1, 20, 24, 1)
  _ = sing(edit choir, caves, 1)
  expect choir.voices.map(voice => voice.id) == [grid.cell_at(1, 20)]
}

test "a voice's accent dies away, and its rings follow its cave as it grows" {
  var caves = cliff(), choir = Choir()
  for top in [10, 50] { dig_room(edit caves, 1, top, 30, 1) }
  _ = sing(edit choir, caves, 1)
  for top in [10, 50] { dig_room(edit caves, 31, top, 21, 21) }
  for _ in 0..240 { _ = sing(edit choir, caves, 1) }
  expect choir.voices.all(voice => voice.accent == 0)
  expect choir.voices.map(voice => grid.cell_under(voice.shape.heart()))
    == [grid.cell_at(41, 20), grid.cell_at(41, 60)]
}

test "a great cave that swallows another gets a deeper note" {
  var caves = cliff(), choir = Choir()
  dig_room(edit caves, 1, 10, 200, 65)
  dig_room(edit caves, 1, 76, 200, 27)
  _ = sing(edit choir, caves, 1)
  dig_room(edit caves, 9, 75, 1, 1)
  merger = sing(edit choir, caves, 1)[0]
  expect merger.outcome < merger.kept - scale.semitone
}

test "the smallest cave that sounds gets a deeper note when it trebles" {
  var caves = cliff(), choir = Choir()
  dig_room(edit caves, 1, 10, 24, 1)
  _ = sing(edit choir, caves, 1)
  first = choir.voices[0].pitch
  dig_room(edit caves, 1, 11, 24, 2)
  _ = sing(edit choir, caves, 1)
  expect choir.voices[0].pitch < first - scale.semitone
}
