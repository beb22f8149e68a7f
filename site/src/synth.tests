import shading { Vec2 }
import ./caves { Caves }
import ./choir { Choir }
import ./helpers { carve, cliff, dig_room, make_moves, note, save_of, sing, untouched }
import ./picking { Pick }
import ./survey
import ./world { Settings, World }

// The left channel and the right.
fn record_both(edit synth: Synth, ms: Int) -> (List<F64>, List<F64>) {
  count = ms * 441 / 10
  var samples = List.filled(count * 2, F32(0))
  synth.fill(edit samples)
  (
    List.filled_by(count, k => F64(samples[k * 2])),
    List.filled_by(count, k => F64(samples[k * 2 + 1])),
  )
}

fn record_left(edit synth: Synth, ms: Int) -> List<F64> { record_both(edit synth, ms).0 }

fn blown(caves: Caves, wind: F32 = 1) -> Synth {
  var choir = Choir(), synth = Synth()
  for _ in 0..60 { _ = sing(edit choir, caves, wind) }
  synth.play(chord_of(choir.voices))
  synth
}

fn strength_at(samples: [F64], hertz: F64) -> F64 {
  var real = 0.0, imaginary = 0.0
  for k, sample in samples {
    real += sample * (tau * hertz * F64(k) / 44_100.0).cos()
    imaginary += sample * (tau * hertz * F64(k) / 44_100.0).sin()
  }

  (real * real + imaginary * imaginary).sqrt() / F64(samples.size)
}

fn peak(samples: [F64]) -> F64 { samples.map(sample => sample.abs()).max() else 0.0 }

test "an open cave is heard at its note" {
  (width, hertz) = each((5, 880.0), (30, 392.0), (280, 130.8))
  var caves = cliff()
  dig_room(edit caves, 1, 10, width, 10)
  var synth = blown(caves)
  samples = record_left(edit synth, 1000)
  expect strength_at(samples, hertz) > 0.02
  for ratio in [0.5, 0.94, 1.06, 2.0, 3.0] {
    expect strength_at(samples, hertz * ratio) < strength_at(samples, hertz) / 2.0
  }
}

test "a note has breath in it, so no two of its waves are alike" {
  var synth = Synth()
  synth.play([Tone { id: 1, hertz: 441.0, gain: 0.2, pan: 0.5 }])
  for _ in 0..5 { _ = record_left(edit synth, 1000) }
  samples = record_left(edit synth, 1000)
  changes = List.filled_by(1000, k => samples[k + 100] - samples[k])
  expect 0.01 < peak(changes) / peak(samples) < 0.5
}

test "a sealed cave makes no sound at all" {
  var caves = cliff()
  dig_room(edit caves, 2, 10, 30, 10)
  var synth = blown(caves)
  expect peak(record_left(edit synth, 1000)) == 0.0
}

test "an open cave makes no sound at all in a calm, and more as the wind rises" {
  var caves = cliff()
  dig_room(edit caves, 1, 10, each(5, 300), 10)
  var calm = blown(caves, wind: 0), breeze = blown(caves, wind: 0.1), gale = blown(caves, wind: 1)
  expect peak(record_left(edit calm, 1000)) == 0.0
  expect 0.0 < peak(record_left(edit breeze, 1000)) < peak(record_left(edit gale, 1000)) / 2.0
}

// A second of sound, once the synthesizer has had two to follow the caves.
fn settled(edit synth: Synth, edit choir: Choir, caves: Caves) -> List<F64> {
  for _ in 0..60 { _ = sing(edit choir, caves, 1) }
  synth.play(chord_of(choir.voices))
  for _ in 0..2 { _ = record_left(edit synth, 1000) }
  record_left(edit synth, 1000)
}

test "a note that's already sounding deepens as its cave grows, and two become one" {
  (a4, g4, f4, c4) = (440.0, 392.0, 349.23, 261.63)
  var caves = cliff(), choir = Choir(), synth = Synth()
  dig_room(edit caves, 1, 10, 30, 10)
  dig_room(edit caves, 1, 21, 20, 10)
  apart = settled(edit synth, edit choir, caves)
  dig_room(edit caves, 31, 10, 8, 10)
  grown = settled(edit synth, edit choir, caves)
  dig_room(edit caves, 9, 20, 1, 1)
  joined = settled(edit synth, edit choir, caves)

  notes = [a4, g4, f4, c4]
  expect notes.filter(hertz => strength_at(apart, hertz) > 0.002) == [a4, g4]
  expect notes.filter(hertz => strength_at(grown, hertz) > 0.002) == [a4, f4]
  expect notes.filter(hertz => strength_at(joined, hertz) > 0.002) == [c4]
}

test "a tone comes from the side that its cave's mouth is on" {
  var caves = Caves(List.filled_by(grid.cell_count, cell => grid.row(cell) == 0)), choir = Choir()
  dig_room(edit caves, 104, 1, 1, 40)
  dig_room(edit caves, 312, 1, 1, 30)
  _ = sing(edit choir, caves, 1)
  expect chord_of(choir.voices).map(tone => tone.pan.to_fixed(2)) == ["0.25", "0.75"]
}

test "a cave on the right is louder on the right" {
  var synth = Synth()
  synth.play([Tone { id: 1, hertz: 220.0, gain: 0.2, pan: 0.9 }])
  (left, right) = record_both(edit synth, 1000)
  expect peak(right) > peak(left) * 2.0
}

test "a cave on the left is louder on the left" {
  var west = Synth(), east = Synth()
  west.play([Tone { id: 1, hertz: 220.0, gain: 0.2, pan: 0.1 }])
  east.play([Tone { id: 1, hertz: 220.0, gain: 0.2, pan: 0.9 }])
  expect peak(record_left(edit west, 1000)) > peak(record_left(edit east, 1000)) * 2.0
}

test "a full chord starts without a click, doesn't clip, and dies away when it ends" {
  var caves = cliff()
  for k in 0..16 { dig_room(edit caves, 1, k * 12, 5 + k * 25, 11) }
  var synth = blown(caves)
  samples = record_left(edit synth, 1000)
  expect peak(samples[..20]) < 0.01 and 0.2 < peak(samples) < 0.9

  synth.play([])
  for _ in 0..5 { _ = record_left(edit synth, 1000) }
  synth.play([])
  expect peak(record_left(edit synth, 1000)) < 0.001 and synth.bottles.is_empty()
}

fn chime_at(name: Str, column: Int = 0, serial: Int = 1) -> Chime {
  Chime { serial, cave: 1, pitch: note(name) * scale.semitone, mouth: column }
}

// The largest change from one sample to the next, which a click makes large.
fn steepest(samples: [F64]) -> F64 {
  peak(List.filled_by(samples.size - 1, k => samples[k + 1] - samples[k]))
}

test "a chime starts at once, at its pitch, and is over within two seconds" {
  (name, hertz) = each(("C1", 32.7), ("A3", 220.0), ("D6", 1174.66))
  var synth = Synth()
  synth.ring(chime_at(name))
  samples = record_left(edit synth, 2000)
  expect peak(samples[..10]) < 0.02 and peak(samples[..882]) > 0.2
  for ratio in [0.5, 0.94, 1.06, 2.0, 3.0] {
    expect strength_at(samples, hertz * ratio) < strength_at(samples, hertz) * 0.55
  }

  expect peak(samples[83_790..]) == 0.0

  // The page goes on naming it for a little longer.
  synth.ring(chime_at(name))
  expect peak(record_left(edit synth, 1000)) == 0.0
}

test "a chime comes from the side that its cave's mouth is on" {
  var west = Synth(), east = Synth()
  west.ring(chime_at("A3", column: 104))
  east.ring(chime_at("A3", column: 312))
  (from_west, from_east) = (record_both(edit west, 100), record_both(edit east, 100))
  expect peak(from_west.0) > peak(from_west.1) * 2.5 and peak(from_east.1) > peak(from_east.0) * 2.5
}

test "a chime that's ended, replaced or moved across the mountain makes no click" {
  var synth = Synth()
  synth.ring(chime_at("A3"))
  var samples = [0.0] + record_left(edit synth, each(100, 101, 102, 103))
  synth.ring(
    each(
      none,
      some(chime_at("G3", serial: 2)),
      some(chime_at("A3", serial: 2)),
      some(chime_at("G3", column: 415)),
    )
  )
  samples += record_left(edit synth, 100)

  // The wave itself is as steep as this.
  expect steepest(samples) < 0.025
}

test "a chime that has been ended is gone at once, and can't be brought back" {
  var synth = Synth()
  synth.ring(chime_at("A3"))
  _ = record_left(edit synth, each(0, 100))
  synth.ring(none)
  synth.ring(chime_at("A3"))
  _ = record_left(edit synth, 50)
  expect peak(record_left(edit synth, 1000)) < 0.0001

  synth.ring(chime_at("A3"))
  expect synth.bells.is_empty()
}

test "over any chord in a gale, a chime stands out, clips nothing and leaves the chord as it was" {
  (count, width) = each((1, 3), (1, 400), (3, 30), (16, 5))
  var caves = cliff(), pick = Pick()
  for k in 0..count { dig_room(edit caves, 1, k * 12, width + k * 25, 11) }
  pick.choose(grid.cell_at(1, each(0, count - 1) * 12))
  pick.knock(caves)
  hertz = tone_of(pick.chime else panic("it's open")).hertz

  var hum = blown(caves), both = blown(caves), alone = Synth()
  delay = each(1000, 1001, 1002)
  (_, _) = (record_left(edit hum, delay), record_left(edit both, delay))
  both.ring(pick.chime)
  alone.ring(pick.chime)
  (chord, sum) = (record_left(edit hum, 250), record_left(edit both, 250))
  added = List.filled_by(sum.size, k => sum[k] - chord[k])
  expect strength_at(sum, hertz) > strength_at(chord, hertz) * 2.0 and peak(sum) < 1.0

  // What has been added is the whole chime, as it would be in a calm.
  calm = record_left(edit alone, 250)
  expect 0.95 < strength_at(added, hertz) / strength_at(calm, hertz) < 1.05

  (_, _) = (record_left(edit hum, 1700), record_left(edit both, 1700))
  expect record_both(edit both, 100) == record_both(edit hum, 100)
}

test "the bells never take the sum past full scale" (chord: i8, bells: i8) {
  expect lay_over(F64(chord) / 128.0, F64(bells) / 32.0).abs() <= 1
}

test "however fast the knocks come, they're no louder than one, and don't pile up" {
  var synth = Synth()
  for serial in 1..200 {
    synth.ring(chime_at("A3", serial: serial))
    expect peak(record_left(edit synth, 10)) < 0.5 and synth.bells.size <= 6
  }
}

// The first mountain, its picked cave and its sound, tied together as the page ties them.
data Concert {
  world: World,
  settings: Settings = Settings {},
  pick: Pick = Pick(),
  synth: Synth = Synth(),
}

fn Concert.skip(edit self, steps: Int) {
  for _ in 0..steps { _ = @world.step(@settings) }
}

// The left channel and the right. It takes three steps for every 50 ms.
fn Concert.listen(edit self, ms: Int) -> (List<F64>, List<F64>) {
  var left = List<F64>(), right = List<F64>()
  for _ in 0..ms / 50 {
    @skip(3)
    @pick.follow(@world.erosion.land.caves)
    @synth.play(chord_of(@world.choir.voices))
    @synth.ring(@pick.chime)
    more = record_both(edit @synth, 50)
    (left, right) = (left + more.0, right + more.1)
  }

  (left, right)
}

fn Concert.highest_cave(self, name: Str) -> Int {
  voices = @world.choir.voices.filter(voice => scale.name(voice.pitch) == name)
  voices.min_by(voice => voice.shape.heart().y)?.id else panic("no cave sounds that note")
}

fn Concert.tap(edit self, name: Str) {
  @pick.choose(@highest_cave(name))
  @pick.knock(@world.erosion.land.caves)
}

test "the first mountain's D4 chimes over its chord, and with no wind its caves play one by one" {
  set_time_limit(5m)
  var concert = Concert { world: World(world.first_seed) }
  concert.skip(60 * 60)
  concert.world.toggle_hold(concert.highest_cave("D4"))
  concert.world.handle_drips(:clear)
  concert.skip(30 * 60)
  _ = concert.listen(1000)
  before = concert.listen(250).0

  var untapped = copy concert
  concert.tap("D4")
  ((left, right), chord) = (concert.listen(250), untapped.listen(250).0)
  expect strength_at(left, 293.7) > strength_at(before, 293.7) * 2.0

  // Its mouth is a third of the way across, which gives the left about twice as much.
  expect 1.8 < strength_at(left, 293.7) / strength_at(right, 293.7) < 2.2
  expect (strength_at(left, 220.0) - strength_at(chord, 220.0)).abs() < 0.005
  (_, _) = (concert.listen(1750), untapped.listen(1750))
  expect concert.listen(250) == untapped.listen(250)

  concert.settings.wind = 0
  _ = concert.listen(8000)
  expect peak(concert.listen(250).0) < 0.0001
  concert.tap("A3")
  alone = concert.listen(1000).0
  notes = scale.notes.filter(it => strength_at(alone, scale.hertz(it * scale.semitone)) > 0.008)
  expect notes == [note("A3")]
  _ = concert.listen(1000)
  expect peak(concert.listen(1000).0) < 0.0001

  concert.tap("A3")
  first = concert.listen(500).0
  concert.tap("D4")
  second = concert.listen(500).0
  expect strength_at(first, 220.0) > 0.04 and strength_at(first, 293.7) < 0.002
  expect strength_at(second, 293.7) > 0.04 and strength_at(second[1000..], 220.0) < 0.002
}

test "when the summit's G4 joins the D4, what's left of its chime goes to the new A3" {
  set_time_limit(5m)
  var concert = Concert { world: World(world.first_seed), settings: Settings { wind: 0 } }
  concert.skip(2430)
  concert.tap("G4")
  apart = concert.listen(500).0
  joining = concert.listen(250).0
  joined = concert.listen(500).0
  expect strength_at(apart, 392.0) > 0.04 and strength_at(apart, 220.0) < 0.002
  expect strength_at(joined, 220.0) > 0.008 and strength_at(joined, 392.0) < 0.001
  expect peak(apart) > peak(joining) > peak(joined)
}

// A note's strength in both channels together, averaged over each quarter of a second.
fn level_at(channels: (List<F64>, List<F64>), hertz: F64) -> F64 {
  (left, right) = channels
  both = List.filled_by(left.size, k => left[k] + right[k])
  quarters = both.size / 11_025
  List.filled_by(quarters, k => strength_at(both[k * 11_025..(k + 1) * 11_025], hertz)).sum()
    / F64(quarters)
}

test "a second cave that's tuned to a held G4 makes it stronger, whenever its drip is hung" {
  set_time_limit(10m)
  var land = untouched()
  (first, second) = (carve(edit land, 110, 250, true), carve(edit land, 146, 210, true))
  land.toggle_hold(first)
  land.set_target(second, note("G4"))
  var concert = Concert { world: World.restore(save_of(land)) else panic("it's real") }
  _ = concert.listen(2000)
  alone = level_at(concert.listen(8000), 392.0)

  _ = concert.listen(each(0..8) * 50)
  make_moves(edit concert.world, [:press(grid.center(grid.shifted(second, 14, 5)), 4)])
  while not concert.world.erosion.land.held.has(second) { _ = concert.listen(50) }
  _ = concert.listen(5000)
  expect level_at(concert.listen(8000), 392.0) > alone
}

// Caves of these sizes, spread across the mountain, in a steady gale.
fn chord_for(sizes: [Size]) -> List<Tone> {
  chord_of(List.filled_by(sizes.size, id => {
    shape = survey.Shape {
      route: [shading.vec2(F32(60 + id * 130 % 300), 100); 6],
      reach: Vec2.zero(),
    }

    Voice {
      id,
      pitch: scale.pitch(sizes[id]),
      mouth: 0,
      shape,
      surveyed: shape,
      loudness: 0.75,
      accent: 0,
    }
  }))
}

type Percent = Int where 0 <= it <= 100
type Crowd = List<Percent> where 1 <= it.size <= 3
type Ms = Int where 0 <= it <= 400

// No mountain has room for two caves on a lower note than F1.
type SharedNote = scale.Note where it >= 29

test "a cave that comes to rest on a sounding note adds to it, with no click" (
  shared: SharedNote,
  crowd: Crowd,
  own: Percent,
  delay: Ms,
  is_oldest: Bool,
  slides_in: Bool,
) {
  set_time_limit(10m)
  (rest, hertz) = (scale.rest_of(shared), scale.hertz(shared * scale.semitone))
  sizes =
    (crowd + [own]).map(part => Size(rest.smallest + (rest.largest - rest.smallest) * part / 100))
  all = chord_for(sizes)
  others = chord_for(sizes[..crowd.size])
  sharp = Tone { ..all[crowd.size], hertz: hertz * 1.12 }
  var without = Synth(), joined = Synth()
  without.play(others)
  if slides_in and is_oldest { joined.play([sharp]) }
  joined.play(if slides_in { others + [sharp] } else { others })
  _ = record_both(edit joined, 300 + delay)
  joined.play(all)
  settling = record_left(edit joined, 5000)
  _ = record_both(edit without, 500)
  after = record_both(edit joined, 8000)
  expect level_at(after, hertz) > level_at(record_both(edit without, 8000), hertz)
  expect steepest(settling) < steepest(after.0) * 1.5
}

test "caves in unison stay within a few cents of their pitch, even as they fall into step" {
  (size, delay) = (each(24, 250, 2400, 23_500), each(0..8) * 37)
  tones = chord_for([size, size + 1])
  var synth = Synth()
  synth.play([tones[0], Tone { ..tones[1], hertz: tones[1].hertz * 1.12 }])
  _ = record_both(edit synth, 100 + delay)
  synth.play(tones)
  _ = record_both(edit synth, 1000)
  for _ in 0..400 {
    phases = synth.bottles.map(bottle => bottle.phase)
    _ = record_both(edit synth, 10)
    for k, bottle in synth.bottles {
      turns = tones[k].hertz / 100.0
      slip = (bottle.phase - phases[k]) / tau - turns
      expect (slip - slip.round()).abs() < turns * 0.0035
    }
  }
}

// The share of a chord's sound that's distortion. The same chord, played far too softly to be
// distorted, says what's right.
fn distortion_of(sizes: [Size]) -> F64 {
  chord = chord_for(sizes)
  var loud = Synth(), soft = Synth()
  loud.play(chord)
  soft.play(chord.map(tone => Tone { ..tone, gain: tone.gain / 100.0 }))
  (heard, wanted) = (record_left(edit loud, 4000), record_left(edit soft, 4000))
  likeness = dot(heard, wanted).powi(2) / (dot(heard, heard) * dot(wanted, wanted))
  (1.0 - likeness).sqrt()
}

fn dot(a: [F64], b: [F64]) -> F64 { List.filled_by(a.size, k => a[k] * b[k]).sum() }

// The limiter gives one deep bass about 1.2%, and so does a full chord of different notes.
test "a unison is hardly more distorted than another chord, however large or deep it is" {
  (count, size, most) =
    each((2, 250, 0.005), (16, 250, 0.025), (8, 2400, 0.025), (2, 18_000, 0.025))
  expect distortion_of(List.filled(count, size)) < most
}
