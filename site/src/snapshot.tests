import ./choir { Voice }
import ./grid { cell_at }
import ./helpers { Move, make_moves, note, room, save_of, tunnelled, untouched }
import ./mountain { Mountain, Rock }
import ./scale

const fierce = Settings { strength: 10, rate: 120, wind: 80 }
const over_summit = cell_at(200, 5)

fn run(edit world: World, seconds: Int) {
  for _ in 0..seconds * 60 { _ = world.step(fierce) }
}

fn reloaded(world: World) -> World {
  (read(write(world, fierce)) else panic("a real mountain was refused")).0
}

fn notes(voices: [Voice]) -> List<(CaveId, Int, Cell)> {
  voices.map(voice => (voice.id, voice.pitch, voice.mouth))
}

test "a carved mountain comes back cell for cell, and its held caves stay held" {
  set_time_limit(5m)
  var left = World(each(u32(12), 4, 999_999))
  for _ in 0..4 {
    run(edit left, 10)
    unheld = left.choir.voices.last_where(voice => not left.erosion.land.held.has(voice.id))
    if unheld is some(voice) { left.toggle_hold(voice.id) }
    var found = reloaded(left)
    expect found.erosion.land == left.erosion.land and found.rocks == left.rocks
    expect found.erosion.flow.cracks == left.erosion.flow.cracks
    expect found.erosion.drips.all == left.erosion.drips.all
    expect notes(found.choir.voices) == notes(left.choir.voices)
    expect found.choir.voices.all(voice => voice.accent == 0) and found.step(fierce).is_empty()
  }

  land = left.erosion.land
  expect land.rock.any(rock => 0 < rock < mountain.solid)
  expect land.caves.by_id.any((_, cave) => cave.mouth is none) and not land.held.is_empty()

  var found = reloaded(left)
  run(edit found, 5)
  expect found.erosion.land.rock != land.rock
  expect land.held.all(id => found.erosion.land.caves.by_id[id] == land.caves.by_id[id])
}

test "wherever the drips were put, on any mountain, they come back there" (
  seed: u32,
  moves: List<Move>,
) {
  set_time_limit(5m)
  var left = World(seed)
  make_moves(edit left, moves)
  expect reloaded(left).erosion.drips.all == left.erosion.drips.all
}

// The first mountain, with a sealed cave of two cells, a half-eaten cell and a drip in the cave.
fn small_save() -> Snapshot {
  var land = untouched()
  for x in [200, 201] { _ = land.etch(cell_at(x, 100), mountain.solid) }
  _ = land.etch(cell_at(202, 100), 7)
  save_of(land, drips: [cell_at(200, 100)], settings: fierce)
}

fn Snapshot.with_rock(self, cell: Cell, left: Rock) -> Snapshot {
  var rock = runs.unpack(@rock) else panic("it fills the grid")
  rock[cell] = left
  Snapshot { ..self, rock: runs.pack(rock) }
}

fn Snapshot.with_cave(self, id: CaveId, volume: Size, mouth: Cell? = none) -> Snapshot {
  var changed = self
  changed.caves[id] = Cave { volume, mouth }
  changed
}

test "a save that couldn't be a real mountain is refused" {
  (real, cave, bedrock) = (small_save(), cell_at(200, 100), cell_at(200, 210))
  expect read(json.encode(real)) is not none
  for unreal in [
    real.with_rock(cell_at(5, 5), 1),
    real.with_rock(bedrock, mountain.solid - 1),
    real.with_rock(bedrock, 0).with_cave(bedrock, 1),
    real.with_rock(cell_at(200, 150), 0),
    real.with_cave(cave, 3),
    real.with_cave(cave, 2, mouth: cave),
    real.with_cave(cave + 1, 2),
    real.with_cave(cell_at(5, 5), 1),
    Snapshot { ..real, seed: 13 },
    Snapshot { ..real, rock: real.rock[1..] },
    Snapshot { ..real, rock: real.rock + real.rock },
    Snapshot { ..real, held: [cave] },
    Snapshot { ..real, held: [cave, cave] },
    Snapshot { ..real, held: [bedrock] },
    Snapshot { ..real, drips: List.filled(7, cave) },
    Snapshot { ..real, drips: [bedrock] },
    Snapshot { ..real, drips: [cell_at(19, 5)] },
  ] {
    expect read(json.encode(unreal)) is none
  }
}

fn is_read(land: Mountain) -> Bool { read(json.encode(save_of(land))) is not none }

test "a save can hold 16 caves, but not 17 or a dent" {
  expect is_read(tunnelled(List.filled(17, 40), held: 16))
  expect not is_read(tunnelled(List.filled(17, 40), held: 17))
  expect is_read(tunnelled([24], held: 1))
  expect not is_read(tunnelled([23], held: 1))
}

// Adds a sealed cave and a dent. The ids are those of all the caves, with those two last.
fn with_sealed_caves(take open: Mountain) -> (Mountain, List<CaveId>) {
  var land = open
  for cell in room(200, 100, 600) + room(230, 150, 23) { _ = land.etch(cell, mountain.solid) }
  (land, land.caves.by_id.keys())
}

fn Snapshot.with_target(self, id: CaveId, name: Str) -> Snapshot {
  Snapshot { ..self, targets: Map.of_pairs([(id, note(name))]) }
}

test "a save with a target that its cave couldn't have is refused" {
  (land, [open, sealed, dent]) =
    with_sealed_caves(tunnelled([40])) else panic("there are three caves")
  plain = save_of(land, drips: [over_summit], settings: fierce)
  for real in [plain.with_target(sealed, "C4"), plain.with_target(open, "A5")] {
    expect read(json.encode(real))?.0.erosion.land.targets == real.targets
  }

  for unreal in [
    plain.with_target(sealed, "D4"),
    plain.with_target(sealed + 1, "C4"),
    plain.with_target(dent, "C4"),
    plain.with_target(cell_at(5, 5), "C4"),
    plain.with_target(open, "C6"),  // It would have been held.
    Snapshot { ..plain.with_target(open, "A5"), held: [open] },
  ] {
    expect read(json.encode(unreal)) is none
  }

  // These are C4, B3, and the notes just past each end of the scale.
  text = json.encode(plain.with_target(sealed, "C4"))
  for number in [60, 59, 21, 89] {
    expect (read(text.replace("[{sealed},60]", "[{sealed},{number}]")) is none) == (number != 60)
  }
}

test "a cave that has lost a tie for the last voice comes back still waiting at its target" {
  (land, ids) = with_sealed_caves(tunnelled(List.filled(17, 40)))
  var (left, _) = read(json.encode(save_of(land, drips: [over_summit], settings: fierce)))
    else panic("it was refused")
  for id in ids[..17].reversed() { left.set_target(id, note("C6")) }
  expect left.erosion.land.held.size == 16 and left.erosion.land.targets.size == 1
  expect reloaded(left).erosion.land == left.erosion.land
}

test "targets come back at any moment of a mountain's life, through joins and arrivals" {
  set_time_limit(5m)
  var left = World(each(u32(12), 4)), saved = 0, held = 0
  for round in 0..8 {
    run(edit left, 3)
    for id, cave in copy left.erosion.land.caves.by_id {
      // A sealed cave needs room to break out.
      offer = scale.notes.filter(it => left.erosion.land.offers(id, it))
      chosen = offer.get(if cave.mouth is none { 5 } else { 1 }) else continue
      if (id + round) % 3 == 0 { left.set_target(id, chosen) }
    }

    saved += left.erosion.land.targets.size
    held += left.erosion.land.held.size
    expect reloaded(left).erosion.land == left.erosion.land
  }

  expect saved > 10 and held > 0
}

test "a save that's cut short, or has a number out of range, is refused" {
  text = json.encode(small_save())
  for size in [0, 1, text.size / 2, text.size - 1] { expect read(text.first_bytes(size)) is none }
  for (real, unreal) in [
    (`"strength":10`, `"strength":11`),
    (`"rate":120`, `"rate":121`),
    (`"wind":80`, `"wind":-1`),
    ("[1,19993]", "[1,20001]"),
    ("[1,19993]", "[-1,0],[2,19993]"),
    (`"drips":[41800]`, `"drips":[89856]`),
  ] {
    expect text.contains(real) and read(text.replace(real, unreal)) is none
  }
}

// It's written out, since a change to the geology or the format mustn't lose people's mountains.
test "a mountain that the first version saved still opens" {
  (found, settings) = read(first_version) else panic("it was refused")
  expect found.choir.voices.map(voice => scale.name(voice.pitch)) == ["C5"]
  expect found.erosion.land.held.size == 1 and found.erosion.drips.all.size == 3
  expect settings == Settings {} and found.erosion.land.targets.is_empty()
}

const first_version: Str = embed "samples/first_version.json"

// All the rock that can dissolve is gone, or is half eaten with no two neighbors alike, or is cut
// into as many caves as there can be.
test "the largest saves come back, and fit in a fifth of a browser's storage" {
  set_time_limit(5m)
  kind = each("hollow", "half eaten", "sieve")
  var land = untouched()
  for cell in 0..grid.cell_count {
    is_hole = kind == "hollow" or (kind == "sieve" and (grid.row(cell) + cell) % 2 == 0)
    _ = land.etch(cell, if is_hole { mountain.solid } else { i32(1 + cell % 9_000) })
  }

  text = json.encode(save_of(land, drips: [over_summit], settings: fierce))
  var (found, _) = read(text) else panic("it was refused")
  expect text.size < 1_000_000 and found.erosion.land == land and write(found, fierce) == text
  run(edit found, 1)
}

test "a honeycomb of caves that all have targets comes back, and no two of them join" {
  set_time_limit(5m)
  var land = untouched()
  for cell in 0..grid.cell_count {
    if grid.column(cell) % 7 > 0 and grid.row(cell) % 5 > 0 { _ = land.etch(cell, mountain.solid) }
  }

  for id in land.caves.by_id.keys() { land.set_target(id, note("C1")) }
  var (found, _) = read(json.encode(save_of(land, drips: [over_summit], settings: fierce)))
    else panic("it was refused")
  expect land.targets.size > 800 and found.erosion.land == land
  run(edit found, 5)
  expect found.erosion.land.rock != land.rock
    and found.erosion.land.targets.size == land.targets.size
}
