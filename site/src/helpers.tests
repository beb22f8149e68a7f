// Builds caves, mountains and saves for the tests. Nothing here opens the page.
import shading { Vec2 }
import ./caves { CaveId, Caves }
import ./choir { Choir, Merger, Voice }
import ./drips { Gesture }
import ./erosion { Erosion }
import ./geology { Geology }
import ./grid { Cell, cell_at }
import ./mountain { Ground, Mountain }
import ./picking { Pick }
import ./pressing { Event, Press }
import ./runs
import ./scale { Note }
import ./snapshot { Snapshot }
import ./world { Settings, World }

// The sky is the first column, so the second is a cliff's face.
pub fn cliff() -> Caves {
  Caves(List.filled_by(grid.cell_count, cell => cell % grid.width == 0))
}

pub fn dig_room(edit caves: Caves, left: Int, top: Int, width: Int, height: Int) {
  for y in top..top + height {
    for x in left..left + width { caves.dig(grid.cell_at(x, y)) }
  }
}

// Moves a choir on by a step, as a world does.
pub fn sing(edit choir: Choir, caves: Caves, wind: F32, held: [CaveId] = []) -> List<Merger> {
  mergers = choir.advance(caves, wind)
  choir.regroup(caves, held)
  mergers
}

pub fn note(name: Str) -> Note {
  scale.notes.first_where(it => scale.note_name(it) == name) else panic("it isn't in the scale")
}

// This many cells, in rows of 20.
pub fn room(left: Int, top: Int, size: Size) -> List<Cell> {
  List.filled_by(size, k => cell_at(left + k % 20, top + k / 20))
}

// A cliff like that one, in which `hollows` have been dug and only `soft` can dissolve.
pub fn quarry(hollows: [Cell], soft: [Cell]) -> Mountain {
  var ground = List.filled_by(grid.cell_count, cell => if grid.column(cell) == 0 {
    Ground.sky
  } else {
    Ground.stone(0)
  })

  for cell in hollows + soft { ground[cell] = :stone(250) }
  var land = Mountain(ground)
  for cell in hollows { _ = land.etch(cell, mountain.solid) }
  land
}

// The first mountain, before any acid.
pub fn untouched() -> Mountain { Mountain(Geology(world.first_seed).ground()) }

// Digs a room in the first mountain, and returns its id. An open one is in the west side, and a
// sealed one is under the summit.
pub fn carve(edit land: Mountain, top: Int, size: Size, is_open: Bool) -> Cell {
  var id = grid.cell_at(if is_open { 0 } else { 200 }, top)
  while land.is_sky(id) { id += 1 }
  for cell in room(grid.column(id), top, size) { _ = land.etch(cell, mountain.solid) }
  expect land.caves.volume_at(id) == size
  id
}

// The first mountain with tunnels of these lengths in its west side, of which the first few are
// held.
pub fn tunnelled(lengths: [Int], held: Int = 0) -> Mountain {
  var land = untouched()
  for k, length in lengths {
    var mouth = cell_at(0, 110 + k * 4)
    while land.is_sky(mouth) { mouth += 1 }
    for cell in mouth..mouth + length { _ = land.etch(cell, mountain.solid) }
    if k < held { land.toggle_hold(mouth) }
  }

  land
}

// A save of the first mountain, once it has been carved like this.
pub fn save_of(land: Mountain, drips: [Cell] = [], settings: Settings = Settings {}) -> Snapshot {
  Snapshot {
    seed: world.first_seed,
    rock: runs.pack(land.rock),
    caves: land.caves.by_id,
    held: land.held,
    targets: land.targets,
    drips,
    settings,
  }
}

// The same mountain as the page's, after as many seconds. It says where to look or tap.
pub fn twin(seconds: Int) -> Erosion {
  var erosion = World(world.first_seed).erosion
  usual = Settings {}
  for _ in 0..seconds * 60 { erosion.step(usual.rate, usual.strength) }
  erosion
}

// The highest on the mountain comes first.
pub fn voices_of(erosion: Erosion) -> List<Voice> {
  var choir = Choir()
  _ = sing(edit choir, erosion.land.caves, 1)
  choir.voices.sorted_by(voice => voice.shape.heart().y)
}

// The middle of the easternmost cave that sounds this note when that mountain is a minute old.
pub fn heart_after_a_minute(name: Str) -> Vec2 {
  voices_of(twin(60))
      .filter(voice => scale.name(voice.pitch) == name)
      .map(voice => voice.shape.heart())
      .max_by(heart => heart.x)
    else panic("no cave sounds that note")
}

// The cells along a cave's walls are left out, since the rock's smoothed edge runs through them.
pub fn places_in(erosion: Erosion, id: Int) -> List<Vec2> {
  owners = erosion.land.caves.owners
  List
    .filled_by(grid.cell_count, cell => cell)
    .filter(cell => owners[cell] == id and grid.neighbors(cell).all(other => owners[other] == id))
    .map(cell => grid.center(cell))
}

pub fn largest_sealed_cave(erosion: Erosion) -> List<Vec2> {
  caves = erosion.land.caves.by_id
  sealed = caves.keys().filter(id => caves[id].mouth is none)
  places_in(erosion, sealed.max_by(id => caves[id].volume) else panic("no cave is sealed"))
}

// Something that a person does to the drips. The pointer's usual events have cases of their own, so
// that generated moves often put them together.
pub type Move = press(at: Vec2, reach: F32) | drag(Vec2) | tap | other(Event) | key(Gesture)

pub fn make_moves(edit played: World, moves: [Move]) {
  var press = Press(), pick = Pick()
  for move in moves {
    event: Event = match move {
      :press(at, reach) => :down(at, reach)
      :drag(to) => :drag(to)
      :tap => :lift(true, false)
      :other(it) => it
      :key(gesture) => {
        played.handle_drips(gesture)
        continue
      }
    }

    played.handle_press(event, edit press, edit pick)
  }
}
