import ./grid { Cell, cell_at }
import ./helpers { note, quarry, room }
import ./mountain { Mountain }

const fierce = Settings { strength: 10, rate: 120 }

// It has no drips. This is for other modules' tests too, which can't put a World together.
pub fn world_on(take land: Mountain) -> World {
  resumed = Choir.resume(land.caves, land.held)
  World { seed: 0, rocks: Geology(0), erosion: erosion.without_cracks(land), choir: resumed }
}

// Six drips hang in a row, leftward from this cell.
fn world_of(take land: Mountain, drip: Cell) -> World {
  var world = world_on(land)
  for k in 0..6 { world.erosion.drips.hang(grid.shifted(drip, -k, 0)) }
  world
}

fn run(edit world: World, seconds: Int, settings: Settings = fierce) -> List<News> {
  var news = List<News>()
  for _ in 0..seconds * 60 { news.append(world.step(settings)) }
  news
}

fn World.size_of(self, cell: Cell) -> Int { @erosion.land.caves.volume_at(cell) }

fn World.holds(self, cell: Cell) -> Bool {
  @erosion.land.held.has(@erosion.land.caves.owners[cell])
}

fn World.target_of(self, cell: Cell) -> Note? { @erosion.land.target_at(cell) }

fn in_tune(name: Str) -> List<News> { [:in_tune(note(name))] }

const open = cell_at(1, 10)
const sealed = cell_at(2, 10)

// A cave with six drips in it, which can grow downward to `most` cells.
fn growing(id: Cell, size: Size, most: Size = 1000) -> World {
  cells = room(grid.column(id), 10, most)
  world_of(quarry(cells[..size], cells[size..]), id + 12)
}

test "a cave is held at the first size that rests on its target, and can go on once it's let go" {
  var world = growing(open, 250)
  expect world.set_target(open, note("F4")).is_empty()
  expect run(edit world, 10) == in_tune("F4")
  expect world.size_of(open) == 311 and world.holds(open) and world.target_of(open) is none

  world.toggle_hold(open)
  expect run(edit world, 10).is_empty() and world.size_of(open) > 401 and not world.holds(open)
}

test "a cave that's one cell short is still sliding, and isn't held" {
  var world = growing(open, 250, most: 310)
  world.set_target(open, note("F4"))
  expect run(edit world, 20).is_empty() and world.size_of(open) == 310
  expect not world.holds(open) and world.target_of(open) == note("F4")
}

test "a cave that's given the note that it rests on is held at once, or stays held" {
  var world = growing(open, 120)
  for _ in 0..2 {
    expect world.set_target(open, note("D5")) == in_tune("D5")
    expect world.erosion.land.held == [open] and world.target_of(open) is none
  }
}

test "a name that's tapped on the way holds its cave there, with no target" {
  var world = growing(open, 456, most: 600)
  world.toggle_hold(open)
  world.set_target(open, note("A3"))
  expect not world.holds(open) and run(edit world, 30).is_empty() and world.size_of(open) == 600
  expect world.toggle_hold(open).is_empty() and world.holds(open) and world.target_of(open) is none
  expect scale.name(world.choir.voices[0].pitch) == "C4"
}

// An open cave of 250 cells is given F4, and one cell of its floor parts it from a sealed one.
fn over_a_cave_of(size: Size) -> World {
  var world = world_of(quarry(room(1, 10, 250) + room(5, 24, size), [cell_at(5, 23)]), open + 7)
  world.set_target(open, note("F4"))
  world
}

test "a join that reaches the target is held" {
  var world = over_a_cave_of(150)
  expect run(edit world, 20) == in_tune("F4") and world.size_of(open) == 401 and world.holds(open)
}

test "a wall stands under the fiercest acid, and costs it nothing, until the target is dropped" {
  var world = over_a_cave_of(151)
  rock = world.erosion.land.rock
  expect run(edit world, 20).is_empty() and world.erosion.land.rock == rock
  expect world.erosion.drops.all(drop => drop.potency % 30 == 0)  // They have only faded.

  world.set_target(open, none)
  expect run(edit world, 20).is_empty() and world.size_of(open) == 402 and not world.holds(open)
}

test "a sealed cave stops at its target's largest size, and goes on to a lower note" {
  var world = growing(sealed, 240)
  for (name, size) in [("G4", 301), ("F4", 401)] {
    expect world.set_target(sealed, note(name)).is_empty() and run(edit world, 20).is_empty()
    expect world.size_of(sealed) == size and world.target_of(sealed) == note(name)
    expect not world.holds(sealed) and world.choir.voices.is_empty()
  }
}

test "a sealed cave is held when it opens, or sounds from then until it arrives" {
  (name, opens_at, held_at) = each(("G4", 260, 260), ("F4", 305, 311))

  // Only the cliff's face can dissolve, so the next cell to go opens the cave.
  face = List.filled_by(12, k => cell_at(1, 10 + k))
  var world = world_of(quarry(room(2, 10, opens_at - 1), face), sealed + 5), news = List<News>()
  world.set_target(sealed, note(name))
  for _ in 0..600 {
    if world.size_of(sealed) < opens_at { news.append(world.step(fierce)) }
  }

  expect world.size_of(sealed) == opens_at and world.choir.voices.size == 1
  expect world.holds(sealed) == (opens_at == held_at)
  expect news + run(edit world, 10) == in_tune(name)
  expect world.size_of(sealed) == held_at and world.holds(sealed)
}

// Sixteen tunnels of 30 cells are held, so a cave of 240 cells has to wait.
fn crowded() -> World {
  tunnels = List.filled_by(16, k => List.filled_by(30, x => cell_at(1 + x, 100 + k * 2)))
  cells = room(1, 10, 1000)
  var land = quarry(tunnels.flat_map(it => it) + cells[..240], cells[240..])
  for tunnel in tunnels { land.toggle_hold(tunnel[0]) }
  world_of(land, open + 12)
}

test "a cave that's waiting for a voice grows while its target has room, and is held once it's heard" {
  var world = crowded()
  expect world.set_target(open, note("G4")).is_empty() and run(edit world, 20).is_empty()
  expect world.size_of(open) == 301 and not world.holds(open)

  tunnel = cell_at(1, 100)
  news = if each(true, false) {
    world.toggle_hold(tunnel)
  } else {
    world.set_target(tunnel, note("C6"))
  }

  expect news == in_tune("G4") and world.holds(open) and not world.holds(tunnel)
}

test "a small held cave that's given its own note doesn't lose its voice to one that's waiting" {
  var world = crowded()
  tunnel = cell_at(1, 100)
  expect world.set_target(tunnel, note("D6")) == in_tune("D6") and world.holds(tunnel)
}

test "the first mountain's first voice is held at A4 by the 20th second, and stays there" {
  set_time_limit(2m)
  var world = World(first_seed)
  _ = run(edit world, 10, Settings {})
  [voice] = copy world.choir.voices else panic("it has one voice")
  expect scale.name(voice.pitch) == "D5"
  world.set_target(voice.id, note("A4"))
  expect run(edit world, 10, Settings {}) == in_tune("A4") and world.size_of(voice.id) == 175
  expect run(edit world, 60, Settings {}).all(item => item is :merger(_))
  expect world.size_of(voice.id) == 175 and world.holds(voice.id)
}

// The sums were taken before there were any targets.
test "a mountain with no targets is carved exactly as it was" {
  set_time_limit(5m)
  (seed, settings, sums) = each(
    (u32(12), Settings {}, (50_208_524_964_586, 1_827_431_596_622)),
    (u32(4), fierce, (43_183_041_267_340, 4_997_370_950_890)),
  )
  var world = World(seed)
  for second in 0..60 {
    for _ in 0..60 { _ = world.step(settings) }
    if second == 30 { world.toggle_hold(world.choir.voices[0].id) }
  }

  var rock = 0
  for cell, left in world.erosion.land.rock { rock += cell * left }
  expect (rock, world.erosion.drops.sum(drop => drop.cell * drop.potency)) == sums
}
