import ./grid { cell_at }
import ./helpers { note, quarry, room }

// The west cave is open, and the wall is the one cell between its first row and the east cave's.
const west = cell_at(1, 10)
const wall = cell_at(21, 10)
const east = cell_at(22, 10)

fn neighbors(west_size: Size, east_size: Size) -> Mountain {
  quarry(room(1, 10, west_size) + room(22, 10, east_size), [wall])
}

test "a wall goes if the joined cave still fits its target, and otherwise stands whole" {
  var fitting = neighbors(250, 150), tight = neighbors(250, 151)
  fitting.set_target(west, note("F4"))
  expect fitting.etch(wall, solid) == solid and fitting.caves.volume_at(west) == 401

  tight.set_target(west, note("F4"))
  expect tight.is_kept(wall) and tight.etch(wall, 1) == 0 and tight.rock[wall] == solid
}

test "a wall can dissolve again once its target is changed or dropped" {
  target = each(some(note("D4")), none)
  var land = neighbors(250, 151)
  land.set_target(west, note("F4"))
  land.set_target(west, target)
  expect land.etch(wall, solid) == solid and land.caves.volume_at(west) == 402
  expect land.target_at(west) == target
}

test "a joined cave has the target, whichever was the larger" {
  var land = neighbors(100, 200)
  land.set_target(each(west, east), note("C4"))
  _ = land.etch(wall, solid)
  expect land.caves.volume_at(west) == 301 and land.targets == Map.of_pairs([(east, note("C4"))])
}

test "two caves that both have targets never join" {
  var land = neighbors(100, 200)
  for id in [west, east] { land.set_target(id, note("C4")) }
  expect land.etch(wall, solid) == 0
}

test "only a cave of 24 cells or more takes a target, and only one that hasn't gone by" {
  var land = neighbors(720, 23)
  for (id, name) in [(west, "C4"), (east, "C1"), (west + 1, "C1"), (wall, "C1")] {
    land.set_target(id, note(name))
  }

  expect land.targets.is_empty() and neighbors(720, 24).offers(east, note("D6"))
  expect scale.notes.first_where(it => land.offers(west, it)) == note("A3")
}

test "a target lets a held cave go, and a hold drops the target" {
  var land = neighbors(456, 30)
  land.toggle_hold(west)
  land.set_target(west, none)
  expect land.held == [west]

  land.set_target(west, note("A3"))
  expect land.held.is_empty() and land.target_at(west) == note("A3")

  land.toggle_hold(west)
  expect land.held == [west] and land.targets.is_empty()
}

type Row = Int where 8 <= it <= 15
type Column = Int where 7 <= it <= 12
type High = Int where 0 <= it < 6

// The slow way to judge a cell is to dig it in a mountain that has no targets, and look.
test "rock is kept just when digging it would overshoot a target, or join two" (
  aims: [High?; 3],
  places: List<(Column, Row)>,
) {
  // Three caves of 27 cells surround a patch of soft rock.
  patch = List.filled_by(48, k => cell_at(7 + k % 6, 8 + k / 6))
  ids = [cell_at(4, 7), cell_at(13, 7), cell_at(8, 16)]
  hollows = ids.flat_map(id => List.filled_by(27, k => grid.shifted(id, k % 3, k / 3)))
  var land = quarry(hollows, patch), plain = quarry(hollows, patch).caves
  var aimed = List<(Cell, Note)>()
  for k, aim in aims {
    target = scale.notes[aim else continue]
    land.set_target(ids[k], target)
    aimed.push((ids[k], target))
  }

  for (x, y) in places {
    cell = cell_at(x, y)
    if plain.is_hollow(cell) { continue }
    var dug = plain
    dug.dig(cell)
    fits = aimed.all(
      ((id, target)) => scale.pitch(dug.volume_at(id)) > target * scale.semitone - 1000
    ) and Set.of(aimed.map(((id, _)) => dug.owners[id])).size == aimed.size
    expect land.etch(cell, solid) == if fits { solid } else { 0 }
    if fits { plain = dug }
    expect land.targets.size == aimed.size
      and aimed.all(((id, target)) => land.target_at(id) == target)
  }
}
