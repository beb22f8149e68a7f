import ./drips { Drips }
import ./grid { Cell, cell_at }
import ./mountain { Ground, Mountain }

type Left = Int where 20 <= it <= 40
type Top = Int where 20 <= it <= 60
type Height = Int where 1 <= it <= 9

// A cave that's four cells wide, which is narrower than a drip is drawn.
data Room { left: Left, top: Top, height: Height }

fn plateau_with(rooms: [Room]) -> Mountain {
  var land = Mountain(List.filled_by(grid.cell_count, cell => if grid.row(cell) < 20 {
    Ground.sky
  } else {
    Ground.stone(1)
  }))

  for room in rooms {
    for y in room.top..room.top + room.height {
      for x in room.left..room.left + 4 { _ = land.etch(cell_at(x, y), mountain.solid) }
    }
  }

  land
}

// Every place to which some run of keys takes one drip, while the others stay where they are.
fn places_reached(land: Mountain, hung: Drips, which: Size) -> List<Cell> {
  others = hung.all.filter(drip => drip != hung.all[which])
  var untried: List<Drips> = [hung], seen = Set.of([hung.all]), places = List<Cell>()
  while untried.pop() is some(before) {
    for command in commands {
      :drips(gesture) = command.id else continue
      var after = before
      after.follow(gesture, land)
      if after.all.size != hung.all.size or seen.has(after.all) { continue }
      [moved] = after.all.filter(drip => not others.has(drip)) else continue
      if not others.all(drip => after.all.has(drip)) { continue }

      places.push(moved.cell)
      _ = seen.add(after.all)
      untried.push(after)
    }
  }

  places
}

type Which = Int where 0 <= it < 3

test "keys can take any drip into any cave, and never into rock" (
  first: Room,
  second: Room,
  which: Which,
) {
  land = plateau_with([first, second])
  var hung = Drips()
  for x in [50, 61, 72] { hung.hang(cell_at(x, 5)) }
  places = places_reached(land, hung, which)
  expect places.all(cell => land.is_air(cell))
  for room in [first, second] {
    cave = land.caves.owners[cell_at(room.left, room.top)]
    expect places.any(cell => land.caves.owners[cell] == cave)
  }
}
