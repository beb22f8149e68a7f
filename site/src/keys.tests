import shading { vec2 }
import test_tabs { wait }
import ./drips { Drips }
import ./grid { Cell, cell_at }
import ./helpers { twin }
import ./looking { color_at, is_green, is_white, look }
import ./mountain { Ground, Mountain }
import ./visiting { open_mountain, tap }

type Left = Int where 20 <= it <= 40
type Top = Int where 20 <= it <= 60
type Height = Int where 1 <= it <= 9

// A cave that's four cells wide, which is narrower than a drip is drawn.
data Room { left: Left, top: Top, height: Height }

fn plateau_with(rooms: [Room]) -> Mountain {
  var land = Mountain(List.filled_by(grid.cell_count, cell => if grid.row(cell) < 20 {
    Ground.sky
  } else {
    Ground.stone(1)
  }))

  for room in rooms {
    for y in room.top..room.top + room.height {
      for x in room.left..room.left + 4 { _ = land.etch(cell_at(x, y), mountain.solid) }
    }
  }

  land
}

// Every place to which some run of keys takes one drip, while the others stay where they are.
fn places_reached(land: Mountain, hung: Drips, which: Size) -> List<Cell> {
  others = hung.all.filter(drip => drip != hung.all[which])
  var untried: List<Drips> = [hung], seen = Set.of([hung.all]), places = List<Cell>()
  while untried.pop() is some(before) {
    for command in commands {
      :drips(gesture) = command.id else continue
      var after = before
      after.follow(gesture, land)
      if after.all.size != hung.all.size or seen.has(after.all) { continue }
      [moved] = after.all.filter(drip => not others.has(drip)) else continue
      if not others.all(drip => after.all.has(drip)) { continue }

      places.push(moved.cell)
      _ = seen.add(after.all)
      untried.push(after)
    }
  }

  places
}

type Which = Int where 0 <= it < 3

test "keys can take any drip into any cave, and never into rock" (
  first: Room,
  second: Room,
  which: Which,
) {
  land = plateau_with([first, second])
  var hung = Drips()
  for x in [50, 61, 72] { hung.hang(cell_at(x, 5)) }
  places = places_reached(land, hung, which)
  expect places.all(cell => land.is_air(cell))
  for room in [first, second] {
    cave = land.caves.owners[cell_at(room.left, room.top)]
    expect places.any(cell => land.caves.owners[cell] == cave)
  }
}

test "keys add a drip, move it either way and take it down" with test_tabs {
  set_time_limit(40m)
  land = twin(0).land
  places = [F32(314), 326, 338].map(x => grid.center(drips.over_ground(land, x)) + vec2(1, 1))
  tab = open_mountain()
  tab.type("Drip rate", "0")
  var seen = List<Text>()
  for keys in ["cw", "ddd", "aaaaaa", "s"] {
    for key in keys.chars { tab.press("{key}") }
    look(tab)
    seen.push(places.map(place => if is_green(color_at(tab, place)) { "o" } else { "-" }).join(""))
  }

  expect seen == ["-o-", "--o", "o--", "---"]
}

test "keys lower a drip into a cave, and take down one that isn't the newest" with test_tabs {
  set_time_limit(40m)
  erosion = twin(12)
  (summit, east) = (erosion.drips.all[0].cell, erosion.drips.all[2].cell)
  var roof = east
  while not erosion.land.caves.is_hollow(roof) { roof = grid.beside(roof, :below) }
  places = [summit, east, grid.shifted(roof, 0, 4)].map(cell => grid.center(cell) + vec2(1, 0))

  // Once the acid has gone, only the drips are green.
  tab = open_mountain()
  wait(11.8s)
  tab.type("Drip rate", "0")
  wait(25s)
  var seen = List<Text>()
  for keys in ["fffff", "rrrrr", "es"] {
    for key in keys.chars { tab.press("{key}") }
    look(tab)
    seen.push(places.map(place => if is_green(color_at(tab, place)) { "o" } else { "-" }).join(""))
  }

  expect seen == ["o-o", "oo-", "-o-"]

  // A ring marks the drip that the keys will move, until the pointer takes over.
  marker = grid.center(east) + vec2(6.5, 0)
  expect is_white(color_at(tab, marker))
  tap(tab, vec2(270, 30))
  look(tab)
  expect not is_white(color_at(tab, marker)) and not is_white(color_at(tab, vec2(277, 30.5)))
}
