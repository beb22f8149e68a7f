import ./grid { cell_at }
import ./helpers { cliff }

test "a cave is silent until it reaches the sky" {
  var caves = cliff()
  for x in reverse 2..200 { caves.dig(cell_at(x, 5)) }
  expect caves.pitch_at(cell_at(50, 5)) is none

  caves.dig(cell_at(1, 5))
  expect caves.pitch_at(cell_at(50, 5)) == scale.pitch(199)
}

test "two notes become one deeper note when the wall between them goes" {
  var caves = cliff()
  for x in 1..=300 { caves.dig(cell_at(x, 5)) }
  for x in 1..=200 { caves.dig(cell_at(x, 7)) }
  expect caves.by_id.map((_, cave) => cave.pitch().map(scale.name)) == [some("G4"), some("A4")]

  caves.dig(cell_at(100, 6))
  expect caves.by_id.map((_, cave) => cave.pitch().map(scale.name)) == [some("D4")]
  expect caves.by_id.keys() == [cell_at(1, 5)]
}

// The slow, obvious way to find a cave.
fn reachable(dug: [Cell], start: Cell) -> List<Cell> {
  var found: List<Cell> = [start]
  while dug.first_where(cell => not found.has(cell) and found.any(other => touches(cell, other)))
      is some(next) {
    found.push(next)
  }

  found
}

type Near = Int where 1 <= it <= 5

test "caves are what a flood fill finds" (places: List<(Near, Near)>) {
  var caves = cliff(), dug = List<Cell>()
  for (x, y) in places {
    if dug.has(cell_at(x, y)) { continue }
    caves.dig(cell_at(x, y))
    dug.push(cell_at(x, y))
  }

  for cell in dug {
    cave = reachable(dug, cell)
    expect caves.volume_at(cell) == cave.size
    expect (caves.pitch_at(cell) is not none) == cave.any(other => grid.column(other) == 1)
  }
}
