import ./grid { cell_at }
import ./helpers { Move, make_moves }
import ./mountain { Ground }
import ./world { World }

// Flat ground from row 50, with a cave in row 80.
fn plateau() -> World {
  var land = Mountain(List.filled_by(grid.cell_count, cell => if grid.row(cell) < 50 {
    Ground.sky
  } else {
    Ground.stone(1)
  }))

  for x in 0..grid.width { _ = land.etch(cell_at(x, 80), mountain.solid) }
  world.world_on(land)
}

fn after(moves: [Move]) -> List<Cell> {
  var played = plateau()
  make_moves(edit played, moves)
  played.erosion.drips.all.map(drip => drip.cell)
}

fn press(x: F32, y: F32) -> Move { :press(vec2(x, y), 4) }

test "a drip hangs where it's put in the sky or a cave, and over the ground if it's put on rock" {
  expect after([press(30, 9), :tap, press(60, 80), :tap, press(90, 120), :tap])
    == [cell_at(30, 9), cell_at(60, 80), cell_at(90, 37)]
}

test "a drip can be dragged, or tapped away" {
  expect after([press(30, 9), :tap, press(60, 9), :tap, press(32, 9), :drag(vec2(99, 5))])
    == [cell_at(60, 9), cell_at(99, 5)]
  expect after([press(30, 9), :tap, press(60, 9), :tap, press(32, 9), :tap]) == [cell_at(60, 9)]
}

test "a seventh drip takes the place of the first" {
  hung = after(List.filled_by(7, k => press(F32(30 + k * 10), 9)))
  expect hung == List.filled_by(6, k => cell_at(40 + k * 10, 9))
}

test "keys add, move and remove drips" {
  expect after([press(30, 9), :key(:nudge(:right)), :key(:add), :key(:add), :key(:remove)])
    == [cell_at(34, 37), cell_at(152, 37)]
  expect after([:key(:add), :key(:add), :key(:clear)]) == []
}

test "keys move a drip along a cave, and out through its roof but not its floor" {
  expect after([press(60, 80), :key(:nudge(:left)), :key(:nudge(:below))]) == [cell_at(56, 80)]
  expect after([press(60, 80), :key(:nudge(:above)), :key(:nudge(:above))]) == [cell_at(60, 45)]
}

test "whatever a person does, no drip hangs in rock" (moves: List<Move>) {
  expect after(moves).all(cell => grid.row(cell) < 50 or grid.row(cell) == 80)
}

test "a press at a place that isn't a number keeps to the margin, as a saved drip has to" {
  expect after([press(F32(-1).sqrt(), 9)]) == [cell_at(20, 9)]
}

test "a tap on the rock far below a drip doesn't take it down" {
  expect after([press(90, 37), :tap, press(92, 190), :tap]) == [cell_at(90, 37), cell_at(92, 37)]
}

test "a drip in a narrow cave can be tapped where it overlaps the rock" {
  expect after([press(60, 80), :tap, press(60, 78), :tap]) == []
}

test "of two drips under a finger, a tap takes down the one that it's on" {
  hung = after([press(60, 9), :tap, press(70, 9), :drag(vec2(63, 9)), press(60, 9), :tap])
  expect hung == [cell_at(63, 9)]
}

// These are above the grid, in the sky, in the rock, in the cave and beside it.
const rows_to_press: [F32; 8] = [-90, 0, 3, 37, 60, 78, 80, 190]

type Across = Int where 10 <= it <= 30
type Down = Int where 0 <= it < 8

test "a tap takes down the nearest drip under the finger, or else adds one" (
  taps: List<(Across, Down)>,
) {
  var played = plateau()
  for (across, down) in taps {
    at = vec2(F32(across), rows_to_press[down])
    gaps = gaps_from(at, played.erosion.drips)
    make_moves(edit played, [press(at.x, at.y), :tap])
    if gaps.any(gap => gap <= 4) {
      expect gaps_from(at, played.erosion.drips) == gaps[1..]
    } else {
      expect played.erosion.drips.all.size == min(gaps.size + 1, most_drips)
    }
  }
}

fn gaps_from(at: Vec2, drips: Drips) -> List<F32> {
  drips.all.map(drip => (grid.center(drip.cell) - at).length()).sorted()
}
