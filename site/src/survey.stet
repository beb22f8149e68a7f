// Finds the shape of an open cave: where its rings should gather, and the way there from its mouth.
import shading { Vec2, vec2 }
import ./caves { Caves }
import ./grid { Cell, Side }

pub const route_size = 6

// `route` leads through the cave from its mouth to its heart, which is its roomiest part. `reach`
// is how far the heart is from the walls, across and down.
pub data Shape { route: [Vec2; route_size], reach: Vec2 }

pub fn Shape.mouth(self) -> Vec2 { @route[0] }
pub fn Shape.heart(self) -> Vec2 { @route[route_size - 1] }

pub fn Shape.ease_toward(edit self, goal: Shape, amount: F32) {
  for k in 0..route_size { @route[k] = @route[k].mix(goal.route[k], amount) }
  @reach = @reach.mix(goal.reach, amount)
}

pub fn Shape.of(caves: Caves, mouth: Cell) -> Shape {
  from_mouth = walk(caves, [mouth])
  heart = find_heart(caves, from_mouth.cells)
  path = from_mouth.path_to(heart)
  var route = [Vec2.zero(); route_size]
  for k in 0..route_size {
    route[k] = grid.center(path[(path.size - 1) * k / (route_size - 1)])
  }

  across = min(room(caves, heart, :left), room(caves, heart, :right))
  down = min(room(caves, heart, :above), room(caves, heart, :below))
  Shape { route, reach: vec2(min(across, down * 2), min(down, across * 1.5)) }
}

// The cell that's farthest from the walls. In a long hall, the middle breaks the tie.
fn find_heart(caves: Caves, cells: [Cell]) -> Cell {
  var middle = Vec2.zero()
  for cell in cells { middle += grid.center(cell) / F32(cells.size) }

  from_walls = walk(
    caves,
    cells.filter(cell => Side.all.any(side => not caves.is_hollow(grid.beside(cell, side)))),
  )
  cells.max_by(cell => F32(from_walls.steps[cell]) - (grid.center(cell) - middle).length() * 0.12)
    else panic("a cave has cells")
}

// How far it is from a cell's center to the wall on one side.
fn room(caves: Caves, from: Cell, side: Side) -> F32 {
  var cell = from, distance: F32 = 0.5
  loop {
    next = grid.beside(cell, side)
    if next == cell or not caves.is_hollow(next) { return distance }
    (cell, distance) = (next, distance + 1)
  }
}

// The cells that a walk through a cave reached. `steps` is 1 where it started, one more for each
// cell from there, and 0 where it never came.
data Walk { cells: List<Cell>, steps: List<i32> }

fn walk(caves: Caves, take starts: List<Cell>) -> Walk {
  var cells = starts, steps = List.filled(grid.cell_count, i32(0)), visited = 0
  for cell in cells { steps[cell] = 1 }
  while visited < cells.size {
    cell = cells[visited]
    visited += 1
    for side in Side.all {
      next = grid.beside(cell, side)
      if steps[next] > 0 or not caves.is_hollow(next) { continue }
      steps[next] = steps[cell] + 1
      cells.push(next)
    }
  }

  Walk { cells, steps }
}

// Of the shortest paths, this takes one that heads straight for the start.
fn Walk.path_to(self, end: Cell) -> List<Cell> {
  var path: List<Cell> = [end], cell = end
  while @steps[cell] > 1 {
    ways_back = grid.neighbors(cell).filter(next => @steps[next] == @steps[cell] - 1)
    cell = ways_back.min_by(next => (grid.center(next) - grid.center(@cells[0])).length())
      else panic("the walk came from somewhere")
    path.push(cell)
  }

  path.reversed()
}
