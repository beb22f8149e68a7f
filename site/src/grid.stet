// The slice through the mountain is a grid of cells, numbered in rows from the top left.
// Everything, drawing included, is measured in cells.
import shading { Vec2, vec2 }

pub const width = 416
pub const height = 216
pub const cell_count = width * height

pub type Cell = Int where 0 <= it < cell_count
pub type Side = above | below | left | right

pub fn column(cell: Cell) -> Int { cell % width }
pub fn row(cell: Cell) -> Int { cell / width }

// Past an edge, this is the nearest cell inside.
pub fn cell_at(x: Int, y: Int) -> Cell { y.clamp(0, height - 1) * width + x.clamp(0, width - 1) }

pub fn shifted(cell: Cell, across: Int, down: Int) -> Cell {
  cell_at(column(cell) + across, row(cell) + down)
}

pub fn center(cell: Cell) -> Vec2 { vec2(F32(column(cell)), F32(row(cell))) + 0.5 }

pub fn cell_under(at: Vec2) -> Cell {
  cell_at(at.x.to_int_clamped(0, width), at.y.to_int_clamped(0, height))
}

// At an edge, a cell is its own neighbor.
pub fn beside(cell: Cell, side: Side) -> Cell {
  claim touches(cell, result)

  match side {
    :above => if cell >= width { cell - width } else { cell }
    :below => if cell < cell_count - width { cell + width } else { cell }
    :left => if column(cell) > 0 { cell - 1 } else { cell }
    :right => if column(cell) < width - 1 { cell + 1 } else { cell }
  }
}

pub fn neighbors(cell: Cell) -> [Cell; 4] {
  claim every other: Cell { touches(cell, other) == (other == cell or result.has(other)) }

  [beside(cell, :above), beside(cell, :below), beside(cell, :left), beside(cell, :right)]
}

// Two cells touch if they share an edge, or are the same cell.
pub fn touches(a: Cell, b: Cell) -> Bool {
  (column(a) - column(b)).abs() + (row(a) - row(b)).abs() <= 1
}

pub spec fn is_within(a: Cell, b: Cell, reach: Int) -> Bool {
  (column(a) - column(b)).abs() <= reach and (row(a) - row(b)).abs() <= reach
}

expect beside(cell_at(5, 5), :above) == cell_at(5, 4)
expect beside(cell_at(5, 5), :right) == cell_at(6, 5)
expect not touches(cell_at(width - 1, 0), cell_at(0, 1))
