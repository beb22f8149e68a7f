import ./caves { Caves }
import ./grid

// The sky is the first column, so the second is a cliff's face.
pub fn cliff() -> Caves {
  Caves(List.filled_by(grid.cell_count, cell => cell % grid.width == 0))
}

pub fn dig_room(edit caves: Caves, left: Int, top: Int, width: Int, height: Int) {
  for y in top..top + height {
    for x in left..left + width { caves.dig(grid.cell_at(x, y)) }
  }
}
