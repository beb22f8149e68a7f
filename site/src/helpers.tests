import ./caves { Caves }
import ./grid { Cell, cell_at }
import ./mountain { Ground, Mountain }
import ./scale { Note }

// The sky is the first column, so the second is a cliff's face.
pub fn cliff() -> Caves {
  Caves(List.filled_by(grid.cell_count, cell => cell % grid.width == 0))
}

pub fn dig_room(edit caves: Caves, left: Int, top: Int, width: Int, height: Int) {
  for y in top..top + height {
    for x in left..left + width { caves.dig(grid.cell_at(x, y)) }
  }
}

pub fn note(name: Str) -> Note {
  scale.notes.first_where(it => scale.note_name(it) == name) else panic("it isn't in the scale")
}

// This many cells, in rows of 20.
pub fn room(left: Int, top: Int, size: Size) -> List<Cell> {
  List.filled_by(size, k => cell_at(left + k % 20, top + k / 20))
}

// A cliff like that one, in which `hollows` have been dug and only `soft` can dissolve.
pub fn quarry(hollows: [Cell], soft: [Cell]) -> Mountain {
  var ground = List.filled_by(grid.cell_count, cell => if grid.column(cell) == 0 {
    Ground.sky
  } else {
    Ground.stone(0)
  })

  for cell in hollows + soft { ground[cell] = :stone(250) }
  var land = Mountain(ground)
  for cell in hollows { _ = land.etch(cell, mountain.solid) }
  land
}
