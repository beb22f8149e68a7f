// These run the shader's function on the CPU. The picture blends it from one cell to the next.
import ./grid { cell_at }
import ./mountain { solid }

data Section { rock: List<Rock>, ground: List<F32> }

// The sky is the first ten columns.
fn cliff() -> Section {
  var section = Section {
    rock: List.filled(grid.cell_count, Rock(solid)),
    ground: List.filled(grid.cell_count, F32(1)),
  }

  for y in 0..grid.height {
    for x in 0..10 {
      (section.rock[cell_at(x, y)], section.ground[cell_at(x, y)]) = (0, 0)
    }
  }

  section
}

fn Section.at(self, x: Int, y: Int) -> F32 {
  solidity_at(@rock, @ground, grid.center(cell_at(x, y)))
}

test "the narrowest mouth that lets the wind in is drawn open" {
  var section = cliff()
  for x in 10..40 { section.rock[cell_at(x, 10)] = 0 }
  for x in 9..40 { expect section.at(x, 10) < edge_solidity }
}

test "a slanting wall is drawn for as long as it stands" {
  var section = cliff()
  for y in 20..30 {
    for x in 20..30 {
      section.rock[cell_at(x, y)] = if x == y { solid / 4 } else { 0 }
    }
  }

  expect section.at(25, 25) > edge_solidity
}
