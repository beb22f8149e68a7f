// These run the shader's function on the CPU. The picture blends it from one cell to the next.
import ./grid { cell_at }
import ./mountain { solid }

data Section { rock: List<Rock>, ground: List<F32> }

// The sky is the first ten columns.
fn cliff() -> Section {
  var section = Section {
    rock: List.filled(grid.cell_count, Rock(solid)),
    ground: List.filled(grid.cell_count, F32(1)),
  }

  for y in 0..grid.height {
    for x in 0..10 {
      (section.rock[cell_at(x, y)], section.ground[cell_at(x, y)]) = (0, 0)
    }
  }

  section
}

fn Section.at(self, x: Int, y: Int) -> F32 {
  solidity_at(@rock, @ground, grid.center(cell_at(x, y)))
}

test "the narrowest mouth that lets the wind in is drawn open" {
  var section = cliff()
  for x in 10..40 { section.rock[cell_at(x, 10)] = 0 }
  for x in 9..40 { expect section.at(x, 10) < edge_solidity }
}

test "a slanting wall is drawn for as long as it stands" {
  var section = cliff()
  for y in 20..30 {
    for x in 20..30 {
      section.rock[cell_at(x, y)] = if x == y { solid / 4 } else { 0 }
    }
  }

  expect section.at(25, 25) > edge_solidity
}

// These are for a patch of four cells by four.
type SkyDepth = Int where 0 <= it <= 2
type Remains = Rock?

test "rock and air are drawn where they are, and air joins up only along an edge" (
  skyline: [SkyDepth; 4],
  patch: [Remains; 16],
) {
  var section = cliff()
  for k, remains in patch {
    cell = cell_at(20 + k % 4, 20 + k / 4)
    is_sky = k / 4 < skyline[k % 4]
    section.rock[cell] = if is_sky { 0 } else { remains else 0 }
    if is_sky { section.ground[cell] = 0 }
  }

  for k in 0..16 {
    (x, y) = (20 + k % 4, 20 + k / 4)
    cell = cell_at(x, y)
    if section.rock[cell] > 0 { expect section.at(x, y) > edge_solidity }

    // A cave's cell is drawn as air, and so is any sky that it opens onto.
    if section.rock[cell] == 0 and section.ground[cell] == 1 {
      for air in (grid.neighbors(cell)[..] + [cell]).filter(other => section.rock[other] == 0) {
        expect section.at(grid.column(air), grid.row(air)) < edge_solidity
      }
    }

    // Where two cells of air meet only at a corner, the corner is rock.
    square = [(x, y), (x + 1, y), (x, y + 1), (x + 1, y + 1)]
    is_air = square.map(((column, row)) => section.rock[cell_at(column, row)] == 0)
    if is_air[..] is [true, false, false, true] | [false, true, true, false] {
      var corner: F32 = 0
      for (column, row) in square { corner += section.at(column, row) / 4 }
      expect corner > edge_solidity
    }
  }
}
