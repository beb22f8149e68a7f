// Hairline cracks, which lead acid down through the hard beds and end in the chalk. They're too
// fine for the wind, so they neither open a cave nor join two.
import shading { Vec2, clamp, modulo, vec2 }
import ./dice { Dice }
import ./geology { Geology, chalk_thickness, cycle_thickness }
import ./grid

const segment_rows = 3

// A straight piece of a crack. `to` is lower than `from`, by at least as much as it's to one side.
pub data Segment { from: Vec2, to: Vec2 }

pub type Cracks { pub readonly segments: List<Segment>, pub readonly is_cracked: List<Bool> }
  where is_cracked.size == grid.cell_count

pub fn Cracks.of(take segments: List<Segment>) -> Cracks {
  var is_cracked = List.filled(grid.cell_count, false)
  for segment in segments {
    rows = (segment.to.y - segment.from.y).to_int_clamped(1, grid.height)
    for row in 0..=rows {
      is_cracked[grid.cell_under(segment.from.mix(segment.to, F32(row) / F32(rows)))] = true
    }
  }

  Cracks { segments, is_cracked }
}

pub fn Cracks.new(rocks: Geology, edit dice: Dice) -> Cracks {
  var segments = List<Segment>()
  for x in columns(11, edit dice) {
    // A crack in the surface leans into the hill.
    lean = clamp((rocks.skyline(x - 4) - rocks.skyline(x + 4)) * 0.05, -0.4, 0.4)
    segments.append(follow(rocks, vec2(x, rocks.skyline(x) - 1), lean, edit dice))
  }

  for bed in 1..6 {
    for x in columns(21, edit dice) {
      drain = chalk_floor(rocks, bed, x) else continue
      segments.append(follow(rocks, drain, dice.between(-0.6, 0.6), edit dice))
    }
  }

  Cracks.of(segments.filter(segment => segment.to.y < geology.bedrock_top(segment.to.x)))
}

// Places all across the grid, about `gap` apart.
fn columns(gap: Int, edit dice: Dice) -> List<F32> {
  List.filled_by(grid.width / gap, k => (F32(k) + dice.between(0.2, 0.8)) * F32(gap))
}

// A place just above the bottom of a bed of chalk, unless that's outside the mountain.
fn chalk_floor(rocks: Geology, bed: Int, x: F32) -> Vec2? {
  var at = vec2(x, 0)
  while rocks.depth(at) < F32(bed * cycle_thickness + chalk_thickness - 2) { at.y += 1 }
  if at.y > rocks.skyline(x) + 4 { at } else { none }
}

// A crack zigzags down until it's some way from its start, and well inside the chalk.
fn follow(rocks: Geology, start: Vec2, lean: F32, edit dice: Dice) -> List<Segment> {
  var segments = List<Segment>(), from = grid.center(grid.cell_under(start))
  while from.y < geology.bedrock_row - 8 {
    to = from + vec2(clamp(lean + dice.between(-0.8, 0.8), -0.95, 0.95), 1) * segment_rows
    segments.push(Segment { from, to })
    if segments.size >= 3 and 7 < modulo(rocks.depth(to), cycle_thickness) < 19 { break }
    from = to
  }

  segments
}
