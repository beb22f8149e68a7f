// Finds a gap for a plot among those that are taken, whatever is behind it.
import shading { vec2 }
import ./plot { Plot }
import ./scene { Layout }

// The places for a plot of this size that have their centers `x` pixels across.
data Column { x: Int, width: Int, height: Int }

// It remembers the columns that have been searched in vain, since a crowd would search them again
// and again. So from one search to the next, `taken` may only grow.
pub type Gaps { full: Set<Column> = Set() }

pub fn Gaps.new() -> Gaps { Gaps {} }

// A crowded plot moves down if it can, or else up, or else aside. This is none if the window is
// full.
pub fn Gaps.find(edit self, home: Plot, taken: [Plot], layout: Layout) -> Plot? {
  if not taken.any(other => other.overlaps(home)) { return home }
  var middles: List<F32> = [home.center.x]
  for other in taken {
    apart = (home.size.x + other.size.x) / 2
    middles.extend([other.center.x - apart, other.center.x + apart])
  }

  (width, height) = (home.size.x.to_int_clamped(), home.size.y.to_int_clamped())
  for x in middles.sorted_by(x => (x - home.center.x).abs()) {
    start = Plot { ..home, center: vec2(x, home.center.y) }.within(layout)
    column = Column { x: start.center.x.to_int_clamped(), width, height }
    if @full.has(column) { continue }
    if gap_in_column(start, taken, layout) is some(plot) { return plot }
    _ = @full.add(column)
  }

  none
}

fn gap_in_column(start: Plot, taken: [Plot], layout: Layout) -> Plot? {
  others = taken.filter(
    other => (other.center.x - start.center.x).abs() < (other.size.x + start.size.x) / 2
  )
  var rows: List<F32> = [start.center.y]
  for other in others {
    apart = (start.size.y + other.size.y) / 2
    rows.extend([other.center.y - apart, other.center.y + apart])
  }

  rows
    .sorted_by(y => (y < start.center.y, (y - start.center.y).abs()))
    .map(y => Plot { ..start, center: vec2(start.center.x, y) }.within(layout))
    .first_where(plot => not others.any(other => other.overlaps(plot)))
}
