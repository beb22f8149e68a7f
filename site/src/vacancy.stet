// Finds the nearest free place for a plot of one size, anywhere above the controls.
import shading { Vec2, vec2 }
import ./plot { Plot }
import ./scene { Layout }

// From one pixel to another, including both.
data Span { first: Int, last: Int }

// Each row of pixels has the spans in which the plot's center may be.
pub type Vacancy { size: Vec2, rows: List<List<Span>> }

fn at_most(x: F32) -> Int { x.floor().to_int_clamped() }
fn at_least(x: F32) -> Int { x.ceil().to_int_clamped() }

pub fn Vacancy.new(size: Vec2, layout: Layout) -> Vacancy {
  across = Span { first: at_least(size.x / 2), last: at_most(layout.size.x - size.x / 2) }
  (top, bottom) = (at_least(size.y / 2), at_most(layout.controls_top - size.y / 2))
  rows = List.filled_by(max(bottom + 1, 0), y => {
    if y >= top and across.first <= across.last { [across] } else { List<Span>() }
  })

  Vacancy { size, rows }
}

// Rules out each place where the plot would overlap this one.
pub fn Vacancy.keep_off(edit self, other: Plot) {
  reach = (@size + other.size) / 2
  (left, right) = (at_most(other.center.x - reach.x), at_least(other.center.x + reach.x))
  (above, below) = (at_most(other.center.y - reach.y), at_least(other.center.y + reach.y))
  for y in max(above + 1, 0)..min(below, @rows.size) {
    if not @rows[y].any(span => span.last > left and span.first < right) { continue }
    @rows[y] = @rows[y].flat_map(
      span => [
        Span { ..span, last: min(span.last, left) },
        Span { ..span, first: max(span.first, right) },
      ].filter(part => part.first <= part.last)
    )
  }
}

pub fn Vacancy.nearest(self, to: Vec2) -> Plot? {
  (goal_x, goal_y) = (at_most(to.x), at_most(to.y))
  var best: Plot? = none, least = Int.max_value()
  for y, spans in @rows {
    for span in spans {
      x = goal_x.clamp(span.first, span.last)
      gap = (x - goal_x).pow(2) + (y - goal_y).pow(2)
      if gap < least {
        (best, least) = (Plot { center: vec2(F32(x), F32(y)), size: @size }, gap)
      }
    }
  }

  best
}
