type Small = Int where 0 <= it <= 40
type Side = Int where 1 <= it <= 24

test "it finds a free place as near as any, and none only if there's none" (
  width: Side,
  height: Side,
  goal: (Small, Small),
  obstacles: List<(Small, Small, Side, Side)>,
) {
  (size, to) = (vec2(F32(width), F32(height)), vec2(F32(goal.0), F32(goal.1)))
  others = obstacles.map(((x, y, across, down)) => Plot {
    center: vec2(F32(x), F32(y)) * 0.75,
    size: vec2(F32(across), F32(down)) / 2,
  })

  var vacancy =
    Vacancy(size, Layout { size: vec2(22, 50), text_corner: vec2(0, 0), controls_top: 30.5 })
  for other in others { vacancy.keep_off(other) }
  free = List
    .filled_by(40 * 40, k => Plot { center: vec2(F32(k % 40), F32(k / 40)), size })
    .filter(plot => size.x / 2 <= plot.center.x <= 22 - size.x / 2)
    .filter(plot => size.y / 2 <= plot.center.y <= 30.5 - size.y / 2)
    .filter(plot => not others.any(other => other.overlaps(plot)))
  found = vacancy.nearest(to)
  expect found.map(plot => (plot.center - to).length())
    == free.map(plot => (plot.center - to).length()).min()
  if found is some(plot) { expect free.has(plot) }
}
