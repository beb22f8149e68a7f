// Which cave a person means, while tuning.
import shading { Vec2 }
import ./caves { CaveId, Caves, smallest_chamber }
import ./grid

pub type Way = next | previous

// The cave that's under a tap, or else the nearest within reach. Dents don't count.
pub fn near(caves: Caves, at: Vec2, reach: F32) -> CaveId? {
  var nearest: CaveId? = none, least = reach
  for cell in 0..grid.cell_count {
    if caves.volume_at(cell) < smallest_chamber { continue }

    // This is to the cell's edge, so it's 0 for the one that's under the tap.
    gap = ((grid.center(cell) - at).abs() - 0.5).max(Vec2.zero()).length()
    if gap <= least { (nearest, least) = (caves.owners[cell], gap) }
  }

  nearest
}

// Keys go through the caves from left to right, and round again.
pub fn step(caves: Caves, from: CaveId?, way: Way) -> CaveId? {
  var ids = caves.by_id.keys()
    .filter(id => caves.by_id[id].volume >= smallest_chamber)
    .sorted_by(id => (grid.column(id), id))
  if way == :previous { ids.reverse() }
  k = ids.find_where(id => from == id) else return ids.first()
  ids[(k + 1) % ids.size]
}
