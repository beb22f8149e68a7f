// Which cave a person means, while tuning, and the chime that it gives.
import shading { Vec2 }
import ./caves { CaveId, Caves, smallest_chamber }
import ./grid { Cell }

pub type Way = next | previous

// The cave that's under a tap, or else the nearest within reach. Dents don't count.
pub fn near(caves: Caves, at: Vec2, reach: F32) -> CaveId? {
  var nearest: CaveId? = none, least = reach
  for cell in 0..grid.cell_count {
    if caves.volume_at(cell) < smallest_chamber { continue }

    // This is to the cell's edge, so it's 0 for the one that's under the tap.
    gap = ((grid.center(cell) - at).abs() - 0.5).max(Vec2.zero()).length()
    if gap <= least { (nearest, least) = (caves.owners[cell], gap) }
  }

  nearest
}

// Keys go through the caves from left to right, and round again.
pub fn step(caves: Caves, from: CaveId?, way: Way) -> CaveId? {
  var ids = caves.by_id.keys()
    .filter(id => caves.by_id[id].volume >= smallest_chamber)
    .sorted_by(id => (grid.column(id), id))
  if way == :previous { ids.reverse() }
  k = ids.find_where(id => from == id) else return ids.first()
  ids[(k + 1) % ids.size]
}

// `serial` counts up, which tells a new chime from one that has only moved.
pub data Chime { serial: Int, cave: CaveId, pitch: Int, mouth: Cell }

// The picked cave, and its chime while that lasts. To knock on a cave is to ask it for a chime, and
// each knock takes the next serial number.
pub type Pick {
  pub readonly cave: CaveId? = none,
  pub readonly chime: Chime? = none,
  pub readonly last_serial: Int = 0,
}
  // No cave chimes but the picked one.
  claim if @chime is some(chime) { @cave == chime.cave and chime.serial == @last_serial }
  // Only a knock starts a chime, or strikes one again.
  claim every method except [knock] {
    @last_serial == old @last_serial and (@chime is none or old @chime is not none)
  }

pub fn Pick.new() -> Pick {
  claim result.cave is none and result.chime is none

  Pick {}
}

pub fn Pick.choose(edit self, cave: CaveId?) {
  claim @cave == cave and @chime is none

  (@cave, @chime) = (cave, none)
}

pub fn Pick.hush(edit self) {
  claim @cave == old @cave and @chime is none

  @chime = none
}

// A sealed cave stays silent, even to a knock.
pub fn Pick.knock(edit self, caves: Caves) {
  claim (@chime is not none) == (old @cave is some(id) and caves.pitch_at(id) is not none)
  claim @last_serial == old @last_serial + 1 and @is_true_to(old self, caves)

  @last_serial += 1
  id = CaveId(caves.owners[@cave else return])
  (@cave, @chime) = (id, chime_of(caves, id, @last_serial))
}

// A cave's id is one of its cells, so this follows the cave through a join.
pub fn Pick.follow(edit self, caves: Caves) {
  claim @is_true_to(old self, caves)
  claim if old @chime is some(chime) and caves.pitch_at(chime.cave) is not none {
    @chime is not none
  }

  id = CaveId(caves.owners[@cave else return])
  (@cave, @chime) = (id, if @chime is none { none } else { chime_of(caves, id, @last_serial) })
}

// The same cave is picked, or the one that it has become. Any chime is at that cave's pitch.
pub spec fn Pick.is_true_to(self, earlier: Pick, caves: Caves) -> Bool {
  match earlier.cave {
    none => @cave is none
    some(cell) => @cave is some(id)
      and id == caves.owners[cell]
      and if @chime is some(chime) {
        caves.pitch_at(cell) == chime.pitch and caves.at(cell)?.mouth == chime.mouth
      }
  }
}

fn chime_of(caves: Caves, id: CaveId, serial: Int) -> Chime? {
  cave = caves.by_id[id]
  Chime { serial, cave: id, pitch: try cave.pitch(), mouth: try cave.mouth }
}
