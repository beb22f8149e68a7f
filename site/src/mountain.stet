// The rock, and the caves in it. No other module can change either, except by `etch`.
import ./caves { Cave, CaveId, Caves, smallest_chamber }
import ./grid { Cell, cell_count }
import ./scale { Note }

// How much rock an untouched cell holds.
pub const solid = 20_000
pub type Rock = i32 where 0 <= it <= solid

// How much rock the weakest acid takes in a bite. At 0, the stone doesn't dissolve.
pub type Softness = u8

// What a cell is to begin with.
pub type Ground = sky | stone(Softness)

// The walls of the `held` caves are glazed with crystal, which keeps them at their notes. A cave
// that's in `targets` may grow only as far as that note.
pub type Mountain {
  pub readonly rock: List<Rock>,
  pub readonly softness: List<Softness>,
  pub readonly caves: Caves,
  pub readonly held: List<CaveId> = [],
  pub readonly targets: Map<CaveId, Note> = Map(),
} where rock.size == cell_count and softness.size == cell_count
  // The caves are exactly the cells under the skyline that have no rock left.
  claim every cell: Cell {
    @caves.is_hollow(cell) == (@rock[cell] == 0 and not @caves.is_sky[cell])
  }
  claim every cell: Cell {
    if @caves.is_sky[cell] { @rock[cell] == 0 }
  }
  // Stone that doesn't dissolve is whole.
  claim every cell: Cell {
    if @softness[cell] == 0 and not @caves.is_sky[cell] { @rock[cell] == solid }
  }
  // Hollows that don't meet are different caves.
  claim caves.are_connected(@caves)
  // A target belongs to a cave of 24 cells or more, which hasn't passed it and isn't held.
  claim every id, note in @targets {
    @caves.by_id.get(id) is some(cave)
      and 24 <= cave.volume <= scale.rest_of(note).largest
      and not @held.has(id)
  }

pub fn Mountain.new(ground: [Ground]) -> Mountain {
  require ground.size == cell_count

  Mountain {
    rock: ground.map(kind => if kind is :sky { 0 } else { solid }),
    softness: ground.map(kind => if kind is :stone(softness) { softness } else { 0 }),
    caves: Caves(ground.map(kind => kind is :sky)),
  }
}

pub fn Mountain.is_air(self, cell: Cell) -> Bool { @rock[cell] == 0 }
pub fn Mountain.is_sky(self, cell: Cell) -> Bool { @caves.is_sky[cell] }

pub spec fn Mountain.total_rock(self) -> Int { @rock.sum(rock => Int(rock)) }

pub fn Mountain.is_glazed(self, cell: Cell) -> Bool { @held.any(id => @caves.borders(id, cell)) }

pub fn Mountain.target_at(self, cell: Cell) -> Note? {
  if @caves.is_hollow(cell) { @targets.get(@caves.owners[cell]) } else { none }
}

// Whether a cell's going would take a cave past its target, or join two caves that have targets.
pub fn Mountain.is_kept(self, cell: Cell) -> Bool {
  (id, note) = @target_beside(cell) else return false
  @caves.volume_if_dug(cell) > scale.rest_of(note).largest
    or grid.neighbors(cell)
      .any(other => @caves.owners[other] != id and @target_at(other) is not none)
}

fn Mountain.target_beside(self, cell: Cell) -> (CaveId, Note)? {
  claim if result is some((id, note)) {
    @caves.borders(id, cell) and @targets.get(id) == note
  } else {
    every id, _ in @targets { not @caves.borders(id, cell) }
  }

  for neighbor in grid.neighbors(cell) {
    if @target_at(neighbor) is some(note) { return (@caves.owners[neighbor], note) }
  }

  none
}

// Whether a cave may be given this target.
pub fn Mountain.offers(self, id: CaveId, note: Note) -> Bool {
  @caves.by_id.get(id) is some(cave)
    and cave.volume >= smallest_chamber
    and not scale.has_passed(cave.volume, note)
}

// A new target lets a held cave go. A note that isn't on offer does nothing.
pub fn Mountain.set_target(edit self, id: CaveId, target: Note?) {
  note = target else return @targets.swap_remove(id)
  if not @offers(id, note) { return }
  @held.retain(other => other != id)
  @targets[id] = note
}

// Whether a cave is open and rests on its target, and so needs only a voice to be held.
pub fn Mountain.has_arrived(self, id: CaveId) -> Bool {
  @targets.get(id) is some(note)
    and @caves.by_id[id].mouth is not none
    and scale.rests_on(@caves.by_id[id].volume, note)
}

pub fn Mountain.count_arrivals(self) -> Int { @targets.count((id, _) => @has_arrived(id)) }

pub fn Mountain.toggle_hold(edit self, id: CaveId) {
  claim toggles_only(old self, self, id)
  claim every other: CaveId {
    @targets.get(other) == if other == id { none } else { (old @targets).get(other) }
  }

  @targets.swap_remove(id)
  if @held.has(id) { @held.retain(other => other != id) } else { @held.push(id) }
}

pub spec fn toggles_only(earlier: Mountain, later: Mountain, id: CaveId) -> Bool {
  every other: CaveId {
    (later.held.has(other) != earlier.held.has(other)) == (other == id)
  }
}

// Takes up to `wanted` from a cell's rock, and returns how much it took.
pub fn Mountain.etch(edit self, cell: Cell, wanted: Rock) -> Rock {
  spec is_spared =
    (old self).is_glazed(cell) or (old self).is_kept(cell) or (old @softness)[cell] == 0
  claim result == if is_spared { 0 } else { min(wanted, old @rock[cell]) }
  claim @rock == (old @rock).with_item_at(cell, old @rock[cell] - result)
  claim caves.has_only_grown(old @caves, @caves)
  claim keeps_held_caves(old self, self)
  claim keeps_targets(old self, self)

  if @is_glazed(cell) or @is_kept(cell) or @softness[cell] == 0 { return 0 }
  taken = min(wanted, @rock[cell])
  if taken > 0 and taken == @rock[cell] { @hollow_out(cell) } else { @rock[cell] -= taken }
  taken
}

fn Mountain.hollow_out(edit self, cell: Cell) {
  proved require @rock[cell] > 0 and @softness[cell] > 0
  proved require not @is_glazed(cell) and not @is_kept(cell)
  claim @rock == (old @rock).with_item_at(cell, 0)
  claim caves.has_only_grown(old @caves, @caves)
  claim keeps_held_caves(old self, self)
  claim keeps_targets(old self, self)

  aimed = @target_beside(cell)
  prove every id, note in @targets { @caves.borders(id, cell) == (aimed == (id, note)) }
  @rock[cell] = 0
  @caves.dig(cell)

  // The cave that has grown still fits its target, and the other aiming caves are as they were.
  spec home = @caves.owners[cell]
  prove aimed is none or not @held.has(home)
  prove if aimed is some((_, note)) {
    24 <= @caves.by_id[home].volume <= scale.rest_of(note).largest
  }

  prove every id, note in @targets {
    if aimed == (id, note) {
      @caves.owners[id] == home
    } else {
      id != home and @caves.by_id.get(id) == (old @caves.by_id).get(id)
    }
  }

  // A join may have given the cave another id.
  if aimed is some((id, note)) {
    @targets.swap_remove(id)
    @targets[@caves.owners[cell]] = note
  }

  prove every id, note in @targets {
    if id == home {
      aimed is some((_, kept)) and kept == note
    } else {
      (old @targets).get(id) == note and aimed != (id, note)
    }
  }

  prove every id, _ in @targets {
    if id == home {
      aimed is some((was, _)) and (old self).target_at(was) is not none and @caves.owners[was] == id
    } else {
      (old self).target_at(id) is not none and @caves.owners[id] == id
    }
  }
}

// Etches an untouched mountain into a saved one, and returns whether it came out exactly so. It
// can't if that has rock in the sky, a hole in stone that doesn't dissolve, the wrong caves, or a
// target that its cave couldn't have.
pub fn Mountain.restore(
  edit self,
  rock: [Rock],
  by_id: Map<CaveId, Cave>,
  held: [CaveId],
  targets: Map<CaveId, Note>,
) -> Bool {
  require rock.size == cell_count
  claim result
    == (@rock == rock and @caves.by_id == by_id and @held == held and @targets == targets)

  // A cave that's dug outward from its first cell gets its old id, and never has to join another.
  for id, cave in by_id {
    var ahead: List<Cell> = [id]
    while ahead.pop() is some(cell) {
      if rock[cell] == 0 and @etch(cell, solid) > 0 { ahead.extend(grid.neighbors(cell)) }
    }

    if cave.mouth is some(mouth) { @caves.move_mouth(mouth) }
  }

  for cell, left in rock {
    if 0 < left < @rock[cell] { _ = @etch(cell, @rock[cell] - left) }
  }

  for id in held { @toggle_hold(id) }
  for id, note in targets { @set_target(id, note) }
  @rock == rock and @caves.by_id == by_id and @held == held and @targets == targets
}

// Each held cave is still held, and has the same volume and mouth, and so the same note.
pub spec fn keeps_held_caves(earlier: Mountain, later: Mountain) -> Bool {
  later.held == earlier.held and every id, cave in earlier.caves.by_id {
    if earlier.held.has(id) { later.caves.by_id.get(id) == cave }
  }
}

// Each target is still its cave's, whatever that has joined. Two caves that had targets are still
// apart, and no other cave has gained one.
pub spec fn keeps_targets(earlier: Mountain, later: Mountain) -> Bool {
  (every cell: Cell {
    earlier.target_at(cell) is none or later.target_at(cell) == earlier.target_at(cell)
  })
    and keeps_aiming_caves_apart(earlier, later)
    and every id, _ in later.targets { is_heir(earlier, later, id) }
}

pub spec fn keeps_aiming_caves_apart(earlier: Mountain, later: Mountain) -> Bool {
  every a: Cell, b: Cell {
    if earlier.target_at(a) is not none and earlier.target_at(b) is not none {
      (later.caves.owners[a] == later.caves.owners[b])
        == (earlier.caves.owners[a] == earlier.caves.owners[b])
    }
  }
}

// Some part of this cave had a target.
pub spec fn is_heir(earlier: Mountain, later: Mountain, id: CaveId) -> Bool {
  any cell: Cell {
    earlier.target_at(cell) is not none and later.caves.owners[cell] == id
  }
}

pub proof fn targets_stay_kept(first: Mountain, second: Mountain, third: Mountain) {
  require keeps_targets(first, second) and keeps_targets(second, third)
  claim keeps_targets(first, third)

  prove every cell: Cell {
    if second.target_at(cell) is not none { is_heir(first, third, third.caves.owners[cell]) }
  } by {
    if second.target_at(cell) is not none {
      prove is_heir(first, second, second.caves.owners[cell])
    }
  }
}

// The cave that has this cell is held, and rests on the note.
pub spec fn Mountain.is_held_at(self, cell: Cell, note: Note) -> Bool {
  @caves.is_hollow(cell)
    and @held.has(@caves.owners[cell])
    and scale.rests_on(@caves.volume_at(cell), note)
}

// The cells that `pocket` marks are under the skyline, and have rock all around them.
pub spec fn Mountain.seals(self, pocket: [Bool]) -> Bool {
  pocket.size == cell_count and every inside: Cell, other: Cell {
    if pocket[inside] and grid.touches(inside, other) {
      if pocket[other] { not @is_sky(other) } else { @rock[other] > 0 }
    }
  }
}
