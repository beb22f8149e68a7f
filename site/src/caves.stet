// Which cells are hollow, which cave each belongs to, and what note each cave sounds.
import ./grid { Cell, cell_count, touches }
import ./scale

// A cave is known by the first cell that was dug for it.
pub type CaveId = Cell

// What a cell belongs to. It's a plain number so that the list of them is cheap to send to the GPU.
pub type Owner = i32 where unowned <= it < cell_count
pub const unowned = -1

// A smaller cave is only a dent. The wind passes over it, and it can't be tuned.
pub const smallest_chamber = 24

// `mouth` is a cell of the cave that touches the sky.
pub data Cave { volume: scale.Volume, mouth: Cell? }

// This is none for a sealed cave.
pub fn Cave.pitch(self) -> Int? {
  if @mouth is none { none } else { scale.pitch(@volume) }
}

pub type Caves {
  pub readonly is_sky: List<Bool>,
  pub readonly owners: List<Owner>,
  pub readonly by_id: Map<CaveId, Cave>,
} where is_sky.size == cell_count and owners.size == cell_count
  // Every hollow cell is in a cave, and a cave's volume is the number of its cells.
  claim every cell: Cell { @owners[cell] == unowned or @by_id.has(@owners[cell]) }
  claim every id, cave in @by_id { @owners[id] == id and cave.volume == cells_of(@owners, id) }
  // Hollow cells that touch are in the same cave.
  claim every a: Cell, b: Cell {
    if touches(a, b) and @owners[a] != unowned and @owners[b] != unowned {
      @owners[a] == @owners[b]
    }
  }
  // A cave has a mouth exactly when one of its cells touches the sky.
  claim every id, cave in @by_id {
    if cave.mouth is some(mouth) { @owners[mouth] == id and is_exposed(@is_sky, mouth) }
  }
  claim every cell: Cell {
    if @owners[cell] != unowned and is_exposed(@is_sky, cell) {
      @by_id[@owners[cell]].mouth is not none
    }
  }

spec fn cells_of(owners: [Owner], id: Int) -> Int { owners.count(owner => owner == id) }

fn is_exposed(is_sky: [Bool], cell: Cell) -> Bool {
  require is_sky.size == cell_count

  is_sky[cell] or grid.neighbors(cell).any(neighbor => is_sky[neighbor])
}

pub fn Caves.new(take is_sky: List<Bool>) -> Caves {
  require is_sky.size == cell_count

  Caves { is_sky, owners: List.filled(cell_count, unowned), by_id: Map() }
}

pub fn Caves.is_hollow(self, cell: Cell) -> Bool { @owners[cell] != unowned }

pub fn Caves.at(self, cell: Cell) -> Cave? {
  if @is_hollow(cell) { @by_id[@owners[cell]] } else { none }
}

pub fn Caves.volume_at(self, cell: Cell) -> scale.Volume { @at(cell)?.volume else 0 }

pub fn Caves.pitch_at(self, cell: Cell) -> Int? { (try @at(cell)).pitch() }

pub fn Caves.borders(self, id: CaveId, cell: Cell) -> Bool {
  grid.neighbors(cell).any(neighbor => @owners[neighbor] == id)
}

// The size of the cave that digging a cell would make. A cave on two of its sides counts once.
pub fn Caves.volume_if_dug(self, cell: Cell) -> Int { @joint_volume(grid.neighbors(cell), 4) + 1 }

// The size of the caves that have the first `count` of these cells. Each counts once.
fn Caves.joint_volume(self, cells: [Cell; 4], count: Int) -> Int {
  [a, b, c, d] = cells
  (if count > 0 { @volume_at(a) } else { 0 })
    + (if count > 1 and not @share_a_cave(b, [a]) { @volume_at(b) } else { 0 })
    + (if count > 2 and not @share_a_cave(c, [a, b]) { @volume_at(c) } else { 0 })
    + (if count > 3 and not @share_a_cave(d, [a, b, c]) { @volume_at(d) } else { 0 })
}

fn Caves.share_a_cave(self, cell: Cell, others: [Cell]) -> Bool {
  others.any(other => @owners[other] == @owners[cell])
}

// Hollows out a cell, which joins all the caves that touch it into one.
pub fn Caves.dig(edit self, cell: Cell) {
  require not @is_hollow(cell)
  claim @is_sky == old @is_sky
  claim every other: Cell {
    @is_hollow(other) == (other == cell or (old self).is_hollow(other))
  }

  claim has_only_grown(old self, self)
  claim leaves_others_alone(old self, self, cell)
  claim if are_connected(old self) { are_connected(self) }
  claim @volume_at(cell) == (old self).volume_if_dug(cell)
  claim every other: Cell {
    if (old self).is_hollow(other) {
      was = (old @owners)[other]
      @owners[other] == if (old self).borders(was, cell) { @owners[cell] } else { was }
    }
  }

  claim (old self).borders(@owners[cell], cell)
    or (@owners[cell] == cell and every id: CaveId { not (old self).borders(id, cell) })

  home = @join_around(cell)
  @add(cell, if home == unowned { cell } else { home })
  proof digging_keeps_caves_connected(old self, self, cell)
}

// Makes a cell its cave's mouth, if it's hollow and touches the sky.
pub fn Caves.move_mouth(edit self, to: Cell) {
  claim @is_sky == old @is_sky and @owners == old @owners

  if @is_hollow(to) and is_exposed(@is_sky, to) { @by_id[@owners[to]].mouth = to }
}

spec fn Caves.volume_of(self, owner: Owner) -> Int {
  if owner == unowned { 0 } else { @by_id.get(owner)?.volume else 0 }
}

spec fn Caves.owns_one_of(self, id: Int, cells: [Cell; 4], count: Int) -> Bool {
  any k in 0..4 { k < count and @owners[cells[k]] == id }
}

// Returns the one cave that then touches the cell, if any does.
fn Caves.join_around(edit self, cell: Cell) -> Owner {
  claim has_only_merged(old self, self) and leaves_others_alone(old self, self, cell)
  claim result == unowned or (old self).borders(result, cell)
  claim every other: Cell {
    @owners[other] == (old @owners)[other]
      or (@owners[other] == result and (old self).borders((old @owners)[other], cell))
  }

  claim result == unowned or @by_id.has(result)
  claim @volume_of(result) + 1 == (old self).volume_if_dug(cell)
  claim every other: Cell {
    if touches(cell, other) and other != cell and @is_hollow(other) { @owners[other] == result }
  }

  var home: Owner = unowned
  around = grid.neighbors(cell)
  for k, neighbor in around {
    invariant @volume_of(home) == (old self).joint_volume(around, k)
    invariant home == unowned or (old self).owns_one_of(home, around, k)
    invariant every other, was in old @owners {
      @owners[other]
        == if was != unowned and (old self).owns_one_of(was, around, k) { home } else { was }
    }

    invariant every id, cave in old @by_id {
      (old self).owns_one_of(id, around, k) or @by_id.get(id) == cave
    }

    home = @join(home, @owners[neighbor])
  }

  home
}

// Adds a cell to a cave, which is a new one if `id` is the cell itself.
fn Caves.add(edit self, cell: Cell, id: CaveId) {
  proved require not @is_hollow(cell) and (id == cell or @by_id.has(id))
  proved require every other: Cell {
    if touches(cell, other) and @is_hollow(other) { @owners[other] == id }
  }

  claim @is_sky == old @is_sky and has_only_grown(old self, self)
  claim every other, cave in old @by_id { other == id or @by_id.get(other) == cave }
  claim every other: Cell {
    @owners[other] == if other == cell { id } else { (old @owners)[other] }
  }

  cave = @by_id.get(id) else Cave { volume: 0, mouth: none }
  mouth = if cave.mouth is none and is_exposed(@is_sky, cell) { some(cell) } else { cave.mouth }
  @by_id[id] = Cave { volume: cave.volume + 1, mouth }
  @owners[cell] = i32(id)
}

// The larger cave keeps its id, which is returned.
fn Caves.join(edit self, a: Owner, b: Owner) -> Owner {
  require (a == unowned or @by_id.has(a)) and (b == unowned or @by_id.has(b))
  claim result == a or result == b
  claim @volume_of(result)
    == (old self).volume_of(a) + (if a == b { 0 } else { (old self).volume_of(b) })
  claim every id, cave in old @by_id { id == a or id == b or @by_id.get(id) == cave }
  claim has_only_merged(old self, self)
  claim result == unowned or @by_id.has(result)
  claim every cell, owner in old @owners {
    @owners[cell] == if owner != unowned and (owner == a or owner == b) { result } else { owner }
  }

  if a == unowned { return b }
  if b == unowned or a == b { return a }

  (larger, smaller) = if @by_id[a].volume >= @by_id[b].volume { (a, b) } else { (b, a) }
  @absorb(larger, smaller)
  larger
}

fn Caves.absorb(edit self, kept: CaveId, lost: CaveId) {
  require kept != lost and @by_id.has(kept) and @by_id.has(lost)

  (first, second) = (@by_id[kept], @by_id[lost])
  mouth = if first.mouth is none { second.mouth } else { first.mouth }
  @by_id[kept] = Cave { volume: first.volume + second.volume, mouth }
  _ = @by_id.swap_remove(lost)
  hand_over(edit @owners, lost, kept)
}

fn hand_over(edit owners: [Owner], from: CaveId, to: CaveId) {
  require from != to
  claim every cell, owner in old owners {
    owners[cell] == if owner == from { to } else { owner }
  }

  claim cells_of(owners, to) == cells_of(old owners, to) + cells_of(old owners, from)
  claim every id: CaveId {
    id == from or id == to or cells_of(owners, id) == cells_of(old owners, id)
  }

  for edit owner in owners {
    if owner == from { owner = i32(to) }
  }
}

// No cave has shrunk or closed.
pub spec fn has_only_grown(earlier: Caves, later: Caves) -> Bool {
  every cell: Cell {
    later.volume_at(cell) >= earlier.volume_at(cell)
      and (earlier.at(cell)?.mouth is none or later.at(cell)?.mouth is not none)
  }
}

spec fn has_only_merged(earlier: Caves, later: Caves) -> Bool {
  later.is_sky == earlier.is_sky
    and has_only_grown(earlier, later)
    and every cell: Cell { later.is_hollow(cell) == earlier.is_hollow(cell) }
}

// Only the caves that border the cell have changed.
spec fn leaves_others_alone(earlier: Caves, later: Caves, cell: Cell) -> Bool {
  every id, cave in earlier.by_id { earlier.borders(id, cell) or later.by_id.get(id) == cave }
}

// Someone who hears a note in a cave goes on hearing one. It's deeper if the cave has grown, and
// is the same if it hasn't.
pub spec fn notes_follow_growth(earlier: Caves, later: Caves) -> Bool {
  every cell: Cell {
    if earlier.pitch_at(cell) is some(heard) {
      later.pitch_at(cell) is some(now)
        and if later.volume_at(cell) == earlier.volume_at(cell) {
          now == heard
        } else {
          now < heard
        }
    }
  }
}

pub proof fn notes_only_deepen(earlier: Caves, later: Caves) {
  require has_only_grown(earlier, later)
  claim notes_follow_growth(earlier, later)
}

pub proof fn only_open_caves_sound(caves: Caves, id: CaveId) {
  require caves.by_id.has(id)
  claim (caves.by_id[id].pitch() is not none) == any inside: Cell, outside: Cell {
    caves.owners[inside] == id and caves.is_sky[outside] and touches(inside, outside)
  }
}

// No passage leads into or out of the cells that `region` marks.
pub spec fn is_walled_off(caves: Caves, region: [Bool]) -> Bool {
  region.size == cell_count and every a: Cell, b: Cell {
    if touches(a, b) and caves.is_hollow(a) and caves.is_hollow(b) { region[a] == region[b] }
  }
}

// Each cave is in one piece: no wall parts any of its cells from its first.
pub spec fn are_connected(caves: Caves) -> Bool {
  every region: List<Bool> {
    if is_walled_off(caves, region) { splits_no_cave(caves, region) }
  }
}

spec fn splits_no_cave(caves: Caves, region: [Bool]) -> Bool {
  region.size == cell_count and every cell: Cell {
    if caves.is_hollow(cell) { region[cell] == region[caves.owners[cell]] }
  }
}

proof fn digging_keeps_caves_connected(earlier: Caves, later: Caves, dug: Cell) {
  require every cell: Cell {
    later.is_hollow(cell) == (cell == dug or earlier.is_hollow(cell))
  }

  require later.owners[dug] == dug or earlier.borders(later.owners[dug], dug)
  require every cell: Cell {
    if cell != dug and later.owners[cell] != earlier.owners[cell] {
      later.owners[cell] == later.owners[dug] and earlier.borders(earlier.owners[cell], dug)
    }
  }

  claim if are_connected(earlier) { are_connected(later) }

  if not are_connected(earlier) { return }
  prove every region: List<Bool> {
    if is_walled_off(later, region) { splits_no_cave(later, region) }
  } by {
    prove splits_no_cave(earlier, region)
    prove every id: CaveId {
      if earlier.borders(id, dug) { region[id] == region[dug] }
    }
  }
}
