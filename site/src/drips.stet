// The drips that a person hangs over the mountain, or inside its caves.
import shading { Vec2, vec2 }
import ./acid { Drop, Motion, Strength }
import ./grid { Cell, Side }
import ./mountain { Mountain }

pub const steps_per_second = 60
pub const most_drips = 6

// Drips pause while there are this many drops, which keeps a step quick.
pub const most_drops = 7000

// How many drops each drip lets fall in a second.
pub type Rate = Int where 0 <= it <= 120

// How far above the ground a drip hangs, if it was put on solid rock.
const clearance = 12

// Drips stay this far from the grid's sides, where their acid would pile against nothing.
const margin = 20

// A key moves a drip this many cells.
const stride = 4

pub data Drip { cell: Cell }

// What keys do. They act on the latest drip, and `next` gives each drip its turn as that one.
pub type Gesture = add | next | nudge(Side) | remove | clear

// The drip that was handled last is at the end. `swelling` builds up at each step, and drops fall
// whenever it reaches `steps_per_second`.
pub type Drips {
  pub readonly all: List<Drip> = [],
  pub readonly is_led_by_keys: Bool = false,
  swelling: Int = 0,
  next_seed: u16 = 0,
}
  claim @all.size <= most_drips
  claim 0 <= @swelling < steps_per_second

pub fn Drips.new() -> Drips { Drips {} }

// This is none if there are too many, or one is where nobody could have hung it.
pub fn Drips.restore(cells: [Cell], land: Mountain) -> Drips? {
  claim if result is some(drips) {
    drips.all.map(drip => drip.cell) == cells and every drip in drips.all { land.is_air(drip.cell) }
  }

  can_hang =
    cells.all(cell => land.is_air(cell) and margin <= grid.column(cell) <= grid.width - margin)
  if cells.size > most_drips or not can_hang { return none }
  Drips { all: cells.map(cell => Drip { cell }) }
}

pub fn Drips.follow(edit self, gesture: Gesture, land: Mountain) {
  latest = @all.last().map(drip => grid.center(drip.cell)) else vec2(grid.width / 2, 0)
  @is_led_by_keys = gesture is not :clear
  match gesture {
    :add => @hang(over_ground(land, shading.modulo(latest.x + 40, 260) + 78))
    :next => if not @all.is_empty() { @hang(@all.remove(0).cell) }
    :nudge(side) => @move_latest(nudged(land, grid.cell_under(latest), side))
    :remove => _ = @all.pop()
    :clear => @all.clear()
  }
}

// If there are too many, this takes down the one that has been left alone the longest.
pub fn Drips.hang(edit self, cell: Cell) {
  if @all.size == most_drips { _ = @all.remove(0) }
  @all.push(Drip { cell })
}

// Makes the nearest drip within reach the latest, or else hangs a new one. Returns whether it's
// new. This and the next three are what the pointer can do, and pressing.stet says when it does
// each.
pub fn Drips.take_up(edit self, land: Mountain, at: Vec2, reach: F32) -> Bool {
  @is_led_by_keys = false
  gaps = @all.map(drip => (grid.center(drip.cell) - at).length())
  found = gaps.find_last_where(gap => gap <= reach and gap == gaps.min())
  cell = if found is some(k) { @all.remove(k).cell } else { hanging_place(land, at) }
  @hang(cell)
  found is none
}

pub fn Drips.drag(edit self, land: Mountain, to: Vec2) {
  @is_led_by_keys = false
  @move_latest(hanging_place(land, to))
}

pub fn Drips.tap(edit self, takes_down: Bool) {
  @is_led_by_keys = false
  if takes_down { _ = @all.pop() }
}

pub fn Drips.put_back(edit self, take earlier: List<Drip>) {
  proved require earlier.size <= most_drips

  (@all, @is_led_by_keys) = (earlier, false)
}

fn Drips.move_latest(edit self, cell: Cell) {
  if @all.pop() is not none { @hang(cell) }
}

// In the sky, a drip follows the lie of the land. One that's already against rock goes through it,
// if there's air beyond.
fn nudged(land: Mountain, from: Cell, side: Side) -> Cell {
  if land.is_sky(from) and side is :left | :right {
    return over_ground(land, grid.center(from).x + (if side == :left { -stride } else { stride }))
  }

  var ahead: List<Cell> = [grid.beside(from, side)]
  for k in 0..grid.width { ahead.push(grid.beside(ahead[k], side)) }
  clear = ahead[..stride].find_where(cell => not land.is_air(cell)) else stride
  to = if clear > 0 {
    ahead[clear - 1]
  } else {
    ahead.first_where(cell => land.is_air(cell)) else from
  }

  hanging_place(land, grid.center(to))
}

// A drip hangs where it's put if that's air, and otherwise over the ground above.
fn hanging_place(land: Mountain, at: Vec2) -> Cell {
  column = at.x.to_int_clamped(margin, grid.width - margin)
  cell = grid.cell_under(vec2(F32(column), at.y))
  if land.is_air(cell) { cell } else { over_ground(land, at.x) }
}

pub fn over_ground(land: Mountain, x: F32) -> Cell {
  column = x.to_int_clamped(margin, grid.width - margin)
  var row = 0
  while row < grid.height and land.is_sky(grid.cell_at(column, row + 1)) { row += 1 }
  grid.cell_at(column, row - clearance)
}

// When there's no room for more drops, all the drips pause together, so that none is starved.
pub fn Drips.step(edit self, rate: Rate, strength: Strength, edit drops: List<Drop>) {
  claim @all == old @all
  claim keeps_rate(old self, self, rate, old drops.size, drops.size)
  claim identical(drops[..old drops.size], old drops)
  claim every drop in drops[old drops.size..] { @has_just_dripped(drop, strength) }

  @swelling += rate
  spec var rounds = 0
  while @swelling >= steps_per_second {
    invariant drops.size == old drops.size + rounds * @all.size
      or old drops.size + rounds * @all.size > most_drops

    spec rounds += 1
    @swelling -= steps_per_second
    if drops.size + @all.size > most_drops { continue }
    for drip in @all {
      @next_seed = @next_seed +% 1
      drops.push(Drop {
        ..Drop(drip.cell, strength),
        seed: @next_seed,
        motion: Motion { velocity: vec2(0, 1) },
      })
    }
  }
}

// The drop is a whole one of this strength, and is at one of the drips.
pub spec fn Drips.has_just_dripped(self, drop: Drop, strength: Strength) -> Bool {
  drop.strength == strength
    and drop.aim is :nothing
    and drop.potency == Drop(drop.cell, strength).potency
    and any drip in @all { drip.cell == drop.cell }
}

// Each drip has let fall the drops that were due, unless that would have made too many.
pub spec fn keeps_rate(earlier: Drips, later: Drips, rate: Rate, had: Int, has: Int) -> Bool {
  swollen = earlier.swelling + rate
  wanted = had + swollen / steps_per_second * earlier.all.size
  later.swelling == swollen % steps_per_second
    and if wanted <= most_drops { has == wanted } else { had <= has <= max(had, most_drops) }
}
