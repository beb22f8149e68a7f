// How drops move: they fall, run, pool, creep down cracks, cling to chalk and leap as they fizz.
// This only reads the mountain. A drop says what it's aiming at, and acid.stet takes the bite.
import shading { Vec2, abs, vec2 }
import ./acid { Aim, Drop }
import ./cracks { Cracks }
import ./dice { Dice }
import ./grid { Cell, Side }
import ./mountain { Mountain }

// Speeds are in cells for each step.
const gravity = 0.016
const trickling_speed = 0.28
const running_speed = 0.2
const fastest_leap = 0.95

const drops_per_air_cell = 2
const drops_per_crack_cell = 7

// Each of these is the chance that a drop does the thing in one step, if it can.
const creep_chance = 0.17
const soak_chance = 0.12
const drain_chance = 0.16
const fizz_chance = 0.12
const leap_chance = 0.018
const let_go_chance = 0.012

// Drops cling to stone that's at least this soft.
const sticky_softness = 30

// `crowd` counts the drops in each cell during a step, and is all zeros between steps.
pub type Flow { pub readonly cracks: Cracks, dice: Dice, crowd: List<i32> }
  where crowd.size == grid.cell_count

pub fn Flow.new(take cracks: Cracks, dice: Dice) -> Flow {
  Flow { cracks, dice, crowd: List.filled(grid.cell_count, 0) }
}

pub fn Flow.step(edit self, land: Mountain, edit drops: [Drop]) {
  // Moving a drop never refreshes it.
  claim acid.have_only_moved(old drops, drops)
  claim acid.none_bite_from_outside(drops, land)
  claim every k, drop in old drops { is_fair_move(land, old @cracks, drop.cell, drops[k].cell, 2) }

  for drop in drops { @crowd[drop.cell] += 1 }
  for edit drop in drops { @move(land, edit drop) }
  for drop in drops { @crowd[drop.cell] = 0 }
}

// A drop goes no more than `reach` rows and columns, and never into uncracked rock.
pub spec fn is_fair_move(land: Mountain, cracks: Cracks, from: Cell, to: Cell, reach: Int) -> Bool {
  grid.is_within(from, to, reach) and (to == from or land.rock[to] == 0 or cracks.is_cracked[to])
}

fn Flow.move(edit self, land: Mountain, edit drop: Drop) {
  claim is_fair_move(land, old @cracks, old drop.cell, drop.cell, 2)

  drop.aim = :nothing
  drop.motion.lag *= 0.86
  if not land.is_air(drop.cell) {
    @creep(land, edit drop)
  } else if is_inert(land, drop.cell) {
    if not @enter_crack(land, edit drop, soak_chance) { @fly(land, edit drop) }
  } else {
    drop.aim = @choose_bite(land, drop.cell)
    is_clinging = drop.motion.velocity == Vec2.zero() and is_beside_chalk(land, drop.cell)
    if not is_clinging or @dice.chance(let_go_chance) { @fly(land, edit drop) }

    // It may have just left by the cave's mouth.
    if land.is_sky(drop.cell) { drop.aim = :nothing }
  }
}

// Acid neither bites nor fizzes on the weathered face of the mountain, or in a glazed cave.
fn is_inert(land: Mountain, cell: Cell) -> Bool {
  land.is_sky(cell) or land.held.any(id => id == land.caves.owners[cell])
}

// Returns whether the drop went in.
fn Flow.enter_crack(edit self, land: Mountain, edit drop: Drop, chance: F32) -> Bool {
  claim is_fair_move(land, old @cracks, old drop.cell, drop.cell, 1)

  if not @dice.chance(chance) { return false }
  crack =
    @way_down(drop.cell, cell => not land.is_air(cell) and @has_room(land, cell)) else return false
  @hop(edit drop, crack)
  true
}

fn Flow.fly(edit self, land: Mountain, edit drop: Drop) {
  claim is_fair_move(land, old @cracks, old drop.cell, drop.cell, 2)

  drop.motion.velocity.y = min(drop.motion.velocity.y + gravity, 1)
  drop.motion.offset += drop.motion.velocity
  if abs(drop.motion.offset.x) > 0.5 { @move_across(land, edit drop) }
  if abs(drop.motion.offset.y) > 0.5 { @move_up_or_down(land, edit drop) }
}

// Rock that juts out is bitten more often than rock in a corner, which keeps chambers round. A new
// pocket is all corners, so being cramped counts too.
fn Flow.choose_bite(edit self, land: Mountain, cell: Cell) -> Aim {
  side = Side.all[@dice.between(0, 4).to_int_clamped(0, 3)]
  target = grid.beside(cell, side)
  if land.is_air(target) { return :nothing }

  jutting = (F32(air_around(land, target)) / 12).powi(3)
  cramping = 25 / F32(land.caves.volume_at(cell))
  if @dice.chance(jutting + cramping) { :toward(side) } else { :nothing }
}

// How many of the 25 nearest cells have no rock. For a cell in a flat wall, that's 10.
fn air_around(land: Mountain, cell: Cell) -> Int {
  var count = 0
  for down in -2..=2 {
    for across in -2..=2 {
      if land.is_air(grid.shifted(cell, across, down)) { count += 1 }
    }
  }

  count
}

fn is_chalk(land: Mountain, cell: Cell) -> Bool {
  not land.is_air(cell) and land.softness[cell] >= sticky_softness
}

fn is_beside_chalk(land: Mountain, cell: Cell) -> Bool {
  Side.all.any(side => is_chalk(land, grid.beside(cell, side)))
}

fn Flow.move_across(edit self, land: Mountain, edit drop: Drop) {
  claim is_fair_move(land, old @cracks, old drop.cell, drop.cell, 1)

  way = shading.sign(drop.motion.offset.x)
  next = grid.beside(drop.cell, if way < 0 { :left } else { :right })
  if @can_fly_to(land, drop, next) {
    drop.motion.offset.x -= way
    return @relocate(edit drop, next)
  }

  drop.motion.offset.x = way * 0.5
  drop.motion.velocity.x *= -0.4
  if not is_inert(land, drop.cell) and is_chalk(land, next) { drop.motion.velocity = Vec2.zero() }
}

fn Flow.move_up_or_down(edit self, land: Mountain, edit drop: Drop) {
  claim is_fair_move(land, old @cracks, old drop.cell, drop.cell, 1)

  way = shading.sign(drop.motion.offset.y)
  next = grid.beside(drop.cell, if way < 0 { :above } else { :below })
  if @can_fly_to(land, drop, next) {
    drop.motion.offset.y -= way
    return @relocate(edit drop, next)
  }

  drop.motion.offset.y = way * 0.5
  if way < 0 { drop.motion.velocity = Vec2.zero() } else { @settle(land, edit drop) }
}

// A drop that lands on rock or on other drops trickles on, if it's outside. In a cave, it goes down
// a crack, leaps, or splashes to one side.
fn Flow.settle(edit self, land: Mountain, edit drop: Drop) {
  heading = shading.sign(drop.motion.velocity.x + @dice.between(-0.06, 0.06))
  if is_inert(land, drop.cell) {
    drop.motion.velocity = vec2(heading * @dice.between(0.5, 1) * trickling_speed, 0.1)
  } else if @dice.chance(if is_beside_chalk(land, drop.cell) { fizz_chance } else { leap_chance }) {
    drop.motion.velocity = vec2(@dice.between(-0.55, 0.55), -@dice.between(0.2, fastest_leap))
  } else if not @enter_crack(land, edit drop, drain_chance) {
    splash = drop.motion.velocity.y * @dice.between(0, 0.5)
    drop.motion.velocity =
      vec2(heading * (running_speed + splash), if splash > 0.1 { -splash } else { 0 })
  }
}

// A drop in a crack goes down it, and eats the rock only where the crack ends.
fn Flow.creep(edit self, land: Mountain, edit drop: Drop) {
  claim is_fair_move(land, old @cracks, old drop.cell, drop.cell, 1)

  is_passable = [-1, 0, 1].any(across => @is_passable(land, grid.shifted(drop.cell, across, 1)))
  if not is_passable {
    drop.aim = :within
  } else if @dice.chance(creep_chance)
      and @way_down(drop.cell, cell => @has_room(land, cell)) is some(next) {
    @hop(edit drop, next)
  }
}

// One of the three cells below that suits. The order changes with the crowd, so that where a crack
// forks, both branches get some drops.
fn Flow.way_down(self, cell: Cell, suits: pure fn(Cell) -> Bool) -> Cell? {
  claim if result is some(below) { suits(below) and grid.is_within(cell, below, 1) }

  for k in 0..3 {
    below = grid.shifted(cell, (k + @crowd[cell]).floor_mod(3) - 1, 1)
    if suits(below) { return below }
  }

  none
}

fn Flow.is_passable(self, land: Mountain, cell: Cell) -> Bool {
  land.is_air(cell) or @cracks.is_cracked[cell]
}

fn Flow.has_room(self, land: Mountain, cell: Cell) -> Bool {
  @is_passable(land, cell)
    and @crowd[cell] < (if land.is_air(cell) { drops_per_air_cell } else { drops_per_crack_cell })
}

fn Flow.can_fly_to(self, land: Mountain, drop: Drop, cell: Cell) -> Bool {
  cell != drop.cell and land.is_air(cell) and @has_room(land, cell)
}

fn Flow.relocate(edit self, edit drop: Drop, cell: Cell) {
  @crowd[drop.cell] -= 1
  @crowd[cell] += 1
  drop.cell = cell
}

fn Flow.hop(edit self, edit drop: Drop, cell: Cell) {
  drop.motion = acid.Motion {
    velocity: vec2(@dice.between(-0.03, 0.03), 0.1),
    lag: drop.place() - grid.center(cell),
  }

  @relocate(edit drop, cell)
}
