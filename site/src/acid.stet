// What drops of acid do to the rock, and what it costs them. flow.stet moves them.
import shading { Vec2 }
import ./caves
import ./grid { Cell, Side }
import ./mountain { Mountain }

pub type Strength = i32 where 1 <= it <= 10

// A drop that finds nothing to eat goes flat after this many steps.
pub const longest_life = 1500

// What the weakest drop starts with, and what it loses at each step even if it eats nothing.
const weakest_potency = 4500
const weakest_fading = weakest_potency / longest_life

// How much rock a drop can still dissolve.
pub type Potency = i32 where 0 <= it <= 10 * weakest_potency

// What a drop will bite at the next step: nothing, the crack that it's in, or a cell beside it.
pub type Aim = nothing | within | toward(Side)

// `offset` is from the center of the drop's cell. `lag` is how far behind that the drop is drawn,
// which turns a hop from cell to cell into a glide.
pub data Motion {
  offset: Vec2 = Vec2.zero(),
  velocity: Vec2 = Vec2.zero(),
  lag: Vec2 = Vec2.zero(),
}

// `seed` makes each drop look a little different.
pub data Drop {
  seed: u16 = 0,
  cell: Cell,
  strength: Strength,
  potency: Potency,
  aim: Aim = :nothing,
  motion: Motion = Motion {},
}

pub fn Drop.new(cell: Cell, strength: Strength) -> Drop {
  Drop { cell, strength, potency: strength * weakest_potency }
}

// This goes from 1.0 for a new drop to 0.0 for a spent one.
pub fn Drop.freshness(self) -> F32 { F32(@potency) / F32(@strength * weakest_potency) }

pub fn Drop.place(self) -> Vec2 { grid.center(@cell) + @motion.offset + @motion.lag }

// Only a drop that's biting counts.
pub spec fn is_touched(cell: Cell, drops: [Drop]) -> Bool {
  any drop in drops { grid.touches(drop.cell, cell) and drop.aim is not :nothing }
}

pub spec fn none_bite_from_outside(drops: [Drop], land: Mountain) -> Bool {
  every drop in drops { drop.aim is :nothing or not land.is_sky(drop.cell) }
}

// Has each drop take the bite that it's aiming at.
pub fn corrode(edit land: Mountain, edit drops: [Drop]) {
  // Rock disappears only where acid touches it, and never comes back.
  claim every cell: Cell {
    land.rock[cell] == (old land.rock)[cell] or is_touched(cell, old drops)
  }

  claim every cell: Cell { land.rock[cell] <= (old land.rock)[cell] }

  // The drops lose exactly as much as the rock does.
  claim have_paid(old drops, drops, (old land).total_rock() - land.total_rock())
  claim caves.has_only_grown(old land.caves, land.caves)
  claim mountain.keeps_held_caves(old land, land)
  claim mountain.keeps_targets(old land, land)
  claim every k, drop in old drops { drops[k].cell == drop.cell }

  // The bite that brings a cave to its target is the step's last, so it's held at that very size.
  waiting = land.count_arrivals()
  for edit drop in drops {
    invariant mountain.keeps_targets(old land, land)

    spec before = land
    has_dug = drop.bite(edit land)
    proof mountain.targets_stay_kept(old land, before, land)
    if has_dug and land.count_arrivals() > waiting { break }
  }
}

spec fn potency_of(drops: [Drop]) -> Int { drops.sum(drop => Int(drop.potency)) }

// The same drops have lost `cost` between them, and none has gained.
spec fn have_paid(earlier: [Drop], later: [Drop], cost: Int) -> Bool {
  later.size == earlier.size
    and potency_of(earlier) - potency_of(later) == cost
    and every k, drop in earlier {
      later[k].is_same_as(drop) and later[k].potency <= drop.potency
    }
}

// A drop keeps its seed and its strength for life.
pub spec fn Drop.is_same_as(self, other: Drop) -> Bool {
  @seed == other.seed and @strength == other.strength
}

// Returns whether it took the last of a cell's rock.
fn Drop.bite(edit self, edit land: Mountain) -> Bool {
  // It's the drop that bites that pays.
  claim old @potency - @potency == (old land).total_rock() - land.total_rock()
  claim mountain.keeps_targets(old land, land)

  target = match @aim {
    :nothing => return false
    :within => @cell
    :toward(side) => grid.beside(@cell, side)
  }

  taken = land.etch(target, min(@potency, @strength * i32(land.softness[target])))
  @potency -= taken
  taken > 0 and land.is_air(target)
}

// Every drop weakens a little at each step, and those that are spent vanish.
pub fn fade(edit drops: List<Drop>) {
  claim identical(drops, (old drops).map(Drop.faded).filter(drop => drop.potency > 0))

  for edit drop in drops {
    drop.potency = max(drop.potency - drop.strength * weakest_fading, 0)
  }

  drops.retain(drop => drop.potency > 0)
}

spec fn Drop.faded(self) -> Drop {
  claim result.potency < @potency or result.potency == 0

  Drop { ..self, potency: max(@potency - @strength * weakest_fading, 0) }
}

// These are the same drops, and none is fresher or weaker than it was.
pub spec fn have_only_moved(earlier: [Drop], later: [Drop]) -> Bool {
  later.size == earlier.size and every k, drop in earlier {
    later[k].is_same_as(drop) and later[k].potency == drop.potency
  }
}

// The drops have paid `cost` for their bites and have faded, and just the spent ones are gone.
pub spec fn are_spent(earlier: [Drop], later: [Drop], cost: Int) -> Bool {
  any bitten: List<Drop> {
    have_paid(earlier, bitten, cost)
      and have_only_moved(bitten.map(Drop.faded).filter(drop => drop.potency > 0), later)
  }
}

// This is one of the earlier drops, and is weaker than it was, but not yet spent.
pub spec fn Drop.has_faded_since(self, earlier: [Drop]) -> Bool {
  any was in earlier { @is_same_as(was) and 0 < @potency < was.potency }
}
