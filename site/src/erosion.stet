// Everything that shapes the mountain, moved on a step at a time. Nothing here draws or sounds.
import ./acid { Drop, Strength }
import ./caves { CaveId }
import ./cracks { Cracks }
import ./dice { Dice }
import ./drips { Drips, Rate }
import ./flow { Flow }
import ./geology { Geology }
import ./grid { Cell }
import ./mountain { Mountain }
import ./runs
import ./scale { Note }
import ./snapshot { Snapshot }

pub type Erosion {
  pub readonly land: Mountain,
  pub readonly flow: Flow,
  pub readonly drops: List<Drop> = [],
  pub drips: Drips = Drips(),
}
  claim acid.none_bite_from_outside(@drops, @land)

pub fn Erosion.new(rocks: Geology, seed: u32) -> Erosion {
  var dice = Dice(seed)
  cracks = Cracks(rocks, edit dice)
  Erosion { land: Mountain(rocks.ground()), flow: Flow(cracks, dice) }
}

pub fn Erosion.restore(rocks: Geology, saved: Snapshot) -> Erosion? {
  rock = try runs.unpack(saved.rock)
  var erosion = Erosion(rocks, saved.seed)
  if not erosion.land.restore(rock, saved.caves, saved.held, saved.targets) { return none }
  erosion.drips = try Drips.restore(saved.drips, erosion.land)
  erosion
}

pub fn Erosion.toggle_hold(edit self, id: CaveId) { @land.toggle_hold(id) }
pub fn Erosion.set_target(edit self, id: CaveId, target: Note?) { @land.set_target(id, target) }

pub fn Erosion.step(edit self, rate: Rate, strength: Strength) {
  claim only_acid_took_rock(old self, self)
  claim no_drop_jumped(old self, self, strength)
  claim caves.has_only_grown(old @land.caves, @land.caves)
  claim mountain.keeps_held_caves(old @land, @land)
  claim mountain.keeps_targets(old @land, @land)
  claim accounts_for_drops(old self, self, rate, strength)
  claim every drop in @drops {
    drop.has_faded_since(old @drops) or @drips.has_just_dripped(drop, strength)
  }

  acid.corrode(edit @land, edit @drops)
  acid.fade(edit @drops)
  @flow.step(@land, edit @drops)
  @drips.step(rate, strength, edit @drops)
}

// No cell has gained rock, and one has lost some only if a drop was in it or beside it.
pub spec fn only_acid_took_rock(earlier: Erosion, later: Erosion) -> Bool {
  every cell: Cell {
    (had, has) = (earlier.land.rock[cell], later.land.rock[cell])
    has == had or (has < had and acid.is_touched(cell, earlier.drops))
  }
}

// Each drop is a new one, or has come from close by, and not into uncracked rock.
pub spec fn no_drop_jumped(earlier: Erosion, later: Erosion, strength: Strength) -> Bool {
  every drop in later.drops {
    later.drips.has_just_dripped(drop, strength) or any was in earlier.drops {
      drop.is_same_as(was)
        and flow.is_fair_move(later.land, earlier.flow.cracks, was.cell, drop.cell, 2)
    }
  }
}

// The drops are what's left of the earlier ones, which have paid for all the rock that went, and
// then any new ones.
pub spec fn accounts_for_drops(
  earlier: Erosion,
  later: Erosion,
  rate: Rate,
  strength: Strength,
) -> Bool {
  dissolved = earlier.land.total_rock() - later.land.total_rock()
  any kept in 0..=later.drops.size {
    acid.are_spent(earlier.drops, later.drops[..kept], dissolved)
      and drips.keeps_rate(earlier.drips, later.drips, rate, kept, later.drops.size)
      and every drop in later.drops[kept..] { later.drips.has_just_dripped(drop, strength) }
  }
}
