// The drips that a person hangs over the mountain, or inside its caves.
import shading { Vec2, vec2 }
import ./acid { Drop, Strength }
import ./grid { Cell }
import ./mountain { Mountain }

pub const steps_per_second = 60
pub const most_drips = 6

// Drips pause while there are this many drops, which keeps a step quick.
pub const most_drops = 7000

// How many drops each drip lets fall in a second.
pub type Rate = Int where 0 <= it <= 120

// How far above the ground a drip hangs, if it was put on solid rock.
const clearance = 12

// `swelling` builds up at each step, and a drop falls whenever it reaches `steps_per_second`.
pub data Drip { cell: Cell, swelling: Int = 0, next_seed: u16 = 0 }

// A drip hangs where it's put if that's air, and otherwise over the ground above.
pub fn hanging_place(land: Mountain, at: Vec2) -> Cell {
  var cell = grid.cell_under(at)
  if land.is_air(cell) { return cell }

  while grid.row(cell) > 0 and not land.is_sky(cell) { cell = grid.beside(cell, :above) }
  grid.shifted(cell, 0, -clearance)
}

pub fn Drip.step(edit self, rate: Rate, strength: Strength, edit drops: List<Drop>) {
  @swelling += rate
  while @swelling >= steps_per_second {
    @swelling -= steps_per_second
    @next_seed = @next_seed +% 1
    motion = acid.Motion { velocity: vec2(0, 1) }
    if drops.size < most_drops {
      drops.push(Drop { ..Drop(@cell, strength), seed: @next_seed, motion })
    }
  }
}
