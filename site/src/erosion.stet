// Everything that shapes the mountain, moved on a step at a time. Nothing here draws or sounds.
import ./acid { Drop, Strength }
import ./caves
import ./cracks { Cracks }
import ./dice { Dice }
import ./drips { Drips, Rate }
import ./flow { Flow }
import ./geology { Geology }
import ./grid { Cell }
import ./mountain { Mountain }

pub type Erosion {
  pub readonly land: Mountain,
  pub readonly flow: Flow,
  pub readonly drops: List<Drop> = [],
  pub drips: Drips = Drips(),
}

pub fn Erosion.new(rocks: Geology, seed: u32) -> Erosion {
  var dice = Dice(seed)
  cracks = Cracks(rocks, edit dice)
  Erosion { land: Mountain(rocks.ground()), flow: Flow(cracks, dice) }
}

pub fn Erosion.toggle_hold(edit self, id: caves.CaveId) { @land.toggle_hold(id) }

pub fn Erosion.step(edit self, rate: Rate, strength: Strength) {
  claim every cell: Cell {
    @land.rock[cell] == (old @land.rock)[cell] or acid.is_touched(cell, old @drops)
  }

  claim every cell: Cell { @land.rock[cell] <= (old @land.rock)[cell] }
  claim caves.has_only_grown(old @land.caves, @land.caves)
  claim mountain.keeps_held_caves(old @land, @land)

  acid.corrode(edit @land, edit @drops)
  acid.fade(edit @drops)
  @flow.step(@land, edit @drops)
  @drips.step(rate, strength, edit @drops)
}
