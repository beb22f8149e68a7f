// What a person decides about a mountain, as against what they only pick or hear.
import ./caves { CaveId }
import ./grid { Cell }
import ./pressing { Press }
import ./scale { Note }
import ./world { World }

// Each New mountain has the next `mountain_number`, since it could have the same seed as the last.
pub type Choices {
  mountain_number: Int,
  drips: List<Cell>,
  held: List<CaveId>,
  targets: Map<CaveId, Note>,
}

// The drips' order is left out, and so is a press that may yet be taken back.
pub fn Choices.of(mountain_number: Int, world: World, press: Press) -> Choices {
  land = world.erosion.land
  Choices {
    mountain_number,
    drips: press.settled(world.erosion.drips).map(drip => drip.cell).sorted(),
    held: land.held.sorted(),
    targets: land.targets,
  }
}
