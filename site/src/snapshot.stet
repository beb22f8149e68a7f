// What's kept of a mountain from one visit to the next. World.restore makes a world of it again.
import json { Json }
import ./caves { Cave, CaveId }
import ./grid { Cell }
import ./runs { Run }
import ./scale { Note }
import ./world { Settings, World }

// The seed gives the stripes and the cracks. The rock alone would give the caves, but not which
// cell each is known by or which of its openings is its mouth, and those place its name.
pub data Snapshot {
  seed: u32,
  rock: List<Run>,
  caves: Map<CaveId, Cave>,
  held: List<CaveId>,
  targets: Map<CaveId, Note> = Map(),
  drips: List<Cell>,
  settings: Settings,
}

pub Snapshot is Json { is_saved = true }

pub fn write(world: World, settings: Settings) -> Text { json.encode(Snapshot.of(world, settings)) }

// This is none if the text is damaged, or couldn't be a real mountain.
pub fn read(text: Str) -> (World, Settings)? {
  saved = try json.try_decode<Snapshot>(text)
  (try World.restore(saved), saved.settings)
}

fn Snapshot.of(world: World, settings: Settings) -> Snapshot {
  claim result.is_of(world) and result.settings == settings

  land = world.erosion.land
  Snapshot {
    seed: world.seed,
    rock: runs.pack(land.rock),
    caves: land.caves.by_id,
    held: land.held,
    targets: land.targets,
    drips: world.erosion.drips.all.map(drip => drip.cell),
    settings,
  }
}

pub spec fn Snapshot.is_of(self, world: World) -> Bool {
  @seed == world.seed
    and runs.spelled_out(@rock) == world.erosion.land.rock
    and @caves == world.erosion.land.caves.by_id
    and @held == world.erosion.land.held
    and @targets == world.erosion.land.targets
    and @drips == world.erosion.drips.all.map(drip => drip.cell)
}

// A mountain that comes back is the one that was saved. Each cave has its old size and mouth, and
// so its old note or its old silence.
pub proof fn gives_back_what_was_saved(left: World, settings: Settings) {
  claim if read(write(left, settings)) is some((found, sliders)) {
    found.seed == left.seed
      and found.erosion.land.rock == left.erosion.land.rock
      and found.erosion.land.caves.by_id == left.erosion.land.caves.by_id
      and found.erosion.land.held == left.erosion.land.held
      and found.erosion.land.targets == left.erosion.land.targets
      and found.erosion.drips.all == left.erosion.drips.all
      and sliders == settings
  }
}
