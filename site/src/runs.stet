// A mountain's rock, packed for saving. Most cells are like the one before, so each run of them is
// written once.
import ./grid { cell_count }
import ./mountain { Rock }

pub type Length = Int where 1 <= it <= cell_count
pub type Run = (Length, Rock)

// What each cell holds.
pub spec fn spelled_out(runs: [Run]) -> [Rock] { runs.flat_map(run => List.filled(run.0, run.1)) }

pub fn pack(rock: [Rock]) -> List<Run> {
  require rock.size == cell_count
  claim spelled_out(result) == rock

  var runs = List<Run>(), start = 0
  for at in 1..=cell_count {
    invariant 0 <= start < at and spelled_out(runs) == rock[..start]
    invariant every cell in start..min(at, cell_count) { rock[cell] == rock[start] }

    if at == cell_count or rock[at] != rock[start] {
      runs.push((at - start, rock[start]))
      start = at
    }
  }

  runs
}

// This is none unless the runs fill the grid exactly.
pub fn unpack(runs: [Run]) -> List<Rock>? {
  claim (result is none) == (spelled_out(runs).size != cell_count)
  claim if result is some(rock) { rock == spelled_out(runs) }

  var rock = List<Rock>()
  for (length, left) in runs {
    if length > cell_count - rock.size { return none }
    rock.grow_by(length, left)
  }

  if rock.size == cell_count { rock } else { none }
}
