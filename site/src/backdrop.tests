import ./helpers { quarry, room }

test "the strips have each hollow cell once, and tell the caves that can be picked from the dents" {
  (chambers, dent) = (room(1, 10, 24) + room(396, 20, 45) + room(396, 214, 40), room(30, 10, 23))
  found = strips(quarry(chambers + dent, []).caves)
  for (is_dent, cells) in [(false, chambers), (true, dent)] {
    expect found
        .filter(strip => strip.is_dent == is_dent)
        .flat_map(strip => List.filled_by(strip.length, k => strip.start + k))
      == cells
  }

  expect found.size == 9
}
