test "every mountain has sky over its summit, a plain at each side, and every stone" (seed: u32) {
  rocks = Geology(seed)
  expect 5 < rocks.skyline(rocks.summit.x) < 23
  expect 170 < rocks.skyline(0) < bedrock_row and 170 < rocks.skyline(grid.width) < bedrock_row

  core = List.filled_by(190, k => vec2(rocks.summit.x, F32(k + 25)))
  for stone in Stone.all {
    expect core.any(at => stone_at(at, rocks.depth(at)) == stone)
  }
}

test "unweathered chalk is softer than any other stone, and bedrock doesn't dissolve" (
  seed: u32,
  cell: grid.Cell,
) {
  (rocks, at) = (Geology(seed), grid.center(cell))
  stone = stone_at(at, rocks.depth(at))
  expect (rocks.softness(at) > 8) == (stone == :chalk and rocks.into_rind(at, rocks.depth(at)) <= 0)
  expect (rocks.softness(at) == 0) == (stone == :bedrock)
}

test "nothing at the sides of the grid dissolves" (seed: u32) {
  rocks = Geology(seed)
  for x in [F32(0.5), grid.width - 0.5] { expect rocks.softness(vec2(x, rocks.skyline(x))) == 0 }
}

// scale.stet proves that a cave of this size is still within earshot.
test "no mountain has 50,000 cells that can dissolve" (seed: u32) {
  rocks = Geology(seed)
  columns = List.filled_by(grid.width, x => F32(x) + 0.5)
  var cells: F32 = 0
  for x in columns { cells += max(bedrock_top(x) - rocks.skyline(x) + 1, 0) }
  expect cells < 50_000
}
