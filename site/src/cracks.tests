test "a drop can follow each segment down, a row at a time" {
  seed = each(1, 2, 3)
  var dice = Dice(u32(seed))
  cracks = Cracks(Geology(u32(seed)), edit dice)
  expect cracks.segments.size > 200

  for segment in cracks.segments {
    cells = List.filled_by(4, k => grid.cell_under(segment.from.mix(segment.to, F32(k) / 3)))
    for k in 1..4 {
      expect cracks.is_cracked[cells[k]] and grid.row(cells[k]) == grid.row(cells[k - 1]) + 1
      expect (grid.column(cells[k]) - grid.column(cells[k - 1])).abs() <= 1
    }
  }
}
