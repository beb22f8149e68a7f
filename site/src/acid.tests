import ./grid { cell_at }
import ./mountain { Ground, solid }

fn block(softness: u8) -> Mountain {
  Mountain(List.filled(grid.cell_count, Ground.stone(softness)))
}

test "a bite is as large as the acid is strong and the stone is soft" {
  var land = block(100)
  var drops: List<Drop> = [Drop { ..Drop(cell_at(9, 9), 3), aim: :toward(:left) }]
  corrode(edit land, edit drops)
  expect land.rock[cell_at(8, 9)] == solid - 300 and drops[0].potency == 13_500 - 300
  expect land.rock.count(rock => rock < solid) == 1
}

test "a nearly spent drop takes only what it can pay for, and vanishes" {
  var land = block(100)
  var drops: List<Drop> = [Drop { cell: cell_at(9, 9), strength: 10, potency: 7, aim: :within }]
  corrode(edit land, edit drops)
  fade(edit drops)
  expect land.rock[cell_at(9, 9)] == solid - 7 and drops.is_empty()
}

test "drops that bite one cell together make one cell of cave, and the late ones keep their acid" {
  var land = block(250)
  var drops = List.filled(12, Drop { ..Drop(cell_at(9, 9), 10), aim: :within })
  corrode(edit land, edit drops)
  expect land.caves.volume_at(cell_at(9, 9)) == 1
  expect drops.count(drop => drop.freshness() == 1.0) == 4
}

test "a drop with nothing to eat fades away" (strength: Strength) {
  var drops: List<Drop> = [Drop(0, strength)]
  for _ in 0..longest_life / 2 { fade(edit drops) }
  expect drops[0].freshness() == 0.5

  for _ in 0..longest_life / 2 { fade(edit drops) }
  expect drops.is_empty()
}
