import shading { vec2 }
import ./cracks { Segment }
import ./grid { cell_at }
import ./mountain { Ground }

// A flat-topped hill from column 100 to 139. It has a hard cap from row 20, chalk from row 30, and
// a hard base from row 50. A drip hangs over a crack through the cap.
fn mesa(is_cracked: Bool = true) -> Erosion {
  ground = List.filled_by(grid.cell_count, cell => {
    (x, y) = (grid.column(cell), grid.row(cell))
    if y < 20 or not (100 <= x < 140) {
      Ground.sky
    } else {
      Ground.stone(if 30 <= y < 50 { 150 } else { 0 })
    }
  })

  segments: List<Segment> = if is_cracked {
    [Segment { from: vec2(120.5, 19.5), to: vec2(120.5, 38.5) }]
  } else {
    []
  }

  var erosion = Erosion { land: Mountain(ground), flow: Flow(Cracks.of(segments), Dice(1)) }
  erosion.drips.hang(cell_at(120, 12))
  erosion
}

fn run(edit erosion: Erosion, seconds: Int, rate: Rate = 60, strength: Strength = 5) {
  for _ in 0..seconds * 60 { erosion.step(rate, strength) }
}

const crack_end = cell_at(120, 38)

fn carved_in_ten_seconds(rate: Rate, strength: Strength) -> Int {
  var erosion = mesa()
  run(edit erosion, 10, rate, strength)
  erosion.land.caves.volume_at(crack_end)
}

test "acid creeps down a crack and hollows a silent chamber, which sounds once it breaks out" {
  var erosion = mesa()
  run(edit erosion, 10)
  expect erosion.land.caves.volume_at(crack_end) > 20
  expect erosion.land.caves.pitch_at(crack_end) is none
  expect erosion.land.rock[cell_at(120, 25)] == mountain.solid

  run(edit erosion, 60, strength: 10)
  expect erosion.land.caves.pitch_at(crack_end) is not none
}

test "a held cave stops growing until it's let go" {
  var erosion = mesa()
  run(edit erosion, 8)
  (id, volume) = (erosion.land.caves.owners[crack_end], erosion.land.caves.volume_at(crack_end))
  erosion.toggle_hold(id)
  run(edit erosion, 5, strength: 10)
  expect erosion.land.caves.volume_at(crack_end) == volume

  erosion.toggle_hold(id)
  run(edit erosion, 2)
  expect erosion.land.caves.volume_at(crack_end) > volume
}

test "acid pools on hard stone" {
  var erosion = mesa()
  run(edit erosion, 40)
  inside = erosion.drops.filter(drop => erosion.land.caves.is_hollow(drop.cell))
  expect inside.all(drop => grid.row(drop.cell) < 50)
  expect inside.count(drop => grid.row(drop.cell) == 49) > 15
}

test "acid runs off a hill that has no cracks" {
  var erosion = mesa(is_cracked: false)
  run(edit erosion, 20)
  expect erosion.land.rock == mesa().land.rock
  expect erosion.drops.any(drop => grid.row(drop.cell) > 200)
}

test "stronger acid and a faster drip each carve more" {
  expect carved_in_ten_seconds(0, 10) == 0
  expect carved_in_ten_seconds(10, 3) < carved_in_ten_seconds(60, 3) < carved_in_ten_seconds(60, 9)
}

test "a drip lets fall as many drops as its rate says" (rate: Rate) {
  var erosion = mesa(is_cracked: false)
  run(edit erosion, 2, rate)
  expect erosion.drops.size == rate * 2
}

test "once the drips stop, the acid is gone within 25 seconds" {
  var erosion = mesa()
  run(edit erosion, 5)
  run(edit erosion, 25, rate: 0)
  expect erosion.drops.is_empty()
}

test "in a flood, no drop gets into uncracked rock, and there are never too many" {
  var erosion = Erosion(Geology(4), 4)
  for k in 0..drips.most_drips { erosion.drips.hang(cell_at(k * 77, 0)) }
  for _ in 0..20 {
    run(edit erosion, 1, rate: 120, strength: 10)
    expect erosion.drops.size <= drips.most_drops
    expect erosion.drops.all(
      drop => erosion.land.is_air(drop.cell) or erosion.flow.cracks.is_cracked[drop.cell]
    )
  }

  expect erosion.drops.size > 5000
}

test "a drop that runs out of a cave's mouth doesn't bite the hillside" {
  var erosion = mesa()
  for _ in 0..70 * 60 {
    erosion.step(60, 10)
    expect erosion.drops.all(drop => drop.aim is :nothing or not erosion.land.is_sky(drop.cell))
  }

  expect erosion.land.caves.pitch_at(crack_end) is not none
}

// The proofs go by a drop's cell, but a person goes by where it's drawn.
test "a drop that bites is drawn close to the cell that it bites from" {
  var erosion = mesa(), gaps = List<F32>()
  for _ in 0..20 * 60 {
    erosion.step(60, 5)
    for drop in erosion.drops {
      if drop.aim is not :nothing { gaps.push((drop.place() - grid.center(drop.cell)).length()) }
    }
  }

  // One that has just hopped down a crack is still gliding there.
  expect gaps.count(gap => gap < 1) > gaps.size * 9 / 10
  expect gaps.all(gap => gap < 5)
}

test "drops fizz in chalk, and leap clear of its floor" {
  var erosion = mesa()
  run(edit erosion, 20)
  inside = erosion.drops.filter(drop => erosion.land.caves.is_hollow(drop.cell))

  // No splash is as fast as this.
  expect inside.any(drop => drop.motion.velocity.y < -0.5)
}

// For other modules' tests, which can't put an Erosion together.
pub fn without_cracks(take land: Mountain) -> Erosion {
  Erosion { land, flow: Flow(Cracks.of([]), Dice(1)) }
}
