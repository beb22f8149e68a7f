// How many steps each of these frames takes.
fn steps_at(edit pace: Pace, frames: [F64]) -> List<Int> {
  frames.map(now => {
    pace.begin_frame(now)
    var steps = 0
    while pace.take_step() { steps += 1 }
    steps
  })
}

test "frames that come a little early or late still take one step each" {
  var pace = Pace()
  expect steps_at(edit pace, [500.0, 516.0, 535.0, 548.0, 566.7]) == [0, 1, 1, 1, 1]
}

test "a late frame takes six steps, and the time in a pause takes none" {
  var pace = Pace()
  expect steps_at(edit pace, [0.0, 5000.0, 5016.0]) == [0, 6, 1]
  pace.pause()
  expect steps_at(edit pace, [9000.0, 9016.0]) == [0, 1]
}
