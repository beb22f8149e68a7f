import shading { vec2 }
import ./grid { cell_at }
import ./helpers { cliff, dig_room }

// An open cave, a sealed one of 24 cells to its right, and a dent of 23 below that.
fn three_caves() -> Caves {
  var caves = cliff()
  dig_room(edit caves, 1, 10, 40, 10)
  dig_room(edit caves, 50, 10, 6, 4)
  dig_room(edit caves, 50, 20, 23, 1)
  caves
}

const open = cell_at(1, 10)
const sealed = cell_at(50, 10)

test "a tap picks the cave under it, or else the nearest within reach, but never a dent" {
  caves = three_caves()
  expect near(caves, vec2(40.9, 12), 30) == open and near(caves, vec2(50.1, 12), 0) == sealed
  expect near(caves, vec2(45, 12), 30) == open and near(caves, vec2(46, 12), 30) == sealed
  expect near(caves, vec2(55, 20.5), 7) == sealed and near(caves, vec2(55, 20.5), 6) is none
  expect near(caves, vec2(-3, 12), 5) == open and near(caves, vec2(-300, 12), 5) is none
}

test "wherever a tap lands, it picks only a cave that's within its reach" (at: Vec2) {
  is_close = -4 <= at.x <= 61 and 5 <= at.y <= 25
  expect is_close or near(three_caves(), at, 5) is none
}

test "keys reach every cave in turn, either way, but no dent" {
  var caves = three_caves()
  dig_room(edit caves, 5, 50, 30, 1)
  low = cell_at(5, 50)
  starts = [none, some(open), some(low), some(sealed)]
  expect starts.filter_map(from => step(caves, from, :next)) == [open, low, sealed, open]
  expect starts.filter_map(from => step(caves, from, :previous)) == [sealed, sealed, open, low]
  expect step(cliff(), none, :next) is none
}
