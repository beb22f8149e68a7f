import shading { vec2 }
import ./grid { cell_at }
import ./helpers { cliff, dig_room }
import ./scale

// An open cave, a sealed one of 24 cells to its right, and a dent of 23 below that.
fn three_caves() -> Caves {
  var caves = cliff()
  dig_room(edit caves, 1, 10, 40, 10)
  dig_room(edit caves, 50, 10, 6, 4)
  dig_room(edit caves, 50, 20, 23, 1)
  caves
}

const open = cell_at(1, 10)
const sealed = cell_at(50, 10)

test "a tap picks the cave under it, or else the nearest within reach, but never a dent" {
  caves = three_caves()
  expect near(caves, vec2(40.9, 12), 30) == open and near(caves, vec2(50.1, 12), 0) == sealed
  expect near(caves, vec2(45, 12), 30) == open and near(caves, vec2(46, 12), 30) == sealed
  expect near(caves, vec2(55, 20.5), 7) == sealed and near(caves, vec2(55, 20.5), 6) is none
  expect near(caves, vec2(-3, 12), 5) == open and near(caves, vec2(-300, 12), 5) is none
}

test "wherever a tap lands, it picks only a cave that's within its reach" (at: Vec2) {
  is_close = -4 <= at.x <= 61 and 5 <= at.y <= 25
  expect is_close or near(three_caves(), at, 5) is none
}

test "keys reach every cave in turn, either way, but no dent" {
  var caves = three_caves()
  dig_room(edit caves, 5, 50, 30, 1)
  low = cell_at(5, 50)
  starts = [none, some(open), some(low), some(sealed)]
  expect starts.filter_map(from => step(caves, from, :next)) == [open, low, sealed, open]
  expect starts.filter_map(from => step(caves, from, :previous)) == [sealed, sealed, open, low]
  expect step(cliff(), none, :next) is none
}

fn knocked(caves: Caves, id: CaveId?) -> Pick {
  var pick = Pick()
  pick.choose(id)
  pick.knock(caves)
  pick
}

fn heard(pick: Pick) -> Text? { pick.chime.map(chime => scale.name(chime.pitch)) }

test "a knock makes an open cave chime, and each knock is a new chime" {
  caves = three_caves()
  var pick = knocked(caves, open)
  expect heard(pick) == "F4" and pick.chime?.serial == 1 and pick.chime?.mouth == open
  pick.knock(caves)
  expect heard(pick) == "F4" and pick.chime?.serial == 2
  expect knocked(caves, none).chime is none
}

test "a sealed cave doesn't chime, even if it opens just after the knock" {
  var caves = three_caves()
  var pick = knocked(caves, sealed)
  expect pick.cave == sealed and pick.chime is none

  dig_room(edit caves, 41, 10, 9, 1)
  pick.follow(caves)
  expect pick.cave == open and pick.chime is none
  pick.knock(caves)
  expect heard(pick) == "D4"
}

test "a chime moves as its cave grows and is swallowed, and isn't struck again" {
  var caves = three_caves()
  dig_room(edit caves, 1, 21, 20, 10)
  var pick = knocked(caves, cell_at(1, 21))
  expect heard(pick) == "A4"

  dig_room(edit caves, 21, 21, 5, 10)
  pick.follow(caves)
  expect heard(pick) == "G4"

  dig_room(edit caves, 9, 20, 1, 1)
  pick.follow(caves)
  expect heard(pick) == "C4" and pick.chime?.cave == open and pick.chime?.serial == 1
}

test "a chime that has been ended doesn't come back" {
  caves = three_caves()
  var pick = knocked(caves, open)
  if each(true, false) { pick.hush() } else { pick.choose(each(none, some(open), some(sealed))) }
  pick.follow(caves)
  expect pick.chime is none
}
