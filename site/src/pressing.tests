import shading { vec2 }
import ./grid { Cell, cell_at }
import ./helpers { quarry, room }

const hung = cell_at(30, 12)
const on_the_drip = Event.down(grid.center(hung), 2)
const moved = Event.drag(vec2(25, 15))
const tap = Event.lift(true, true)

// The drips and the pick after these events, in an open cave that has one drip.
fn after(events: [Event]) -> (List<Cell>, Pick) {
  land = quarry(room(1, 10, 20) + room(21, 10, 200), [])
  var press = Press(), drips = Drips(), pick = Pick()
  drips.hang(hung)
  for event in events { press.follow(event, edit drips, land, edit pick) }
  (drips.all.map(drip => drip.cell), pick)
}

test "a second finger takes a press back and ends it, while a cancel only ends it" {
  expect after([on_the_drip, moved, :second_finger, moved, tap]).0 == [hung]
  expect after([on_the_drip, moved, :cancel, :second_finger, tap]).0 == [cell_at(25, 15)]
}

test "a tap takes its drip down after the page has been left, but not after the mountain has" {
  expect after([on_the_drip, :page_left, tap]).0 == []
  expect after([on_the_drip, :mountain_left, tap]).0 == [hung]
}

test "a press in tuning leaves the drips alone, and chimes once at most" {
  (time, can_chime, on_landing, in_all) = each(
    (ChimeTime.at_once, true, 1, 1),
    (ChimeTime.on_lifting, true, 0, 1),
    (ChimeTime.on_lifting, false, 0, 0),
    (ChimeTime.not_at_all, true, 0, 0),
  )
  (down, lift) = (Event.down_in_tuning(grid.center(hung), 2, time), Event.lift(false, can_chime))
  expect after([down]).1.last_serial == on_landing

  (cells, pick) = after([down, moved, :second_finger, lift, lift])
  expect cells == [hung] and pick.cave is not none and pick.last_serial == in_all
}
