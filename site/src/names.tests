import ./choir { Choir }
import ./grid { cell_at }
import ./helpers { note, quarry, room }

fn said(land: Mountain, picked: CaveId? = none) -> List<Text> {
  all(Choir.resume(land.caves, land.held).voices, land, picked).map(name => {
    progress = name.progress.map(it => " {scale.note_name(it.target)} {it.percent}") else ""
    "{scale.name(name.pitch)} {name.sound.name}{progress}"
  })
}

test "a cave with a target shows its note, its target and its share, even after a join" {
  (west, wall) = (cell_at(1, 10), cell_at(21, 10))
  var land = quarry(room(1, 10, 100) + room(22, 10, 200), [wall])
  expect said(land) == ["D5 sounding"]

  land.set_target(west, note("C4"))
  expect said(land) == ["D5 sounding C4 18"]

  _ = land.etch(wall, mountain.solid)
  expect said(land) == ["G4 sounding C4 54"]
}

test "a sealed cave has a name only while it's picked or has a target, and says when it's stuck" {
  (id, cells) = (cell_at(2, 10), room(2, 10, 301))
  var land = quarry(cells[..240], cells[240..])
  expect said(land).is_empty() and said(land, id) == ["G4 silent"]

  land.set_target(id, note("G4"))
  for cell in cells[240..] {
    expect said(land) == ["G4 silent G4 100"] and said(land, id) == said(land)
    _ = land.etch(cell, mountain.solid)
  }

  expect said(land) == ["G4 stuck G4 100"]
  land.set_target(id, note("F4"))
  expect said(land) == ["G4 silent F4 96"]
}

test "an open cave that's waiting for a voice is silent, but doesn't ask for a lower note" {
  var land = quarry(
    List.filled_by(17, k => room(1, k * 3, if k == 0 { 31 } else { 40 })).flat_map(it => it),
    [],
  )
  land.set_target(cell_at(1, 0), note("D6"))
  expect said(land)[16..] == ["D6 silent D6 100"]
}
