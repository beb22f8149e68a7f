// Which caves have a name on the page, and what each says. placing.stet finds them their places.
import shading { Vec2 }
import ./caves { CaveId }
import ./choir { Voice }
import ./grid
import ./mountain { Mountain }
import ./scale { Note }

// A `stuck` cave is sealed, and its target leaves it no room to break out.
pub type Sound = sounding | silent | stuck

// What a name points to: an open cave's mouth, or a sealed one's roof.
pub type Anchor = mouth(Vec2) | roof(Vec2)

pub data Progress { target: Note, percent: Int }

// For a cave that has no voice, `pitch` is the one that it would have.
pub data Name {
  id: CaveId,
  pitch: Int,
  anchor: Anchor,
  sound: Sound = :sounding,
  progress: Progress? = none,
}

pub fn Name.of(voice: Voice) -> Name {
  Name { id: voice.id, pitch: voice.pitch, anchor: :mouth(voice.shape.mouth()) }
}

// Each voice has a name, and so has any other cave that's picked or has a target.
pub fn all(voices: [Voice], land: Mountain, picked: CaveId?) -> List<Name> {
  var names = voices.map(Name.of)
  for id, _ in land.caves.by_id {
    is_named = picked == id or land.targets.has(id)
    if is_named and not voices.any(voice => voice.id == id) { names.push(silent_name(land, id)) }
  }

  for edit name in names {
    volume = land.caves.volume_at(name.id)
    name.progress = land.targets.get(name.id)
      .map(target => Progress { target, percent: scale.progress(volume, target) })
  }

  names
}

fn silent_name(land: Mountain, id: CaveId) -> Name {
  cave = land.caves.by_id[id]
  pitch = scale.pitch(cave.volume)
  if cave.mouth is some(mouth) {
    return Name { id, pitch, anchor: :mouth(grid.center(mouth)), sound: :silent }
  }

  var top = id
  while grid.row(top) > 0 and land.is_air(grid.beside(top, :above)) {
    top = grid.beside(top, :above)
  }

  is_full = land.targets.get(id) is some(target) and cave.volume == scale.rest_of(target).largest
  Name { id, pitch, anchor: :roof(grid.center(top)), sound: if is_full { :stuck } else { :silent } }
}
