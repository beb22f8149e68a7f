// Where each note's name goes on the screen: out in the sky, beyond its cave's mouth.
import shading { Vec2, vec2 }
import ./caves { CaveId }
import ./choir { Voice }
import ./geology { Geology }
import ./rings
import ./scale
import ./scene { Layout }

const cells_from_mouth = 27

// A label needs this many pixels.
const room = vec2(48, 28)

// `x` and `y` are its center, in pixels.
pub data Label { key id: CaveId, name: Text, hue: Int, x: Int, y: Int }

pub fn place(voices: [Voice], rocks: Geology, layout: Layout) -> List<Label> {
  camera = scene.camera_for(layout, rocks)
  var labels = List<Label>()
  for voice in voices.sorted_by(voice => voice.id) {
    mouth = voice.shape.mouth()
    wanted = (mouth + rocks.outward(mouth.x) * cells_from_mouth - camera.top_left) / camera.size
    at = free_place(wanted * layout.size, labels, vec2(layout.size.x, layout.controls_top))
    labels.push(Label {
      id: voice.id,
      name: scale.name(voice.pitch),
      hue: rings.hue(voice.pitch).round().to_int_clamped(),
      x: at.x.to_int_clamped(),
      y: at.y.to_int_clamped(),
    })
  }

  labels
}

// A crowded label moves down if it can, or else up, or else aside. It overlaps another only if the
// area is full.
fn free_place(wanted: Vec2, others: [Label], area: Vec2) -> Vec2 {
  (least, most) = (room / 2, area - room / 2)
  home = wanted.min(most).max(least)
  var columns: List<F32> = [home.x], rows: List<F32> = [home.y]
  for other in others {
    columns.extend([F32(other.x) - room.x, F32(other.x) + room.x])
    rows.extend([F32(other.y) - room.y, F32(other.y) + room.y])
  }

  columns.sort_by(x => (x - home.x).abs())
  rows.sort_by(y => (y < home.y, (y - home.y).abs()))
  for x in columns {
    for y in rows {
      at = vec2(x, y).min(most).max(least)
      if not others.any(other => other.overlaps(at)) { return at }
    }
  }

  home
}

fn Label.overlaps(self, at: Vec2) -> Bool {
  (F32(@x) - at.x).abs() < room.x and (F32(@y) - at.y).abs() < room.y
}
