// Where each note's name goes on the screen: out in the sky, beyond its cave's mouth.
import shading { Vec2, vec2 }
import ./caves { CaveId }
import ./choir { Voice }
import ./geology { Geology }
import ./rings
import ./scale
import ./scene

const cells_from_mouth = 27

// A label needs this many pixels.
const room = vec2(48, 28)

// `x` and `y` are its center, in pixels.
pub data Label { key id: CaveId, name: Text, hue: Int, x: Int, y: Int }

pub fn place(voices: [Voice], rocks: Geology, window_size: Vec2) -> List<Label> {
  camera = scene.camera_for(window_size.x / window_size.y)
  var labels = List<Label>()
  for voice in voices.sorted_by(voice => voice.id) {
    mouth = voice.shape.mouth()
    wanted = (mouth + rocks.outward(mouth.x) * cells_from_mouth - camera.top_left) / camera.size
    var at = (wanted * window_size).min(window_size - room / 2).max(room / 2)
    while labels.any(other => other.overlaps(at)) { at.y += 2 }
    labels.push(Label {
      id: voice.id,
      name: scale.name(voice.pitch),
      hue: rings.hue(voice.pitch).round().to_int_clamped(),
      x: at.x.to_int_clamped(),
      y: at.y.to_int_clamped(),
    })
  }

  labels
}

fn Label.overlaps(self, at: Vec2) -> Bool {
  (F32(@x) - at.x).abs() < room.x and (F32(@y) - at.y).abs() < room.y
}
