// Where each note's name goes on the screen: out in the sky, beyond its cave's mouth, or else
// just over a sealed cave.
import shading { Camera2d, Vec2, vec2 }
import ./caves { CaveId }
import ./drips { Drip }
import ./geology { Geology }
import ./grid
import ./names { Name, Progress, Sound }
import ./rings
import ./scale
import ./scene { Layout }

const cells_from_mouth = 27

// A bare name needs this many pixels. That allows for the gem, so it doesn't move when it's held.
const bare_room = vec2(64, 28)

// A drip is drawn within this many cells of its place.
const drip_reach = 6

// `x` and `y` are its center, in pixels.
pub data Label {
  key id: CaveId,
  name: Text,
  sound: Sound,
  progress: Progress?,
  hue: Int,
  x: Int,
  y: Int,
}

// A part of the window, in pixels.
data Plot { center: Vec2, size: Vec2 }

fn Plot.overlaps(self, other: Plot) -> Bool {
  (gap, needed) = ((@center - other.center).abs(), (@size + other.size) / 2)
  gap.x < needed.x and gap.y < needed.y
}

pub fn place(names: [Name], rocks: Geology, layout: Layout, drips: [Drip] = []) -> List<Label> {
  camera = scene.camera_for(layout, rocks)
  zoom = layout.size.y / camera.size.y
  reach = max(drip_reach * zoom, scene.finger_pixels).ceil()
  hung = drips.map(drip => Plot {
    center: ((grid.center(drip.cell) - camera.top_left) * zoom).map(shading.floor),
    size: vec2(reach, reach) * 2,
  })

  var labels = List<Label>(), taken = copy hung

  // The names that can be tapped have first choice.
  for name in names.sorted_by(name => (name.sound != :sounding, name.id)) {
    room = room_for(name)
    wanted = match name.anchor {
      :roof(roof) => (roof - camera.top_left) * zoom - vec2(0, room.y / 2)
      :mouth(mouth) => {
        // A longer name stands farther off, so that it doesn't cover its own cave.
        away = vec2(1, 1) * cells_from_mouth * zoom + room - bare_room
        (mouth - camera.top_left) * zoom + rocks.outward(mouth.x) * away
      }
    }

    home = Plot { center: wanted, size: room }.within(layout)
    plot = free_place(beside_drips(home, hung, rocks, camera, layout), taken, layout)
    taken.push(plot)
    labels.push(Label {
      id: name.id,
      name: scale.name(name.pitch),
      sound: name.sound,
      progress: name.progress,
      hue: rings.hue(name.pitch).round().to_int_clamped(),
      x: plot.center.x.to_int_clamped(),
      y: plot.center.y.to_int_clamped(),
    })
  }

  labels
}

// A share or a silence takes a second line, and a stuck cave's advice a third.
fn room_for(name: Name) -> Vec2 {
  if name.sound == :stuck { return vec2(112, 56) }
  if name.sound == :sounding and name.progress is none { bare_room } else { vec2(84, 42) }
}

// The nearest place, in whole pixels, that's in the window and above the controls.
fn Plot.within(self, layout: Layout) -> Plot {
  most = vec2(layout.size.x, layout.controls_top) - @size / 2
  Plot { ..self, center: @center.min(most).max(@size / 2).map(shading.floor) }
}

// A label that's in a drip's way steps to one side of it. It keeps off the text if it can, and off
// the rock, where it would take a tap that's meant for a cave.
fn beside_drips(
  home: Plot,
  hung: [Plot],
  rocks: Geology,
  camera: Camera2d,
  layout: Layout,
) -> Plot {
  drip = hung.first_where(drip => drip.overlaps(home)) else return home
  (at, apart) = (home.center, (home.size + drip.size) / 2)
  (least, most) = (drip.center - apart, drip.center + apart)
  sides = [vec2(least.x, at.y), vec2(most.x, at.y), vec2(at.x, least.y), vec2(at.x, most.y)]
  text = Plot { center: layout.text_corner / 2, size: layout.text_corner }
  sides
      .map(center => Plot { ..home, center }.within(layout))
      .min_by(
        side => (
          hung.any(other => other.overlaps(side)),
          side.overlaps(text),
          side.covers_rock(rocks, camera, layout),
          (side.center - at).length().to_int_clamped(),
        )
      )
    else panic("a drip has sides")
}

fn Plot.covers_rock(self, rocks: Geology, camera: Camera2d, layout: Layout) -> Bool {
  [F32(-0.5), 0, 0.5].any(across => {
    edge = camera.top_left + (@center + @size * vec2(across, 0.5)) / layout.size * camera.size
    edge.y > rocks.skyline(edge.x)
  })
}

// A crowded label moves down if it can, or else up, or else aside. It overlaps something only if
// the area is full.
fn free_place(home: Plot, taken: [Plot], layout: Layout) -> Plot {
  var columns: List<F32> = [home.center.x], rows: List<F32> = [home.center.y]
  for other in taken {
    apart = (home.size + other.size) / 2
    columns.extend([other.center.x - apart.x, other.center.x + apart.x])
    rows.extend([other.center.y - apart.y, other.center.y + apart.y])
  }

  columns.sort_by(x => (x - home.center.x).abs())
  rows.sort_by(y => (y < home.center.y, (y - home.center.y).abs()))
  for x in columns {
    for y in rows {
      plot = Plot { ..home, center: vec2(x, y) }.within(layout)
      if not taken.any(other => other.overlaps(plot)) { return plot }
    }
  }

  home
}
