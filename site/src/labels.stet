// Where each note's name goes on the screen: out in the sky, beyond its cave's mouth, or else
// just over a sealed cave.
import shading { Camera2d, Vec2, vec2 }
import ./caves { CaveId }
import ./drips { Drip }
import ./geology { Geology }
import ./grid
import ./names { Name, Progress, Sound }
import ./rings
import ./scale
import ./scene { Layout }

const cells_from_mouth = 27

// A bare name needs this many pixels, held or not.
const bare_room = vec2(48, 28)

// A label goes up to this many pixels out of its way to find open sky.
const longest_detour = 140

// A drip is drawn within this many cells of its place.
const drip_reach = 6

// `x` and `y` are its center, in pixels.
pub data Label {
  key id: CaveId,
  name: Text,
  sound: Sound,
  progress: Progress?,
  hue: Int,
  x: Int,
  y: Int,
}

// A part of the window, in pixels.
data Plot { center: Vec2, size: Vec2 }

fn Plot.overlaps(self, other: Plot) -> Bool {
  (gap, needed) = ((@center - other.center).abs(), (@size + other.size) / 2)
  gap.x < needed.x and gap.y < needed.y
}

pub fn place(names: [Name], rocks: Geology, layout: Layout, drips: [Drip] = []) -> List<Label> {
  backdrop = Backdrop { layout, camera: scene.camera_for(layout, rocks), rocks }
  zoom = backdrop.zoom()
  reach = max(drip_reach * zoom, scene.finger_pixels).ceil()
  hung = drips.map(drip => Plot {
    center: backdrop.pixel_at(grid.center(drip.cell)).map(shading.floor),
    size: vec2(reach, reach) * 2,
  })

  var labels = List<Label>(), taken = copy hung

  // The names that can be tapped have first choice, and the bare ones before the rest.
  for name in names.sorted_by(
    name => (name.sound != :sounding, name.progress is not none, name.id)
  ) {
    room = room_for(name)
    wanted = match name.anchor {
      :roof(roof) => backdrop.pixel_at(roof) - vec2(0, room.y / 2)
      :mouth(mouth) => backdrop.pixel_at(mouth + rocks.outward(mouth.x) * cells_from_mouth)
    }

    home = Plot { center: wanted, size: room }.within(layout)
    is_in_the_way =
      hung.any(drip => drip.overlaps(home)) or (name.sound == :sounding and room != bare_room)
    detour = if is_in_the_way { open_sky(home, taken, backdrop) } else { none }
    plot = detour else free_place(home, taken, layout)
    taken.push(plot)
    labels.push(Label {
      id: name.id,
      name: scale.name(name.pitch),
      sound: name.sound,
      progress: name.progress,
      hue: rings.hue(name.pitch).round().to_int_clamped(),
      x: plot.center.x.to_int_clamped(),
      y: plot.center.y.to_int_clamped(),
    })
  }

  labels
}

// A share or a silence takes a second line, and a stuck cave's advice a third.
fn room_for(name: Name) -> Vec2 {
  if name.sound == :stuck { return vec2(112, 56) }
  if name.sound == :sounding and name.progress is none { bare_room } else { vec2(84, 42) }
}

// The nearest place, in whole pixels, that's in the window and above the controls.
fn Plot.within(self, layout: Layout) -> Plot {
  most = vec2(layout.size.x, layout.controls_top) - @size / 2
  Plot { ..self, center: @center.min(most).max(@size / 2).map(shading.floor) }
}

// The nearest place that's free and hides neither the text nor the rock, if there's one close by.
// Over the rock, a label would take a tap that's meant for a cave.
fn open_sky(home: Plot, taken: [Plot], backdrop: Backdrop) -> Plot? {
  // These lie on a spiral, which covers a disc evenly from its middle outward.
  for k in 0..400 {
    offset = shading.direction(F32(k) * 2.4) * (F32(k) / 400).sqrt() * longest_detour
    plot = Plot { ..home, center: home.center + offset }.within(backdrop.layout)
    if not taken.any(other => other.overlaps(plot)) and not backdrop.is_hidden_by(plot) {
      return plot
    }
  }

  none
}

// A crowded label moves down if it can, or else up, or else aside. It overlaps something only if
// the area is full.
fn free_place(home: Plot, taken: [Plot], layout: Layout) -> Plot {
  var columns: List<F32> = [home.center.x], rows: List<F32> = [home.center.y]
  for other in taken {
    apart = (home.size + other.size) / 2
    columns.extend([other.center.x - apart.x, other.center.x + apart.x])
    rows.extend([other.center.y - apart.y, other.center.y + apart.y])
  }

  columns.sort_by(x => (x - home.center.x).abs())
  rows.sort_by(y => (y < home.center.y, (y - home.center.y).abs()))
  for x in columns {
    for y in rows {
      plot = Plot { ..home, center: vec2(x, y) }.within(layout)
      if not taken.any(other => other.overlaps(plot)) { return plot }
    }
  }

  home
}

// What the window shows behind the labels.
data Backdrop { layout: Layout, camera: Camera2d, rocks: Geology }

fn Backdrop.zoom(self) -> F32 { @layout.size.y / @camera.size.y }
fn Backdrop.pixel_at(self, place: Vec2) -> Vec2 { (place - @camera.top_left) * @zoom() }

fn Backdrop.is_hidden_by(self, plot: Plot) -> Bool {
  plot.overlaps(Plot { center: @layout.text_corner / 2, size: @layout.text_corner })
    or [F32(-0.5), -0.25, 0, 0.25, 0.5].any(across => {
      edge = @camera.top_left + (plot.center + plot.size * vec2(across, 0.5)) / @zoom()
      edge.y > @rocks.skyline(edge.x)
    })
}
