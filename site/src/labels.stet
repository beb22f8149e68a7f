// Where each note's name goes on the screen: out in the sky, beyond its cave's mouth, or else
// just over a sealed cave.
import shading { Camera2d, Vec2, vec2 }
import ./caves { CaveId }
import ./drips { Drip }
import ./geology { Geology }
import ./grid
import ./names { Name, Progress, Sound }
import ./rings
import ./scale
import ./scene { Layout }

const cells_from_mouth = 27

// A bare name needs this many pixels at the usual font size, held or not.
const bare_room = vec2(48, 28)

// A label goes up to this many pixels out of its way to find open sky.
const longest_detour = 140

// A drip is drawn within this many cells of its place.
const drip_reach = 6

// `x` and `y` are its center, in pixels. One that has had to move has a `tether` to its cave.
pub data Label {
  key id: CaveId,
  name: Text,
  sound: Sound,
  progress: Progress?,
  hue: Int,
  x: Int,
  y: Int,
  tether: Tether?,
}

pub data Tether { from: Vec2, to: Vec2 }

// A part of the window, in pixels.
data Plot { center: Vec2, size: Vec2 }

fn Plot.overlaps(self, other: Plot) -> Bool {
  (gap, needed) = ((@center - other.center).abs(), (@size + other.size) / 2)
  gap.x < needed.x and gap.y < needed.y
}

pub fn place(names: [Name], rocks: Geology, layout: Layout, drips: [Drip] = []) -> List<Label> {
  backdrop = Backdrop { layout, camera: scene.camera_for(layout, rocks), rocks }
  zoom = backdrop.zoom()
  reach = max(drip_reach * zoom, scene.finger_pixels).ceil()
  hung = drips.map(drip => Plot {
    center: backdrop.pixel_at(grid.center(drip.cell)).map(shading.floor),
    size: vec2(reach, reach) * 2,
  })

  var labels = List<Label>(), taken = copy hung, full = Set<(Int, Int)>()

  // The names that can be tapped have first choice, and the bare ones before the rest.
  for name in names.sorted_by(
    name => (name.sound != :sounding, name.progress is not none, name.id)
  ) {
    room = enlarged(room_for(name), layout)
    (cave, wanted) = match name.anchor {
      :roof(roof) => (roof, backdrop.pixel_at(roof) - vec2(0, room.y / 2 + 4))
      :mouth(mouth) => (mouth, backdrop.pixel_at(mouth + rocks.outward(mouth.x) * cells_from_mouth))
    }

    home = Plot { center: wanted, size: room }.within(layout)
    is_in_the_way = hung.any(drip => drip.overlaps(home))
      or (name.sound == :sounding and name.progress is not none)
    detour = if is_in_the_way { open_sky(home, taken, backdrop) } else { none }
    found = if detour is none { free_place(home, taken, layout, edit full) } else { detour }
    if found is some(free) { taken.push(free) }
    plot = found else home
    labels.push(Label {
      id: name.id,
      name: scale.name(name.pitch),
      sound: name.sound,
      progress: name.progress,
      hue: rings.hue(name.pitch).round().to_int_clamped(),
      x: plot.center.x.to_int_clamped(),
      y: plot.center.y.to_int_clamped(),
      tether: if plot == home { none } else { plot.tether_to(backdrop.pixel_at(cave)) },
    })
  }

  labels
}

// A share or a silence takes a second line, and a stuck cave's advice a third.
fn room_for(name: Name) -> Vec2 {
  if name.sound == :stuck { return vec2(112, 56) }
  if name.sound == :sounding and name.progress is none { bare_room } else { vec2(84, 42) }
}

// Names grow with the browser's font. Their sides stay even, so that their edges are whole pixels.
fn enlarged(room: Vec2, layout: Layout) -> Vec2 {
  (room / 2 * max(layout.font_size / scene.usual_font_size, 1)).map(side => side.ceil()) * 2
}

// It starts just inside the label, which is drawn a little smaller than its plot.
fn Plot.tether_to(self, to: Vec2) -> Tether {
  Tether { from: to.min(@center + @size * 0.3).max(@center - @size * 0.3), to }
}

// The nearest place, in whole pixels, that's in the window and above the controls.
fn Plot.within(self, layout: Layout) -> Plot {
  most = vec2(layout.size.x, layout.controls_top) - @size / 2
  Plot { ..self, center: @center.min(most).max(@size / 2).map(shading.floor) }
}

// The nearest place that's free and hides neither the text nor the rock, if there's one close by.
// Over the rock, a label would take a tap that's meant for a cave.
fn open_sky(home: Plot, taken: [Plot], backdrop: Backdrop) -> Plot? {
  // These lie on a spiral, which covers a disc evenly from its middle outward.
  for k in 0..400 {
    offset = shading.direction(F32(k) * 2.4) * (F32(k) / 400).sqrt() * longest_detour
    plot = Plot { ..home, center: home.center + offset }.within(backdrop.layout)
    if not taken.any(other => other.overlaps(plot)) and not backdrop.is_hidden_by(plot) {
      return plot
    }
  }

  none
}

// A crowded label moves down if it can, or else up, or else aside. This is none if the area is
// full. `full` has the columns that have been searched in vain, by their middles and widths.
fn free_place(home: Plot, taken: [Plot], layout: Layout, edit full: Set<(Int, Int)>) -> Plot? {
  if not taken.any(other => other.overlaps(home)) { return home }
  var columns: List<F32> = [home.center.x]
  for other in taken {
    apart = (home.size.x + other.size.x) / 2
    columns.extend([other.center.x - apart, other.center.x + apart])
  }

  for x in columns.sorted_by(x => (x - home.center.x).abs()) {
    start = Plot { ..home, center: vec2(x, home.center.y) }.within(layout)
    column = (start.center.x.to_int_clamped(), start.size.x.to_int_clamped())
    if full.has(column) { continue }
    if free_row(start, taken, layout) is some(plot) { return plot }
    _ = full.add(column)
  }

  none
}

fn free_row(start: Plot, taken: [Plot], layout: Layout) -> Plot? {
  others = taken.filter(
    other => (other.center.x - start.center.x).abs() < (other.size.x + start.size.x) / 2
  )
  var rows: List<F32> = [start.center.y]
  for other in others {
    apart = (start.size.y + other.size.y) / 2
    rows.extend([other.center.y - apart, other.center.y + apart])
  }

  rows
    .sorted_by(y => (y < start.center.y, (y - start.center.y).abs()))
    .map(y => Plot { ..start, center: vec2(start.center.x, y) }.within(layout))
    .first_where(plot => not others.any(other => other.overlaps(plot)))
}

// What the window shows behind the labels.
data Backdrop { layout: Layout, camera: Camera2d, rocks: Geology }

fn Backdrop.zoom(self) -> F32 { @layout.size.y / @camera.size.y }
fn Backdrop.pixel_at(self, place: Vec2) -> Vec2 { (place - @camera.top_left) * @zoom() }

fn Backdrop.is_hidden_by(self, plot: Plot) -> Bool {
  plot.overlaps(Plot { center: @layout.text_corner / 2, size: @layout.text_corner })
    or [F32(-0.5), -0.25, 0, 0.25, 0.5].any(across => {
      edge = @camera.top_left + (plot.center + plot.size * vec2(across, 0.5)) / @zoom()
      edge.y > @rocks.skyline(edge.x)
    })
}
