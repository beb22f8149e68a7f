// Where each note's name goes on the screen: out in the sky, beyond its cave's mouth, or else
// just over a sealed cave. A silent name moves off the caves.
import shading { Vec2, vec2 }
import ./backdrop { Backdrop, Strip }
import ./caves { CaveId }
import ./drips { Drip }
import ./grid
import ./names { Name, Progress, Sound }
import ./plot { Plot }
import ./rings
import ./scale
import ./scene { Layout }
import ./vacancy { Vacancy }

const cells_from_mouth = 27

// A bare name needs this many pixels at the usual font size, held or not.
const bare_room = vec2(48, 28)

// A name goes up to this many pixels out of its way to find open sky.
const longest_detour = 140

// A silent name that has to move leaves the caves and dents this many pixels to grow, if it can, so
// that it needn't soon move again.
const growing_room = 6

// A drip is drawn within this many cells of its place.
const drip_reach = 6

// `x` and `y` are its center, in pixels. One that has had to move has a `tether` to its cave.
pub data PlacedName {
  key id: CaveId,
  note_name: Text,
  sound: Sound,
  progress: Progress?,
  hue: Int,
  x: Int,
  y: Int,
  tether: Tether?,
}

pub data Tether { from: Vec2, to: Vec2 }

// `earlier` has the names as they were last shown, in this same view.
pub fn place(
  names: [Name],
  backdrop: Backdrop,
  drips: [Drip] = [],
  hollows: [Strip] = [],
  earlier: [PlacedName] = [],
) -> List<PlacedName> {
  zoom = backdrop.zoom()
  reach = max(drip_reach * zoom, scene.finger_pixels).ceil()
  hung = drips.map(drip => Plot {
    center: backdrop.pixel_at(grid.center(drip.cell)).map(shading.floor),
    size: vec2(reach, reach) * 2,
  })

  // The names that can be tapped have first choice, and the bare ones before the rest.
  unplaced = names
    .sorted_by(name => (name.sound != :sounding, name.progress is not none, name.id))
    .map(name => UnplacedName.of(name, backdrop, hung))
  sounding = names.count(name => name.sound == :sounding)
  var board = Board {
    backdrop,
    caves: hollows.filter(strip => not strip.is_dent).map(strip => backdrop.plot_of(strip)),
    dents: hollows.filter(strip => strip.is_dent).map(strip => backdrop.plot_of(strip)),
    taken: hung,
  }

  var plots = unplaced[..sounding].map(name => board.squeeze_in(name) else name.home)

  // Spreading out leaves gaps, which a crowded window can't spare.
  var crowded = copy board
  plots += board.spread(unplaced[sounding..], earlier) else crowded.pack(unplaced[sounding..])
  List.filled_by(unplaced.size, k => unplaced[k].placed_at(plots[k]))
}

// A name that needs a place. `home` is where it goes if it can, and `cave` is where its line ends.
data UnplacedName { says: Name, home: Plot, cave: Vec2, is_in_the_way: Bool }

fn UnplacedName.of(name: Name, backdrop: Backdrop, drips: [Plot]) -> UnplacedName {
  room = enlarged(room_for(name), backdrop.layout)
  (cave, wanted) = match name.anchor {
    :roof(roof) => (roof, backdrop.pixel_at(roof) - vec2(0, room.y / 2 + 4))
    :mouth(mouth) =>
      (mouth, backdrop.pixel_at(mouth + backdrop.rocks.outward(mouth.x) * cells_from_mouth))
  }

  home = Plot { center: wanted, size: room }.within(backdrop.layout)
  is_in_the_way = drips.any(drip => drip.overlaps(home))
    or (name.sound == :sounding and name.progress is not none)
  UnplacedName { says: name, home, cave: backdrop.pixel_at(cave), is_in_the_way }
}

fn UnplacedName.placed_at(self, plot: Plot) -> PlacedName {
  PlacedName {
    id: @says.id,
    note_name: scale.name(@says.pitch),
    sound: @says.sound,
    progress: @says.progress,
    hue: rings.hue(@says.pitch).round().to_int_clamped(),
    x: plot.center.x.to_int_clamped(),
    y: plot.center.y.to_int_clamped(),
    tether: if plot == @home { none } else { tether_from(plot, @cave) },
  }
}

// The window, as names are put in it. `taken` has the drips and the names so far. There's a vacancy
// for each height of name and each margin that has been asked for, with how many of those it knows.
data Board {
  backdrop: Backdrop,
  caves: List<Plot>,
  dents: List<Plot>,
  taken: List<Plot>,
  full: Set<(Int, Int)> = Set(),
  vacancies: Map<(Int, Int), (Vacancy, Size)> = Map(),
}

// Puts each silent name where it hides nothing, if there's such a place. This is none if one is
// then left with no place at all.
fn Board.spread(edit self, names: [UnplacedName], earlier: [PlacedName]) -> List<Plot>? {
  // Finding that out by trying is slow, with hundreds of names.
  area = @backdrop.layout.size.x * @backdrop.layout.controls_top
  if names.sum(name => name.home.size.x * name.home.size.y) > area { return none }

  // Those that can stay where they are go first, so that one name's move doesn't shift the rest.
  kept = names.map(name => {
    was = try earlier.first_where(placed => placed.id == name.says.id)
    plot = Plot { ..name.home, center: vec2(F32(was.x), F32(was.y)) }.within(@backdrop.layout)
    if @is_clear(plot) { @put(plot) } else { none }
  })

  var plots = List<Plot>()
  for k, name in names {
    if kept[k] != name.home and @is_clear(name.home, ignoring: kept[k]) {
      plots.push(@put(name.home))
    } else {
      plots.push(kept[k] else @move_clear(name) else try @squeeze_in(name))
    }
  }

  plots
}

// Fits in as many silent names as it can, and only then moves those that hide something.
fn Board.pack(edit self, names: [UnplacedName]) -> List<Plot> {
  packed = names.map(name => @squeeze_in(name))
  List.filled_by(names.size, k => match packed[k] {
    some(plot) if @hides_something(plot) => @move_clear(names[k]) else plot
    some(plot) => plot
    none => names[k].home
  })
}

fn Board.put(edit self, plot: Plot) -> Plot {
  @taken.push(plot)
  plot
}

// Takes a place that's clear of the drips and the other names, whatever is behind it.
fn Board.squeeze_in(edit self, name: UnplacedName) -> Plot? {
  @put(@detour(name) else try free_place(name.home, @taken, @backdrop.layout, edit @full))
}

// Takes a place that's clear of the caves and the text too.
fn Board.move_clear(edit self, name: UnplacedName) -> Plot? {
  nearest = @nearest_clear(name.home, growing_room) else try @nearest_clear(name.home, 0)
  @put(if @detour(name) is some(plot) and not @hides_something(plot) { plot } else { nearest })
}

fn Board.detour(self, name: UnplacedName) -> Plot? {
  if name.is_in_the_way { open_sky(name.home, @taken, @backdrop) } else { none }
}

fn Board.hides_something(self, plot: Plot) -> Bool {
  plot.overlaps(@backdrop.text()) or @caves.any(cave => cave.overlaps(plot))
}

fn Board.is_clear(self, plot: Plot, ignoring: Plot? = none) -> Bool {
  not @taken.any(other => other.overlaps(plot) and ignoring != other) and not @hides_something(plot)
}

fn Board.nearest_clear(edit self, home: Plot, margin: Int) -> Plot? {
  key = (home.size.y.to_int_clamped(), margin)
  if not @vacancies.has(key) {
    var fresh = Vacancy(home.size, @backdrop.layout)
    fresh.keep_off(@backdrop.text())
    for hollow in if margin > 0 { @caves + @dents } else { @caves } {
      fresh.keep_off(Plot { ..hollow, size: hollow.size + F32(margin * 2) })
    }

    @vacancies[key] = (fresh, 0)
  }

  edit known = @vacancies[key]
  for other in @taken[known.1..] { known.0.keep_off(other) }
  known.1 = @taken.size
  known.0.nearest(home.center)
}

// A share or a silence takes a second line, and a stuck cave's advice a third.
fn room_for(name: Name) -> Vec2 {
  if name.sound == :stuck { return vec2(112, 56) }
  if name.sound == :sounding and name.progress is none { bare_room } else { vec2(84, 42) }
}

// Names grow with the browser's font. Their sides stay even, so that their edges are whole pixels.
fn enlarged(room: Vec2, layout: Layout) -> Vec2 {
  (room / 2 * max(layout.font_size / scene.usual_font_size, 1)).map(side => side.ceil()) * 2
}

// The nearest place that's free and hides neither the text nor the rock, if there's one close by.
// Over the rock, a name would take a tap that's meant for a cave.
fn open_sky(home: Plot, taken: [Plot], backdrop: Backdrop) -> Plot? {
  // These lie on a spiral, which covers a disc evenly from its middle outward.
  for k in 0..400 {
    offset = shading.direction(F32(k) * 2.4) * (F32(k) / 400).sqrt() * longest_detour
    plot = Plot { ..home, center: home.center + offset }.within(backdrop.layout)
    if not taken.any(other => other.overlaps(plot)) and backdrop.is_open_sky(plot) { return plot }
  }

  none
}

// A crowded name moves down if it can, or else up, or else aside. This is none if the area is
// full. `full` has the columns that have been searched in vain, by their middles and widths.
fn free_place(home: Plot, taken: [Plot], layout: Layout, edit full: Set<(Int, Int)>) -> Plot? {
  if not taken.any(other => other.overlaps(home)) { return home }
  var columns: List<F32> = [home.center.x]
  for other in taken {
    apart = (home.size.x + other.size.x) / 2
    columns.extend([other.center.x - apart, other.center.x + apart])
  }

  for x in columns.sorted_by(x => (x - home.center.x).abs()) {
    start = Plot { ..home, center: vec2(x, home.center.y) }.within(layout)
    column = (start.center.x.to_int_clamped(), start.size.x.to_int_clamped())
    if full.has(column) { continue }
    if free_row(start, taken, layout) is some(plot) { return plot }
    _ = full.add(column)
  }

  none
}

fn free_row(start: Plot, taken: [Plot], layout: Layout) -> Plot? {
  others = taken.filter(
    other => (other.center.x - start.center.x).abs() < (other.size.x + start.size.x) / 2
  )
  var rows: List<F32> = [start.center.y]
  for other in others {
    apart = (start.size.y + other.size.y) / 2
    rows.extend([other.center.y - apart, other.center.y + apart])
  }

  rows
    .sorted_by(y => (y < start.center.y, (y - start.center.y).abs()))
    .map(y => Plot { ..start, center: vec2(start.center.x, y) }.within(layout))
    .first_where(plot => not others.any(other => other.overlaps(plot)))
}

// It starts just inside the name, which is drawn a little smaller than its plot.
fn tether_from(plot: Plot, to: Vec2) -> Tether {
  Tether { from: to.min(plot.center + plot.size * 0.3).max(plot.center - plot.size * 0.3), to }
}
