// Where each name goes in the window. Its home is out in the sky, beyond its cave's mouth, or else
// just over a sealed cave. This decides what it tries in place of that, and board.stet searches.
import shading { Camera2d, Vec2, vec2 }
import ./backdrop { Backdrop, Strip }
import ./board { Board }
import ./caves { CaveId }
import ./drips { Drip }
import ./grid
import ./names { Name, Progress, Sound }
import ./plot { Plot }
import ./rings
import ./scale
import ./scene { Layout }
import ./world { World }

const cells_from_mouth = 27

// A bare name needs this many pixels at the usual font size, held or not.
const bare_room = vec2(48, 28)

// A silent name that has to move leaves the caves and dents this many pixels to grow, if it can, so
// that it needn't soon move again.
const growing_room = 6

// A drip is drawn within this many cells of its place.
const drip_reach = 6

// `x` and `y` are its center, in pixels. One that has had to move has a `tether` to its cave.
pub data PlacedName {
  key id: CaveId,
  note_name: Text,
  sound: Sound,
  progress: Progress?,
  hue: Int,
  x: Int,
  y: Int,
  tether: Tether?,
}

pub data Tether { from: Vec2, to: Vec2 }

// The names as they were last placed, and the view that they were placed in.
pub type Placement { pub readonly names: List<PlacedName> = [], camera: Camera2d? = none }

pub fn Placement.new() -> Placement { Placement {} }

pub fn Placement.update(edit self, world: World, picked: CaveId?, behind: Backdrop) {
  land = world.erosion.land
  named = names.all(world.choir.voices, land, picked)

  // Finding the caves takes a pass over the whole grid, and only silent names keep off them.
  has_silent = named.any(name => name.sound != :sounding)
  hollows = if has_silent { backdrop.strips(land.caves) } else { [] }

  // Where a name was means nothing once the mountain has moved in the window.
  if @camera != behind.camera { @names.clear() }
  @camera = behind.camera
  @names = place(named, behind, world.erosion.drips.all, hollows, @names)
}

// `home` is where it goes if it can, and `cave` is where its line ends.
data UnplacedName { says: Name, home: Plot, cave: Vec2, wants_sky: Bool }

type Search = sky | clear_sky | roomy_vacancy | vacancy | gap

// A name tries one of these lists in order, and takes the first place that's found. The first list
// finds any place that's free, and the second only one that hides no cave and no text.
const anywhere: List<Search> = [:sky, :gap]
const in_the_clear: List<Search> = [:clear_sky, :roomy_vacancy, :vacancy]

fn take_place(edit board: Board, name: UnplacedName, searches: [Search]) -> Plot? {
  for search in searches {
    found = match search {
      :sky | :clear_sky if not name.wants_sky => none
      :sky => board.find_sky(name.home)
      :clear_sky => {
        plot = board.find_sky(name.home) else continue
        if board.hides_something(plot) { none } else { some(plot) }
      }
      :roomy_vacancy => board.find_vacancy(name.home, margin: growing_room)
      :vacancy => board.find_vacancy(name.home)
      :gap => board.find_gap(name.home)
    }

    if found is some(plot) { return board.put(plot) }
  }

  none
}

// `earlier` has the names as they were last shown, in this same view. A name that finds no place
// stays at home, over whatever is there.
fn place(
  names: [Name],
  backdrop: Backdrop,
  drips: [Drip] = [],
  hollows: [Strip] = [],
  earlier: [PlacedName] = [],
) -> List<PlacedName> {
  hung = drips.map(drip => plot_of_drip(drip, backdrop))
  var board = Board(backdrop, hollows, hung)

  // The names that can be tapped have first choice, and the bare ones before the rest.
  queue = names
    .sorted_by(name => (name.sound != :sounding, name.progress is not none, name.id))
    .map(name => UnplacedName.of(name, backdrop, hung))
  sounding_count = names.count(name => name.sound == :sounding)
  (sounding, silent) = (queue[..sounding_count], queue[sounding_count..])
  var plots = sounding.map(name => take_place(edit board, name, anywhere) else name.home)

  // The silent ones spread out. But that wastes room, so in a crowded window they start again.
  var crowded = copy board
  plots += spread(edit board, silent, earlier) else pack(edit crowded, silent)
  List.filled_by(queue.size, k => queue[k].placed_at(plots[k]))
}

// Each silent name goes home if that's clear, or else stays where it was if that's clear, or else
// moves into the clear, or else goes anywhere. This is none if one is left with no place at all.
fn spread(edit board: Board, silent: [UnplacedName], earlier: [PlacedName]) -> List<Plot>? {
  // Finding that out by trying is slow, with hundreds of names.
  layout = board.backdrop.layout
  area = layout.size.x * layout.controls_top
  if silent.sum(name => name.home.size.x * name.home.size.y) > area { return none }

  // Those that can stay where they are go first, so that one name's move doesn't shift the rest.
  kept = silent.map(name => {
    was = try earlier.first_where(placed => placed.id == name.says.id)
    plot = Plot { ..name.home, center: vec2(F32(was.x), F32(was.y)) }.within(layout)
    if board.is_clear(plot) { board.put(plot) } else { none }
  })

  var plots = List<Plot>()
  for k, name in silent {
    if kept[k] != name.home and board.is_clear(name.home, ignoring: kept[k]) {
      plots.push(board.put(name.home))
    } else {
      plots.push(
        kept[k]
          else take_place(edit board, name, in_the_clear)
          else try take_place(edit board, name, anywhere)
      )
    }
  }

  plots
}

// Each silent name goes anywhere, which fits in the most. Only then do those that hide something
// move into the clear, if they can.
fn pack(edit board: Board, silent: [UnplacedName]) -> List<Plot> {
  packed = silent.map(name => take_place(edit board, name, anywhere))
  List.filled_by(silent.size, k => match packed[k] {
    some(plot) if board.hides_something(plot) =>
      take_place(edit board, silent[k], in_the_clear) else plot
    some(plot) => plot
    none => silent[k].home
  })
}

fn plot_of_drip(drip: Drip, backdrop: Backdrop) -> Plot {
  reach = max(drip_reach * backdrop.zoom(), scene.finger_pixels).ceil()
  Plot {
    center: backdrop.pixel_at(grid.center(drip.cell)).map(shading.floor),
    size: vec2(reach, reach) * 2,
  }
}

fn UnplacedName.of(name: Name, backdrop: Backdrop, drips: [Plot]) -> UnplacedName {
  room = enlarged(room_for(name), backdrop.layout)
  (cave, wanted) = match name.anchor {
    :roof(roof) => (roof, backdrop.pixel_at(roof) - vec2(0, room.y / 2 + 4))
    :mouth(mouth) =>
      (mouth, backdrop.pixel_at(mouth + backdrop.rocks.outward(mouth.x) * cells_from_mouth))
  }

  home = Plot { center: wanted, size: room }.within(backdrop.layout)

  // A name that's in a drip's way, or a long one that can be tapped, could come down over the rock.
  // There it would take a tap that's meant for a cave.
  wants_sky = drips.any(drip => drip.overlaps(home))
    or (name.sound == :sounding and name.progress is not none)
  UnplacedName { says: name, home, cave: backdrop.pixel_at(cave), wants_sky }
}

fn UnplacedName.placed_at(self, plot: Plot) -> PlacedName {
  PlacedName {
    id: @says.id,
    note_name: scale.name(@says.pitch),
    sound: @says.sound,
    progress: @says.progress,
    hue: rings.hue(@says.pitch).round().to_int_clamped(),
    x: plot.center.x.to_int_clamped(),
    y: plot.center.y.to_int_clamped(),
    tether: if plot == @home { none } else { tether_from(plot, @cave) },
  }
}

// A share or a silence takes a second line, and a stuck cave's advice a third.
fn room_for(name: Name) -> Vec2 {
  if name.sound == :stuck { return vec2(112, 56) }
  if name.sound == :sounding and name.progress is none { bare_room } else { vec2(84, 42) }
}

// Names grow with the browser's font. Their sides stay even, so that their edges are whole pixels.
fn enlarged(room: Vec2, layout: Layout) -> Vec2 {
  (room / 2 * max(layout.font_size / scene.usual_font_size, 1)).map(side => side.ceil()) * 2
}

// It starts just inside the name, which is drawn a little smaller than its plot.
fn tether_from(plot: Plot, to: Vec2) -> Tether {
  Tether { from: to.min(plot.center + plot.size * 0.3).max(plot.center - plot.size * 0.3), to }
}
