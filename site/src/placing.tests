import ./choir { Choir, Voice }
import ./geology { Geology }
import ./helpers { cliff, dig_room, note, sing }
import ./picking
import ./survey { Shape }

fn window(width: Int, height: Int, controls_top: Int) -> Layout {
  Layout {
    size: vec2(F32(width), F32(height)),
    text_corner: vec2(240, 110),
    controls_top: F32(controls_top),
  }
}

test "the names of crowded caves stay apart, and on a phone's screen" {
  var caves = cliff(), choir = Choir()
  for k in 0..3 { dig_room(edit caves, 1, 100 + k * 2, 100 + k * 100, 1) }
  _ = sing(edit choir, caves, 1)
  placed = place(choir.voices.map(Name.of), Backdrop(window(390, 800, 690), Geology(1)))
  expect placed.map(name => name.note_name) == ["D5", "A4", "G4"]
  expect placed.map(name => name.hue) == [350, 222, 178]
  expect placed.all(name => name.x == 24)
  expect placed[1].y - placed[0].y >= 28 and placed[2].y - placed[1].y >= 28
  expect placed.map(name => name.tether is not none) == [false, true, true]
}

test "a name holds the cave that it names, though that began far from its mouth" {
  var caves = cliff(), choir = Choir()
  for x in reverse 1..=100 { caves.dig(grid.cell_at(x, 50)) }
  _ = sing(edit choir, caves, 1)
  expect place(choir.voices.map(Name.of), Backdrop(window(960, 600, 546), Geology(1)))
      .map(name => name.id)
    == caves.by_id.keys()
}

// The controls cover the lowest 46 pixels there.
test "the names of low caves stay clear of the controls, on a phone that's on its side" {
  var caves = cliff(), choir = Choir()
  for top in [170, 180, 190] { dig_room(edit caves, 1, top, 30, 1) }
  _ = sing(edit choir, caves, 1)
  expect place(choir.voices.map(Name.of), Backdrop(window(667, 300, 254), Geology(1)))
    .all(name => name.y + 13 <= 254)
}

type Width = Int where 320 <= it <= 2000
type Height = Int where 240 <= it <= 1200
type ControlsHeight = Int where 40 <= it <= 120
type Column = Int where 0 <= it < grid.width
type Count = Int where 1 <= it <= choir.most_voices

test "every voice has a name near its cave that can be tapped, in any window" (
  width: Width,
  height: Height,
  controls_height: ControlsHeight,
  crowds: List<(Column, Count)>,
) {
  rocks = Geology(1)
  var voices = List<Voice>()
  for (column, count) in crowds {
    mouth = vec2(F32(column), rocks.skyline(F32(column)))
    shape = Shape { route: [mouth; survey.route_size], reach: vec2(1, 1) }
    for _ in 0..min(count, choir.most_voices - voices.size) {
      voices.push(Voice { id: voices.size, pitch: 0, mouth: 0, shape, surveyed: shape })
    }
  }

  controls_top = height - controls_height
  backdrop = Backdrop(window(width, height, controls_top), rocks)
  placed = place(voices.map(Name.of), backdrop)
  expect placed.map(name => name.id) == voices.map(voice => voice.id)
  for k, name in placed {
    expect 24 <= name.x <= width - 24 and 14 <= name.y <= controls_top - 14
    expect placed[..k].all(
      other => (other.x - name.x).abs() >= 48 or (other.y - name.y).abs() >= 28
    )

    // Each earlier name can block only 56 pixels of this one's column.
    alone = place([Name.of(voices[k])], backdrop)[0]
    expect (name.y - alone.y).abs() <= 56 * k
    expect name.x == alone.x or 56 * k + 28 > controls_top
  }
}

type Offset = Int where -40 <= it <= 40

test "names keep a finger's reach from the drips, and clear of each other" (
  width: Width,
  column: Column,
  count: Count,
  offsets: [(Offset, Offset); 6],
) {
  rocks = Geology(1)
  mouth = vec2(F32(column), rocks.skyline(F32(column)))
  shape = Shape { route: [mouth; survey.route_size], reach: vec2(1, 1) }
  voices = List.filled_by(count, id => Voice { id, pitch: 0, mouth: 0, shape, surveyed: shape })
  hung = offsets.map(((x, y)) => Drip { cell: grid.shifted(grid.cell_under(mouth), x, y) })
  layout = if width < 568 { window(width, 568, 340) } else { window(width, 320, 215) }
  camera = scene.camera_for(layout, rocks)
  placed = place(voices.map(Name.of), Backdrop(layout, rocks), hung)
  for k, name in placed {
    expect placed[..k].all(
      other => (other.x - name.x).abs() >= 48 or (other.y - name.y).abs() >= 28
    )
    for drip in hung {
      at = (grid.center(drip.cell) - camera.top_left) / camera.size * layout.size
      expect (at.x - F32(name.x)).abs() > 24 + 18 or (at.y - F32(name.y)).abs() > 14 + 18
    }
  }
}

// The layouts are those of a phone while it's tuning, and the drips are where they start.
test "on a phone, no name covers the middle of one of the first mountain's sounding caves" {
  set_time_limit(2m)
  layouts = [
    Layout { size: vec2(320, 568), text_corner: vec2(245, 84), controls_top: 352 },
    Layout { size: vec2(568, 320), text_corner: vec2(194, 54), controls_top: 214 },
  ]

  var played = world.World(world.first_seed)
  for _ in 0..12 {
    for _ in 0..5 * 60 { _ = played.step(world.Settings {}) }
    for layout in layouts {
      backdrop = Backdrop(layout, played.rocks)
      for progress in [none, some(Progress { target: 24, percent: 1 })] {
        named = played.choir.voices.map(voice => Name { ..Name.of(voice), progress })
        for name in place(named, backdrop, played.erosion.drips.all) {
          plot = Plot { center: vec2(F32(name.x), F32(name.y)), size: room_for(named[0]) }
          expect not played.choir.voices.any(voice => plot.overlaps(Plot {
            center: backdrop.pixel_at(voice.shape.heart()),
            size: Vec2.zero(),
          }))
        }
      }
    }
  }
}

test "any number of targets have names, which overlap only when the window is full" {
  (width, height, fit) = each((320, 568, 20), (2600, 1400, 300))
  crowd = List.filled_by(1000, id => Name {
    id,
    pitch: 0,
    anchor: :roof(vec2(F32(60 + id * 37 % 300), F32(100 + id * 11 % 100))),
    sound: if id % 3 == 0 { :stuck } else { :silent },
  })

  placed = place(crowd, Backdrop(window(width, height, height - 100), Geology(1)))
  expect placed.size == 1000
  for k, name in placed[..fit] {
    expect placed[..k].all(
      other => (other.x - name.x).abs() >= 84 or (other.y - name.y).abs() >= 42
    )
  }
}

type FontSize = Int where 16 <= it <= 24
type Wording = sounding | aiming | silent | stuck

// Each of these needs 3 rem by 1.75, 5.25 by 2.6, or 7 by 3.5.
fn drawn_size(name: PlacedName, font_size: FontSize) -> Vec2 {
  F32(font_size) * match (name.sound, name.progress) {
    (:stuck, _) => vec2(7, 3.5)
    (:sounding, none) => vec2(3, 1.75)
    else => vec2(5.25, 2.6)
  }
}

test "at any font size, names keep clear of each other and of the drips" (
  font_size: FontSize,
  column: Column,
  wordings: [Wording; 18],
  offsets: [(Offset, Offset); 6],
) {
  rocks = Geology(1)
  mouth = vec2(F32(column), rocks.skyline(F32(column)))
  crowd = List.filled_by(18, id => Name {
    id,
    pitch: 0,
    anchor: :mouth(mouth),
    sound: match wordings[id] {
      :sounding | :aiming => :sounding
      :silent => :silent
      :stuck => :stuck
    },
    progress: if wordings[id] == :sounding { none } else { Progress { target: 24, percent: 1 } },
  })

  hung = offsets.map(((x, y)) => Drip { cell: grid.shifted(grid.cell_under(mouth), x, y) })
  layout = Layout { ..window(1200, 750, 600), font_size: F32(font_size) }
  backdrop = Backdrop(layout, rocks)
  plots = place(crowd, backdrop, hung)
    .map(name => Plot { center: vec2(F32(name.x), F32(name.y)), size: drawn_size(name, font_size) })

  drawn_drips =
    hung.map(drip => Plot { center: backdrop.pixel_at(grid.center(drip.cell)), size: vec2(36, 36) })
  for k, plot in plots {
    expect not (plots[..k] + drawn_drips).any(other => other.overlaps(plot))
  }
}

type Row = Int where 0 <= it < grid.height
type Length = Int where 1 <= it <= 60
type Caves = List<(Column, Row, Length)> where it.size <= 12

fn plot_of(name: PlacedName) -> Plot {
  Plot { center: vec2(F32(name.x), F32(name.y)), size: vec2(84, 42) }
}

test "a silent name that has moved has its line, and one that's clear keeps still for the others" (
  caves: Caves,
  width: Width,
) {
  backdrop = Backdrop(window(width, 700, 560), Geology(1))
  strips = caves.map(((x, y, length)) => Strip { start: grid.cell_at(x, y), length })
  var named = List<Name>(), earlier = List<PlacedName>()

  // The caves are named one by one, and each new name has first choice.
  for k, strip in strips {
    roof = grid.center(strip.start)
    named.push(Name { id: 100 - k, pitch: 0, anchor: :roof(roof), sound: :silent })
    placed = place(named, backdrop, [], strips, earlier)
    for name in placed {
      home = UnplacedName.of(named[100 - name.id], backdrop, []).home
      expect (name.tether is none) == (plot_of(name) == home)
      expect not strips.any(other => backdrop.plot_of(other).overlaps(plot_of(name)))
      if earlier.first_where(other => other.id == name.id) is some(was) {
        expect name == was or name.tether is none
      }
    }

    earlier = placed
  }
}

test "a silent name makes way for a cave that grows, and goes back once a drip has gone" {
  backdrop = Backdrop(window(1200, 750, 600), Geology(1))
  roof = grid.cell_at(200, 100)
  named = [Name { id: roof, pitch: 0, anchor: :roof(grid.center(roof)), sound: :silent }]
  cave = [Strip { start: roof, length: 30 }]
  at_home = place(named, backdrop, [], cave)
  grown = cave[..] + [Strip { start: grid.shifted(roof, 0, -4), length: 30 }]
  expect at_home[0].tether is none
  expect place(named, backdrop, [], grown, at_home)[0].y < at_home[0].y

  aside = place(named, backdrop, [Drip { cell: grid.shifted(roof, 0, -8) }], cave, at_home)
  expect aside[0].tether is not none and place(named, backdrop, [], cave, aside) == at_home
}

// Names that kept off the caves would leave too many gaps for that.
test "a small phone still has room for 17 of the first mountain's caves to have targets" {
  set_time_limit(2m)
  layout = Layout { size: vec2(320, 568), text_corner: vec2(245, 84), controls_top: 352 }
  var played = world.World(world.first_seed), id: CaveId? = none, placed = List<PlacedName>()
  for _ in 0..60 * 60 { _ = played.step(world.Settings {}) }
  (behind, strips) = (Backdrop(layout, played.rocks), backdrop.strips(played.erosion.land.caves))
  for _ in 0..17 {
    id = picking.step(played.erosion.land.caves, id, :next)
    played.set_target(id else panic("there are 18 caves"), note("C3"))
    named = names.all(played.choir.voices, played.erosion.land, none)
    shown = List.filled_by(5, _ => {
      placed = place(named, behind, played.erosion.drips.all, strips, placed)
      placed
    })

    expect shown[3] == shown[4]
    aiming = placed.filter(name => name.progress is not none).map(plot_of)
    for k, plot in aiming { expect not aiming[..k].any(other => other.overlaps(plot)) }
  }
}
