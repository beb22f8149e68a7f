// What the window shows behind the names: the text, the rock and the caves.
import shading { Camera2d, Vec2, vec2 }
import ./caves { Caves, smallest_chamber }
import ./geology { Geology }
import ./grid { Cell }
import ./plot { Plot }
import ./scene { Layout }

pub data Backdrop { layout: Layout, camera: Camera2d, rocks: Geology }

pub fn Backdrop.new(layout: Layout, rocks: Geology) -> Backdrop {
  Backdrop { layout, camera: scene.camera_for(layout, rocks), rocks }
}

pub fn Backdrop.zoom(self) -> F32 { @layout.size.y / @camera.size.y }
pub fn Backdrop.pixel_at(self, place: Vec2) -> Vec2 { (place - @camera.top_left) * @zoom() }

pub fn Backdrop.text(self) -> Plot {
  Plot { center: @layout.text_corner / 2, size: @layout.text_corner }
}

// Whether a plot hides neither the text nor the rock.
pub fn Backdrop.is_open_sky(self, plot: Plot) -> Bool {
  not plot.overlaps(@text()) and not [F32(-0.5), -0.25, 0, 0.25, 0.5].any(across => {
    edge = @camera.top_left + (plot.center + plot.size * vec2(across, 0.5)) / @zoom()
    edge.y > @rocks.skyline(edge.x)
  })
}

// This many hollow cells of one row. A dent's can't be picked yet.
pub data Strip { start: Cell, length: Int, is_dent: Bool = false }

pub fn strips(caves: Caves) -> List<Strip> {
  var found = List<Strip>(), length = 0
  for cell in 0..grid.cell_count {
    if not caves.is_hollow(cell) { continue }
    length += 1
    if grid.column(cell) < grid.width - 1 and caves.is_hollow(cell + 1) { continue }
    is_dent = caves.volume_at(cell) < smallest_chamber
    found.push(Strip { start: cell + 1 - length, length, is_dent })
    length = 0
  }

  found
}

// It's rounded outward to whole pixels.
pub fn Backdrop.plot_of(self, strip: Strip) -> Plot {
  corner = grid.center(strip.start) - 0.5
  from = @pixel_at(corner).map(shading.floor)
  to = @pixel_at(corner + vec2(F32(strip.length), 1)).map(it => it.ceil())
  Plot { center: (from + to) / 2, size: to - from }
}
