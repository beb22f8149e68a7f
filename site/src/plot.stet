// A part of the window, in pixels.
import shading { Vec2, vec2 }
import ./scene { Layout }

pub data Plot { center: Vec2, size: Vec2 }

pub fn Plot.overlaps(self, other: Plot) -> Bool {
  (gap, needed) = ((@center - other.center).abs(), (@size + other.size) / 2)
  gap.x < needed.x and gap.y < needed.y
}

// The nearest place, in whole pixels, that's in the window and above the controls.
pub fn Plot.within(self, layout: Layout) -> Plot {
  most = vec2(layout.size.x, layout.controls_top) - @size / 2
  Plot { ..self, center: @center.min(most).max(@size / 2).map(shading.floor) }
}
