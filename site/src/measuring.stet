// Measures the page as the browser has laid it out, so that the mountain and the names can fit it.
import browser
import page
import shading { vec2 }
import ./scene { Layout }

pub fn layout_around(canvas: HTMLCanvasElement) -> Layout {
  text = page.rect("header") else panic("the page has a heading")
  controls = page.rect("footer") else panic("the page has controls")
  font = window.get_computed_style(document.document_element).get_property_value("font-size")
  Layout {
    size: vec2(F32(max(canvas.client_width, 1)), F32(max(canvas.client_height, 1))),
    text_corner: vec2(F32(text.x + text.width), F32(text.y + text.height)),
    controls_top: F32(controls.y),
    font_size: F32(font.strip_suffix("px")?.to_float() else panic("a font's size is in pixels")),
  }
}
