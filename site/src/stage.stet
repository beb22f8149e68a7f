// The canvas. It reports what the pointer does there, and pressing.stet says what comes of that.
import browser
import shading { Vec2, vec2 }
import extra/gestures
import ./pressing
import ./scene { finger_pixels }
import ./session
import ./speaker
import ./tuner

// A finger and a pen count as this button too.
const main_button = 0

// Where the pointer is, and how far it reaches, in cells.
fn locate(event: PointerEvent) -> (Vec2, F32) {
  camera = session.camera
  pixel = camera.size.y / F32(max(event.height, 1.0))
  (camera.top_left + vec2(F32(event.x), F32(event.y)) * pixel, finger_pixels * pixel)
}

fn report(event: pressing.Event) { session.ask(:press(event)) }

pub view Stage() {
  var pointers = gestures.Pointers()

  fn press(event: PointerEvent) {
    if event.button != main_button { return }
    @pointers.press(event)
    if @pointers.count() > 1 { return }
    (at, reach) = locate(event)
    report(
      if tuner.is_tuning {
        :down_in_tuning(at, reach, speaker.chime_time())
      } else {
        :down(at, reach)
      }
    )
  }

  fn drag(event: PointerEvent) {
    if @pointers.move(event) is not none { report(:drag(locate(event).0)) }
  }

  fn lift(event: PointerEvent) {
    // Its press was somewhere else, such as on the link that led here, so it's no tap.
    if @pointers.count() == 0 { return }
    speaker.wake()
    report(:lift(@pointers.lift(event), speaker.is_due()))
  }

  // One of a pinch's fingers may be on a name or a control, where the canvas doesn't hear of it.
  // The window hears of each one last, and only the first of a touch is primary.
  fn watch_fingers() {
    window.on_pointerdown(event => {
      is_later_finger = event.pointer_type == "touch" and not event.is_primary
      if is_later_finger or @pointers.count() > 1 { report(:second_finger) }
    })
  }

  <canvas
    role="img"
    aria-label="A striped mountain, sliced open, with acid eating caves in it"
    on.mount={
      watch_fingers()
      await session.play(element)
    }
    on.pointerdown={press(event)}
    on.pointermove={drag(event)}
    on.pointerup={lift(event)}
    on.pointercancel={
      @pointers.cancel(event)
      report(:cancel)
    }
  ></canvas>
}
