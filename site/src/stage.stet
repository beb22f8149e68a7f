// The canvas, and what the pointer does on it.
import browser
import shading { Vec2, vec2 }
import extra/gestures
import ./drips { Gesture }
import ./scene { finger_pixels }
import ./session
import ./speaker
import ./tuner

// A finger and a pen count as this button too.
const main_button = 0

// Where the pointer is, and how far it reaches, in cells.
fn locate(event: PointerEvent) -> (Vec2, F32) {
  camera = session.camera
  pixel = camera.size.y / F32(max(event.height, 1.0))
  (camera.top_left + vec2(F32(event.x), F32(event.y)) * pixel, finger_pixels * pixel)
}

pub view Stage() {
  var pointers = gestures.Pointers()

  // A press that began in tuning has none, even if tuning ends before it does. Nor has a touch that
  // has had a second finger.
  var has_drip = false

  // A browser may allow no sound until a finger lifts, so the tap that brings it knocks only then.
  var owes_knock = false

  fn press(event: PointerEvent) {
    if event.button != main_button { return }
    @pointers.press(event)
    (at, reach) = locate(event)
    if @pointers.count() > 1 { return let_go(:undo) }
    @has_drip = not tuner.is_tuning
    session.ask(if @has_drip { :drips(:press(at, reach)) } else { :pick(at, reach) })
    if tuner.is_tuning and speaker.is_heard() { session.ask(:knock) }
    @owes_knock = tuner.is_tuning and speaker.is_waiting
  }

  fn drag(event: PointerEvent) {
    if @pointers.move(event) is not none and @has_drip {
      session.ask(:drips(:drag(locate(event).0)))
    }
  }

  fn lift(event: PointerEvent) {
    // Its press was somewhere else, such as on the link that led here, so it's no tap.
    if @pointers.count() == 0 { return }
    speaker.wake()
    if replace(edit @owes_knock, false) and speaker.is_due() { session.ask(:knock) }
    let_go(if @pointers.lift(event) { :tap } else { :release })
  }

  fn let_go(ending: Gesture) {
    if replace(edit @has_drip, false) { session.ask(:drips(ending)) }
  }

  // One of a pinch's fingers may be on a name or a control, where the canvas doesn't hear of it.
  // The window hears of each one last, and only the first of a touch is primary.
  fn watch_fingers() {
    window.on_pointerdown(event => if event.pointer_type == "touch" and not event.is_primary {
      let_go(:undo)
    })
  }

  <canvas
    role="img"
    aria-label="A striped mountain, sliced open, with acid eating caves in it"
    on.mount={
      watch_fingers()
      await session.play(element)
    }
    on.pointerdown={press(event)}
    on.pointermove={drag(event)}
    on.pointerup={lift(event)}
    on.pointercancel={
      @pointers.cancel(event)
      let_go(:release)
    }
  ></canvas>
}
