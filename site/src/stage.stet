// The canvas, and what the pointer does on it.
import browser
import icons { Icon }
import shading { Vec2, vec2 }
import extra/gestures
import ./drips { Gesture }
import ./labels { Label, Tether }
import ./scale
import ./scene { finger_pixels }
import ./session
import ./speaker
import ./tuner

// A finger and a pen count as this button too.
const main_button = 0

// Where the pointer is, and how far it reaches, in cells.
fn locate(event: PointerEvent) -> (Vec2, F32) {
  camera = session.camera
  pixel = camera.size.y / F32(max(event.height, 1.0))
  (camera.top_left + vec2(F32(event.x), F32(event.y)) * pixel, finger_pixels * pixel)
}

pub view Stage() {
  var pointers = gestures.Pointers()

  // A press that began in tuning has none, even if tuning ends before it does. Nor has a touch that
  // has had a second finger.
  var has_drip = false

  // A browser may allow no sound until a finger lifts, so the tap that brings it knocks only then.
  var owes_knock = false

  fn press(event: PointerEvent) {
    if event.button != main_button { return }
    @pointers.press(event)
    (at, reach) = locate(event)
    if @pointers.count() > 1 { return let_go(:undo) }
    @has_drip = not tuner.is_tuning
    session.ask(if @has_drip { :drips(:press(at, reach)) } else { :pick(at, reach) })
    if tuner.is_tuning { speaker.knock() }
    @owes_knock = tuner.is_tuning and speaker.is_waiting
  }

  fn drag(event: PointerEvent) {
    if @pointers.move(event) is not none and @has_drip {
      session.ask(:drips(:drag(locate(event).0)))
    }
  }

  fn lift(event: PointerEvent) {
    // Its press was somewhere else, such as on the link that led here, so it's no tap.
    if @pointers.count() == 0 { return }
    speaker.wake(replace(edit @owes_knock, false))
    let_go(if @pointers.lift(event) { :tap } else { :release })
  }

  fn let_go(ending: Gesture) {
    if replace(edit @has_drip, false) { session.ask(:drips(ending)) }
  }

  // One of a pinch's fingers may be on a name or a control, where the canvas doesn't hear of it.
  // The window hears of each one last, and only the first of a touch is primary.
  fn watch_fingers() {
    window.on_pointerdown(event => if event.pointer_type == "touch" and not event.is_primary {
      let_go(:undo)
    })
  }

  <canvas
    role="img"
    aria-label="A striped mountain, sliced open, with acid eating caves in it"
    on.mount={
      watch_fingers()
      await session.play(element)
    }
    on.pointerdown={press(event)}
    on.pointermove={drag(event)}
    on.pointerup={lift(event)}
    on.pointercancel={
      @pointers.cancel(event)
      let_go(:release)
    }
  ></canvas>
  <svg class="tethers" aria-hidden="true">
    for note in session.notes {
      Tether { from, to } = note.tether else continue
      <line x1={from.x} y1={from.y} x2={to.x} y2={to.y} stroke="hsl({note.hue} 95% 76%)"/>
    }
  </svg>
  for note in session.notes {
    if note.sound == :sounding { <Note label={note}/> } else { <SilentNote label={note}/> }
  }
  if session.has_gpu == false {
    <p class="alert">"This page needs a browser that has WebGPU."</p>
  }
}

view Note(label: Label) {
  live is_held = session.held.has(label.id)

  <button
    class="note plain"
    class.picked={session.picked == label.id}
    aria-label="Hold {label.name}"
    aria-description={label.progress.map(
      it => "{it.percent}% of the way to {scale.note_name(it.target)}"
    )}
    aria-pressed={@is_held}
    data-tip={if @is_held { "Let the acid go on" } else { "Hold this note" }}
    style.left="{label.x}px"
    style.top="{label.y}px"
    style.color="hsl({label.hue} 95% 76%)"
    on.click={session.ask(:toggle_hold(label.id))}
  >
    if @is_held { <Icon name={icons.gem}/> }
    <Wording label={label}/>
  </button>
}

view SilentNote(label: Label) {
  <div
    class="note silent"
    class.picked={session.picked == label.id}
    style.left="{label.x}px"
    style.top="{label.y}px"
    style.color="hsl({label.hue} 30% 70%)"
  >
    <Wording label={label}/>
  </div>
}

view Wording(label: Label) {
  <span>
    {label.name}
    if label.progress is some(progress) {
      " → {scale.note_name(progress.target)} "
      <small>
        "{progress.percent}%" if label.sound != :sounding { ", silent" }
      </small>
    } else if label.sound != :sounding {
      " " <small>"silent"</small>
    }
    if label.sound == :stuck { " " <small>"needs a lower note"</small> }
  </span>
}
