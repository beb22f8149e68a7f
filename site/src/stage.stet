// The canvas, and what the pointer does on it.
import browser
import icons { Icon }
import shading { Vec2, vec2 }
import extra/gestures
import ./labels { Label, Tether }
import ./scale
import ./scene { finger_pixels }
import ./session
import ./speaker
import ./tuner

// A finger and a pen count as this button too.
const main_button = 0

// Where the pointer is, and how far it reaches, in cells.
fn locate(event: PointerEvent) -> (Vec2, F32) {
  camera = session.camera
  pixel = camera.size.y / F32(max(event.height, 1.0))
  (camera.top_left + vec2(F32(event.x), F32(event.y)) * pixel, finger_pixels * pixel)
}

pub view Stage() {
  var pointers = gestures.Pointers()

  // A press that began in tuning leaves the drips alone, even if tuning ends before it does.
  var is_picking = false

  // A browser may allow no sound until a finger lifts, so the tap that brings it knocks only then.
  var owes_knock = false

  fn press(event: PointerEvent) {
    if event.button != main_button { return }
    @pointers.press(event)
    (at, reach) = locate(event)
    if @pointers.count() > 1 { return }
    @is_picking = tuner.is_tuning
    session.ask(if @is_picking { :pick(at, reach) } else { :drips(:press(at, reach)) })
    if @is_picking { speaker.knock() }
    @owes_knock = @is_picking and speaker.is_waiting
  }

  fn drag(event: PointerEvent) {
    if @pointers.move(event)?.pointer_count == 1 and not @is_picking {
      session.ask(:drips(:drag(locate(event).0)))
    }
  }

  fn lift(event: PointerEvent) {
    // Its press was somewhere else, such as on the link that led here, so it's no tap.
    if @pointers.count() == 0 { return }
    speaker.wake(replace(edit @owes_knock, false))
    if @pointers.lift(event) and not @is_picking { session.ask(:drips(:tap)) }
  }

  <canvas
    role="img"
    aria-label="A striped mountain, sliced open, with acid eating caves in it"
    on.mount={await session.play(element)}
    on.pointerdown={press(event)}
    on.pointermove={drag(event)}
    on.pointerup={lift(event)}
    on.pointercancel={@pointers.cancel(event)}
  ></canvas>
  <svg class="tethers" aria-hidden="true">
    for note in session.notes {
      Tether { from, to } = note.tether else continue
      <line x1={from.x} y1={from.y} x2={to.x} y2={to.y} stroke="hsl({note.hue} 95% 76%)"/>
    }
  </svg>
  for note in session.notes {
    if note.sound == :sounding { <Note label={note}/> } else { <SilentNote label={note}/> }
  }
  if session.has_gpu == false {
    <p class="alert">"This page needs a browser that has WebGPU."</p>
  }
}

view Note(label: Label) {
  live is_held = session.held.has(label.id)

  <button
    class="note plain"
    class.picked={session.picked == label.id}
    aria-label="Hold {label.name}"
    aria-description={label.progress.map(
      it => "{it.percent}% of the way to {scale.note_name(it.target)}"
    )}
    aria-pressed={@is_held}
    data-tip={if @is_held { "Let the acid go on" } else { "Hold this note" }}
    style.left="{label.x}px"
    style.top="{label.y}px"
    style.color="hsl({label.hue} 95% 76%)"
    on.click={session.ask(:toggle_hold(label.id))}
  >
    if @is_held { <Icon name={icons.gem}/> }
    <Wording label={label}/>
  </button>
}

view SilentNote(label: Label) {
  <div
    class="note silent"
    class.picked={session.picked == label.id}
    style.left="{label.x}px"
    style.top="{label.y}px"
    style.color="hsl({label.hue} 30% 70%)"
  >
    <Wording label={label}/>
  </div>
}

view Wording(label: Label) {
  <span>
    {label.name}
    if label.progress is some(progress) {
      " → {scale.note_name(progress.target)} "
      <small>
        "{progress.percent}%" if label.sound != :sounding { ", silent" }
      </small>
    } else if label.sound != :sounding {
      " " <small>"silent"</small>
    }
    if label.sound == :stuck { " " <small>"needs a lower note"</small> }
  </span>
}
