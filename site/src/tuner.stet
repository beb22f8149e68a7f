// The controls for choosing a cave's note.
import page { Window }
import widgets/list_keys
import ./keys { TuningKey }
import ./picking { Way }
import ./rings
import ./scale { Note, note_name }
import ./session
import ./speaker

pub var is_tuning = false

// The note whose button has the focus. Keys only move that, since choosing each note on the way
// could hold the cave at the first.
var focused: Note? = none

pub fn toggle() {
  (@is_tuning, @focused) = (not @is_tuning, none)
  session.ask(:unpick)
}

pub fn press(key: TuningKey) {
  if not @is_tuning { return }
  match key {
    :cave(way) => {
      session.ask(:pick_another(way))
      if speaker.is_heard() { session.ask(:knock) }
    }
    :note(way) => move_focus(way)
    :no_target => session.ask(:set_target(none))
  }
}

fn move_focus(way: Way) {
  offer = session.offer
  from = offer.find_where(note => @focused == note)
  to = list_keys.item_after(
    if way == :next { :next } else { :previous },
    from,
    offer.size,
    :stop,
    _ => true,
  ) else return
  Window.focus("note-{offer[to]}")
}

pub view TuneButton() {
  <button class="tune" aria-pressed={@is_tuning} on.click={toggle()}>"Tune"</button>
}

// The whole scale is always laid out, so that no note moves as others go by.
pub view Offer() {
  <div class="offer" role="group" aria-label="The picked cave's target">
    for note in scale.notes { <Choice note={note}/> }
    <button
      class="no-target plain"
      aria-pressed={session.picked is not none and session.target is none}
      disabled={session.picked is none}
      on.click={session.ask(:set_target(none))}
    >
      "No target"
    </button>
  </div>
}

view Choice(note: Note) {
  <button
    id="note-{note}"
    class="tinted plain"
    aria-pressed={session.target == note}
    disabled={not session.offer.has(note)}
    style.--note-hue="{rings.hue(note * scale.semitone).to_int_clamped()}"
    on.click={session.ask(:set_target(note))}
    on.focus={@focused = note}
    on.blur={@focused = none}
  >
    {note_name(note)}
  </button>
}
