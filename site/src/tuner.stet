// The controls for choosing a cave's note.
import ./rings
import ./scale { Note, note_name }
import ./session

pub var is_tuning = false

pub fn toggle() {
  @is_tuning = not @is_tuning
  session.ask(:unpick)
}

pub view TuneButton() {
  <button class="tune" aria-pressed={@is_tuning} on.click={toggle()}>"Tune"</button>
}

// The whole scale is always laid out, so that no note moves as others go by.
pub view Offer() {
  <div class="offer" role="group" aria-label="The picked cave's target">
    for note in scale.notes { <Choice note={note}/> }
    <button
      class="no-target plain"
      aria-pressed={session.picked is not none and session.target is none}
      disabled={session.picked is none}
      on.click={session.ask(:set_target(none))}
    >
      "No target"
    </button>
  </div>
}

view Choice(note: Note) {
  <button
    class="plain"
    aria-pressed={session.target == note}
    disabled={not session.offer.has(note)}
    style.color="hsl({rings.hue(note * scale.semitone).to_int_clamped()} 95% 76%)"
    on.click={session.ask(:set_target(note))}
  >
    {note_name(note)}
  </button>
}
