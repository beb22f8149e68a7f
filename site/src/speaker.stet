// Chooses what's heard: the mountain's voices and any chime, or nothing.
import browser
import ./loudspeaker { Loudspeaker }
import ./pressing { ChimeTime }
import ./session
import ./synth { chord_of }

// A browser allows sound only after a click or a key press, so until then it's `unasked`.
pub type Status = unasked | wanted | muted | unavailable

pub var status = Status.unasked

// The browser may hold back sound that's wanted, from the start or at any later time.
var is_running = false
pub live is_playing = @status == :wanted and @is_running

// It's silent, though the person hasn't chosen that, and a tap would bring it.
pub live is_waiting = @status is :unasked | :wanted and not @is_playing

// Brings the sound, unless the person has muted it.
pub fn wake() {
  if @status is :unasked | :wanted { listen() }
}

pub fn toggle() {
  if @is_playing {
    @status = :muted
    session.ask(:hush)
  } else if @status != :unavailable {
    listen()
  }
}

fn listen() {
  @status = if Loudspeaker.is_running() or Loudspeaker.switch_on() { :wanted } else { :unavailable }
  follow_browser()
}

fn follow_browser() {
  was_running = replace(edit @is_running, Loudspeaker.is_running())
  if was_running and not @is_running { session.ask(:hush) }
}

// Whether there should be sound, once the browser lets it out. The world stands still in a hidden
// tab or without a GPU, and its last chord shouldn't drone on.
pub fn is_due() -> Bool {
  @status == :wanted and not document.hidden and session.has_gpu == true
}

// A chime that can't be heard now isn't asked for, so that it's never played later.
pub fn is_heard() -> Bool { @is_running and is_due() }

// When a cave that's tapped now could chime.
pub fn chime_time() -> ChimeTime {
  if is_heard() { :at_once } else if @is_waiting { :on_lifting } else { :not_at_all }
}

task perform {
  run while @status is :wanted | :muted
  restart on session.chime_serial  // A chime doesn't wait for the next round.

  loop {
    follow_browser()
    (chord, chime) = if is_due() { (chord_of(session.voices), session.chime) } else { ([], none) }
    if not Loudspeaker.play(chord, chime) { break }
    await sleep(40ms)
  }

  @status = :unavailable
}
