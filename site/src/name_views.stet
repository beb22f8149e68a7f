// Shows the names where placing.stet has put them, with a line from each that has moved to its
// cave.
import icons { Icon }
import ./placing { PlacedName, Tether }
import ./scale
import ./session

pub view Names() {
  <svg class="tethers" aria-hidden="true">
    for name in session.placed_names {
      Tether { from, to } = name.tether else continue
      <line
        class="tinted"
        x1={from.x}
        y1={from.y}
        x2={to.x}
        y2={to.y}
        style.--note-hue="{name.hue}"
      />
    }
  </svg>
  for name in session.placed_names {
    if name.sound == :sounding { <SoundingName name={name}/> } else { <SilentName name={name}/> }
  }
}

view SoundingName(name: PlacedName) {
  live is_held = session.held.has(name.id)

  <button
    class="name tinted plain"
    class.picked={session.picked == name.id}
    aria-label="Hold {name.note_name}"
    aria-description={name.progress.map(
      it => "{it.percent}% of the way to {scale.note_name(it.target)}"
    )}
    aria-pressed={@is_held}
    data-tip={if @is_held { "Let the acid go on" } else { "Hold this note" }}
    style.left="{name.x}px"
    style.top="{name.y}px"
    style.--note-hue="{name.hue}"
    on.click={session.ask(:toggle_hold(name.id))}
  >
    if @is_held { <Icon name={icons.gem}/> }
    <Wording name={name}/>
  </button>
}

view SilentName(name: PlacedName) {
  <div
    class="name silent"
    class.picked={session.picked == name.id}
    style.left="{name.x}px"
    style.top="{name.y}px"
    style.--note-hue="{name.hue}"
  >
    <Wording name={name}/>
  </div>
}

view Wording(name: PlacedName) {
  <span>
    {name.note_name}
    if name.progress is some(progress) {
      " → {scale.note_name(progress.target)} "
      <small>
        "{progress.percent}%" if name.sound != :sounding { ", silent" }
      </small>
    } else if name.sound != :sounding {
      " " <small>"silent"</small>
    }
    if name.sound == :stuck { " " <small>"needs a lower note"</small> }
  </span>
}
