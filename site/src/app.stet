// The page: the mountain fills the window, and everything else lies over it.
import icons { Icon }
import widgets/dialog
import widgets/shortcuts
import widgets/toasts
import widgets/tooltips
import ./keys { Action, commands }
import ./loudspeaker { Loudspeaker, WebAudio }
import ./name_views { Names }
import ./saving
import ./session
import ./speaker
import ./stage { Stage }
import ./tuner { Offer, TuneButton }
import ./world { Settings }

with Loudspeaker = WebAudio {}

// Nothing goes around the check that keeps one tab from replacing another's mountain.
claim never uses Storage.set except [saving.save]

var shows_help = false

fn run(chosen: Action) {
  match chosen {
    :drips(gesture) => session.ask(:drips(gesture))
    :tune => tuner.toggle()
    :tuning(key) => tuner.press(key)
    :new_mountain => start_over()
    :sound => speaker.toggle()
    :help => @shows_help = true
  }
}

action start_over() {
  skip if running

  if await dialog.confirm(
    "Leave this mountain?",
    detail: "Its caves will be lost.",
    accept: "Leave it",
  ) {
    session.ask(:new_mountain)
  }
}

view Page() {
  var listener = shortcuts.Listener()

  <main class="dark" on.keydown={if @listener.press(event, commands) is some(id) { run(id) }}>
    <Stage/>
    <Names/>
    if session.has_gpu == false {
      <p class="alert">"This page needs a browser that has WebGPU."</p>
    }
    <header>
      <h1>"Tuning a Mountain"</h1>
      if tuner.is_tuning { <p>"Tap a cave, and then its new note."</p> } else { <Instructions/> }
    </header>
    <footer>
      if tuner.is_tuning { <Offer/> }
      <Sliders/>
      <div class="tools">
        <SoundButton/>
        <TuneButton/>
        <Tool id={:drips(:clear)} icon={icons.droplet_off}/>
        <Tool id={:new_mountain} icon={icons.mountain}/>
        <Tool id={:help} icon={icons.circle_question_mark}/>
      </div>
    </footer>
    if @shows_help { <Help/> }
    <dialog.ConfirmDialog/>
    <toasts.ToastList/>
    <tooltips.Tooltips/>
  </main>
}

view Instructions() {
  <p>
    "Tap to hang a drip. Drag it to move it, or tap it to take it down. Tune chooses a cave's note."
  </p>
  <div class="hints">
    <p class.unseen={not session.voices.is_empty()}>
      "The caves are silent until one reaches the hillside."
    </p>
    <p class.unseen={session.voices.is_empty()}>"Tap a note to hold it there."</p>
  </div>
}

view Sliders() {
  <div class="sliders">
    <label>
      "Acid strength"
      <input
        type="range"
        min="1"
        max="10"
        value={session.settings.strength}
        on.input={session.adjust(Settings { ..session.settings, strength: value })}
      />
    </label>
    <label>
      "Drip rate"
      <input
        type="range"
        min="0"
        max="120"
        value={session.settings.rate}
        on.input={session.adjust(Settings { ..session.settings, rate: value })}
      />
    </label>
    <label>
      "Wind"
      <input
        type="range"
        min="0"
        max="100"
        value={session.settings.wind}
        on.input={session.adjust(Settings { ..session.settings, wind: value })}
      />
    </label>
  </div>
}

view Tool(id: Action, icon: icons.Drawing) {
  command = commands.first_where(command => command.id == id) else return

  <button class="ghost icon" aria-label={command.label} data-tip={command.label} on.click={run(id)}>
    <Icon name={icon}/>
  </button>
}

view SoundButton() {
  <button
    class="sound"
    class.primary={speaker.is_waiting}
    disabled={speaker.status == :unavailable}
    on.click={speaker.toggle()}
  >
    <Icon name={if speaker.is_playing { icons.volume_2 } else { icons.volume_x }}/>
    match speaker.status {
      :wanted if speaker.is_playing => "Mute"
      :unasked | :wanted | :muted => "Listen"
      :unavailable => "No sound"
    }
  </button>
}

view Help() {
  <dialog.Dialog aria-label="How to play" on.close={@shows_help = false}>
    <h2 tabindex="-1" autofocus>"How to play"</h2>
    <p>
      "Acid creeps down the cracks, fizzes through the cream chalk and pools on the violet stone."
    </p>
    <p>
      "A cave hums once it breaks through to the hillside, and its note deepens as it grows. " "Hang a drip inside a cave to work on just that one."
    </p>
    <p>"When you like a note, tap its name. Crystal then keeps the acid off that cave's walls."</p>
    <p>
      "To choose a note, press Tune, and tap a cave and then its target. You still hang the drips. "
      "The cave is held once it sounds that note, and rock that would take it too far turns blue and stands. "
      "A sealed cave may need a lower note before it can break out."
    </p>
    <p>
      "In tuning, an open cave chimes when you pick it, so that you can find its note in the chord. "
      "Tap it again to hear it again, even with no wind. A sealed cave stays silent."
    </p>
    <shortcuts.Sheet commands={commands}/>
    <button on.click={@shows_help = false}>"Close"</button>
  </dialog.Dialog>
}
