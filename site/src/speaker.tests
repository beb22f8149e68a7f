// These open the page, and hear each chord and chime that it hands to the loudspeaker.
import random
import shading { vec2 }
import test_tabs { BrowserTab, becomes_true, css, open_tab, wait }
import ./grid { Cell }
import ./helpers {
  carve, heart_after_a_minute, largest_sealed_cave, save_of, twin, untouched, voices_of,
}
import ./picking { Chime }
import ./scale
import ./synth { Tone }
import ./visiting {
  after_a_minute, click, draw_saved, finger_down, finger_tap, hung, inside, names, open_mountain,
  open_phone, pick, playing, point_at, reload, tap, type_keys,
}

with test_tabs, Loudspeaker, Autoplay = FakeLoudspeaker {}

// What a browser does to the sound by itself.
port Autoplay {
  set_running(is_on: Bool)
  set_refusing(is_refusing: Bool)
}

shared type FakeLoudspeaker { is_on: Bool = false, is_refusing: Bool = false }

FakeLoudspeaker is Loudspeaker {
  fn switch_on(edit self) -> Bool {
    if not @is_refusing { @is_on = true }
    true
  }

  fn is_running(self) -> Bool { @is_on }
  fn play(self, _chord: List<Tone>, _chime: Chime?) -> Bool { true }
}

FakeLoudspeaker is Autoplay {
  fn set_running(edit self, is_on: Bool) { @is_on = is_on }
  fn set_refusing(edit self, is_refusing: Bool) { @is_refusing = is_refusing }
}

// The frequencies in the latest chord that are within 80 decibels of full volume.
fn heard() -> List<Int> {
  if not Loudspeaker.is_running() { return [] }
  latest = Loudspeaker.play.calls.last() else return []
  latest.args.chord
    .filter(tone => tone.gain > 0.0001)
    .map(tone => tone.hertz.round().to_int_clamped())
}

const d5_hertz = 587

// The first cave has opened, and no more acid falls.
fn open_with_one_note() -> BrowserTab {
  tab = open_mountain()
  wait(10.8s)
  tab.click("Hold D5")
  tab.type("Drip rate", "0")
  tab
}

test "Listen plays the note that's shown, and Mute stops it" {
  set_time_limit(10m)
  tab = open_with_one_note()
  expect Loudspeaker.switch_on.calls.is_empty() and heard() == []

  tab.click("Listen")
  wait(100ms)
  expect tab.texts(css(".name")) == ["D5"] and heard() == [d5_hertz]

  tab.click("Mute")
  wait(100ms)
  expect heard() == []

  tab.press("m")
  wait(100ms)
  expect tab.is_visible("Mute") and heard() == [d5_hertz]
  expect Loudspeaker.switch_on.calls.size == 1
}

test "nothing is heard while the caves are sealed, or once their mountain has been left" {
  set_time_limit(10m)
  tab = open_mountain()
  tab.click("Listen")
  wait(5s)
  expect not largest_sealed_cave(twin(5)).is_empty()
  expect Loudspeaker.play.calls.all(call => call.args.chord.is_empty())

  wait(5.8s)
  expect heard() == [d5_hertz]

  tab.click("New mountain")
  tab.click("Leave it")
  wait(200ms)
  expect heard() == []
}

test "the sound dies away when the wind is turned off, and comes back with it" {
  set_time_limit(10m)
  tab = open_with_one_note()
  tab.click("Listen")
  tab.type("Wind", "0")
  wait(6s)
  expect tab.is_visible("Hold D5") and heard() == []

  tab.type("Wind", "1")
  wait(1s)
  expect heard().has(d5_hertz)
}

test "a hidden tab is silent" {
  set_time_limit(10m)
  tab = open_with_one_note()
  tab.click("Listen")
  tab.hide()
  wait(100ms)
  expect heard() == []

  tab.show()
  wait(100ms)
  expect heard() == [d5_hertz]
}

test "with no wind there's no sound, even while the GPU is gone and the world stands still" {
  set_time_limit(10m)
  tab = open_with_one_note()
  tab.click("Listen")
  tab.lose_gpu(missing_for: 7s)
  tab.type("Wind", "0")
  wait(6s)
  expect heard() == []

  tab.type("Wind", "50")
  wait(3s)
  expect heard() == [d5_hertz]
}

test "after a reload, nothing sounds until Listen, and then the same chord does" {
  set_time_limit(10m)
  tab = open_mountain()
  wait(59.8s)
  tab.click("Hold D4")
  tab.click("Take down all drips")
  wait(30s)
  tab.click("Listen")
  wait(100ms)
  chord = heard().sorted()
  expect chord == [220, 220, 294]

  tab.reload()
  tab.set_gpu_drawing(false)
  played = Loudspeaker.play.calls.size
  wait(2s)
  expect Loudspeaker.play.calls.size == played

  tab.click("Listen")
  wait(100ms)
  expect Loudspeaker.play.calls.size > played and heard().sorted() == chord
}

test "a reload forgets Mute and Tune, so a tap then brings the chord and hangs a drip" {
  set_time_limit(10m)
  tab = after_a_minute(open_mountain())
  for label in ["Listen", "Mute", "Tune"] { click(tab, label) }
  reload(tab)
  expect tab.attribute("Tune", "aria-pressed") == "false" and tab.texts(css(".sound")) == ["Listen"]
  expect heard() == []

  tap(tab, vec2(270, 30))
  wait(200ms)
  expect heard().sorted() == [220, 220, 294] and tab.texts(css(".sound")) == ["Mute"]
  expect hung(tab).size == 4
}

test "with its storage full, the page says so once, and the acid and the sound go on" {
  set_time_limit(10m)
  tab = open_mountain()
  tab.set_storage_full(true)
  tab.click("Listen")
  wait(10.6s)
  expect heard() == [d5_hertz]

  wait(19.4s)
  tab.hide()
  tab.show()
  wait(100ms)
  expect tab.count(css(".toast"), showing: "This mountain can't be saved") == 1
  expect heard().size > 1 and heard().all(hertz => hertz < d5_hertz)

  tab.set_storage_full(false)
  wait(5s)
  expect tab.stored(:local, "mountain") is not none
}

test "a browser that can't make sound says so, whenever that comes to light" {
  if each(true, false) {
    Loudspeaker.switch_on.answer_next(false)
  } else {
    Loudspeaker.play.answer_next(false)
  }

  tab = open_tab("/")
  tab.click("Listen")
  wait(100ms)
  expect tab.is_disabled("No sound")
}

fn hertz_of(chime: Chime) -> Int { synth.tone_of(chime).hertz.round().to_int_clamped() }

// The frequency of the chime that's ringing now.
fn chiming() -> Int? { Loudspeaker.play.calls.last()?.args.chime.map(hertz_of) }

// The frequency at which each chime so far began. One that came back after a gap counts again.
fn struck() -> List<Int> {
  var found = List<Int>(), last: Int? = none
  for call in Loudspeaker.play.calls {
    if call.args.chime is some(chime) and last != chime.serial { found.push(hertz_of(chime)) }
    last = call.args.chime?.serial
  }

  found
}

// In tuning, with open caves of 250 and 720 cells from left to right. The sound hasn't started.
fn tune_two_caves() -> (BrowserTab, Cell, Cell) {
  var land = untouched()
  (small, large) = (carve(edit land, 146, 250, true), carve(edit land, 100, 720, true))
  tab = draw_saved(save_of(land), 960, 600)
  click(tab, "Tune")
  (tab, small, large)
}

test "J and L each make a cave chime once, at the pitch that its name shows" {
  set_time_limit(10m)
  (tab, _, _) = tune_two_caves()
  click(tab, "Listen")
  type_keys(tab, "l")
  expect chiming() == 392 and tab.texts(css(".name.picked")) == ["G4"]
  type_keys(tab, "l")
  expect chiming() == 246 and tab.texts(css(".name.picked")) == ["B3"]
  type_keys(tab, "j")
  expect chiming() == 392 and heard().sorted() == [246, 392]

  // It lasts its own time, and not what was left of the first one's.
  wait(1.7s)
  expect chiming() == 392
  wait(400ms)
  expect chiming() is none and struck() == [392, 246, 392]
}

test "a cave chimes where it is and not at its target, and only a pick makes it" {
  set_time_limit(10m)
  (tab, small, _) = tune_two_caves()
  click(tab, "Listen")
  pick(tab, small)
  wait(2s)
  click(tab, "F4")
  expect names(tab).has("G4 → F4 80%") and struck() == [392]

  pick(tab, small)
  expect chiming() == 392
  click(tab, "Hold G4")
  expect tab.attribute("Hold G4", "aria-pressed") == "true" and chiming() == 392

  // Its own note makes it arrive.
  wait(2s)
  click(tab, "G4")
  type_keys(tab, "k i x")
  expect tab.is_visible("G4 is in tune.") and struck() == [392, 392]
}

test "a chime that's missed while muted isn't played later, however soon Listen follows" {
  set_time_limit(10m)
  (tab, small, _) = tune_two_caves()
  click(tab, "Listen")
  for pause in [500ms, 0s] {
    click(tab, "Mute")
    tap(tab, inside(small))
    wait(pause)
    click(tab, "Listen")
    expect tab.texts(css(".name.picked")) == ["G4"] and heard().size == 2 and struck() == []
  }
}

test "a miss, leaving tuning, Mute, hiding, leaving the mountain and a lost GPU each end a chime" {
  set_time_limit(10m)
  (tab, small, _) = tune_two_caves()
  click(tab, "Listen")
  for k, ending in ["miss", "tune", "mute", "hide", "gpu", "leave"] {
    pick(tab, small)
    expect chiming() == 392
    match ending {
      "miss" => tap(tab, vec2(270, 10))
      "tune" => tab.click("Tune")
      "mute" => tab.click("Mute")
      "hide" => tab.hide()
      "gpu" => tab.lose_gpu(missing_for: 1s)
      else => {
        tab.click("New mountain")
        tab.click("Leave it")
      }
    }

    wait(200ms)
    expect chiming() is none
    match ending {
      "tune" => tab.click("Tune")
      "mute" => tab.click("Listen")
      "hide" => tab.show()
      "gpu" => {
        // This pick is missed, less than a second before the GPU is back.
        wait(1.4s)
        tab.press("l")
        wait(600ms)
      }
      else => {}
    }

    wait(200ms)
    expect heard().size == (if ending == "leave" { 0 } else { 2 }) and struck().size == k + 1
  }
}

test "outside tuning, a tap in a cave hangs a drip, and neither that nor L makes a chime" {
  set_time_limit(10m)
  (tab, small, _) = tune_two_caves()
  click(tab, "Tune")
  pick(tab, small)
  type_keys(tab, "l")
  expect heard().size == 2 and struck() == []
  expect playing(tab).erosion.drips.all.size == 1
}

test "after a reload, L is unheard, the tap that starts the sound chimes, and the save is the same" {
  set_time_limit(10m)
  (tab, _, large) = tune_two_caves()
  saved = tab.stored(:local, "mountain")
  reload(tab)
  click(tab, "Tune")
  type_keys(tab, "l")
  expect tab.texts(css(".name.picked")) == ["G4"] and Loudspeaker.play.calls.is_empty()

  // The finger may stay down for longer than a chime lasts.
  point_at(tab, inside(large))
  tab.pointer_down()
  wait(each(0s, 2.5s))
  tab.pointer_up()
  wait(200ms)
  expect chiming() == 246 and struck() == [246]

  // From now on it chimes as the finger comes down, and not again as it lifts.
  tab.pointer_down()
  wait(200ms)
  expect struck() == [246, 246]
  tab.pointer_up()
  wait(200ms)
  reload(tab)
  click(tab, "Listen")
  expect struck() == [246, 246] and tab.stored(:local, "mountain") == saved
}

test "starting the sound in any other way doesn't play the chime that was missed" {
  set_time_limit(10m)
  (tab, _, _) = tune_two_caves()
  type_keys(tab, "l")
  if each(true, false) { tab.click("Listen") } else { tap(tab, vec2(270, 10)) }
  wait(200ms)
  expect heard().size == 2 and struck() == []
}

test "picking a sealed cave ends the chime and makes none, but one that's waiting for a voice chimes" {
  set_time_limit(10m)
  var land = untouched()
  for k in 0..16 { _ = carve(edit land, 90 + k * 3, 40, true) }
  _ = carve(edit land, 150, 24, true)
  _ = carve(edit land, 100, 250, false)
  tab = draw_saved(save_of(land), 960, 600)
  click(tab, "Tune")
  click(tab, "Listen")
  type_keys(tab, "l")
  expect names(tab).has("D6 silent") and chiming() == 1175 and heard().size == 16

  type_keys(tab, "j")
  expect names(tab).has("G4 silent") and chiming() is none and struck() == [1175]
}

test "a chime needs no wind" {
  set_time_limit(10m)
  (tab, small, _) = tune_two_caves()
  click(tab, "Listen")
  tab.type("Wind", "0")
  wait(6s)
  pick(tab, small)
  expect heard() == [] and chiming() == 392
}

test "in tuning, a second finger picks nothing and makes no chime, but the next tap does both" {
  set_time_limit(10m)
  (d4, a3) = (heart_after_a_minute("D4"), heart_after_a_minute("A3"))
  tab = after_a_minute(open_phone(960, 600))
  drips = hung(tab)
  for label in ["Listen", "Tune"] { click(tab, label) }
  tab.type("Wind", "0")
  expect heard().size == 3 and becomes_true(10s, () => heard() == [])

  finger_down(tab, 1, d4)
  expect tab.texts(css(".name.picked")) == ["D4"] and struck() == [294]
  wait(3s)
  finger_down(tab, 2, a3)
  for finger in [1, 2] { tab.finger_up(finger: finger) }
  wait(200ms)
  expect tab.texts(css(".name.picked")) == ["D4"] and struck() == [294] and hung(tab) == drips

  finger_tap(tab, a3)
  wait(200ms)
  expect tab.texts(css(".name.picked")) == ["A3"] and struck() == [294, 220]
}

test "a join takes a chime to the new note, without striking it again" {
  set_time_limit(10m)
  summit = voices_of(twin(40)).first_where(voice => scale.name(voice.pitch) == "G4")
    else panic("the summit has a G4")
  tab = open_mountain()
  wait(39.8s)
  click(tab, "Tune")
  click(tab, "Listen")
  tap(tab, summit.shape.heart())
  wait(200ms)
  expect chiming() == 392
  wait(1s)
  expect tab.texts(css(".name.picked")) == ["A3"] and chiming() == 220 and struck() == [392]
}

// The browser suspends the sound, or brings it back by itself. A stray release had no press.
type Step = suspend | come_back | stray_release | tap | button | key

test "whatever the browser does, the button is true, and a tap or Listen brings unmuted sound" {
  set_time_limit(20m)
  (tab, _, _) = tune_two_caves()
  var dice = random.new(1), is_asked = false, is_muted = false, is_let_out = false
  first = each(Step.stray_release, :tap, :key)
  for k in 0..80 {
    step = if k == 0 { first } else { Step.all[dice.below(Step.all.size)] }
    is_refused = if k == 0 { step != :stray_release } else { dice.below(4) == 0 }
    Autoplay.set_refusing(is_refused)
    match step {
      :suspend => Autoplay.set_running(false)
      :come_back => Autoplay.set_running(is_asked)
      :stray_release => tab.fire_event(css("canvas"), "pointerup")
      :tap => tap(tab, vec2(270, 10))
      :button => tab.click(css(".sound"))
      :key => tab.press("m")
    }

    if step is :suspend | :come_back { is_let_out = step == :come_back and is_asked }
    if step is :button | :key { is_muted = is_let_out and not is_muted }
    if step is :tap | :button | :key and not is_muted {
      (is_asked, is_let_out) = (true, is_let_out or not is_refused)
    }

    wait(100ms)
    expect (tab.texts(css(".sound")), heard().sorted())
      == if is_let_out and not is_muted { (["Mute"], [246, 392]) } else { (["Listen"], []) }
  }
}

test "while the sound is held back, a chime ends and L makes none, but the tap that brings it does" {
  set_time_limit(10m)
  (tab, small, large) = tune_two_caves()
  click(tab, "Listen")
  pick(tab, small)
  for is_keyed in [false, true] {
    Autoplay.set_running(false)
    wait(200ms)
    if is_keyed { type_keys(tab, "l") }
    click(tab, "Listen")
    expect heard().size == 2 and chiming() is none and struck() == [392]
  }

  // A browser takes a moment to bring it back.
  Autoplay.set_running(false)
  Autoplay.set_refusing(true)
  wait(200ms)
  pick(tab, large)
  Autoplay.set_running(true)
  wait(200ms)
  expect tab.is_visible("Mute") and chiming() == 246 and struck() == [392, 246]
}
