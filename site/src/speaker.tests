// These open the page, and hear each chord that it hands to the loudspeaker.
import test_tabs { BrowserTab, css, open_tab, wait }
import ./looking { open_mountain }
import ./synth { Tone }

with test_tabs, Loudspeaker = FakeLoudspeaker {}

data FakeLoudspeaker {}

FakeLoudspeaker is Loudspeaker {
  fn switch_on(self) -> Bool { true }
  fn play(self, _chord: List<Tone>) -> Bool { true }
}

// The frequencies in the latest chord that are within 80 decibels of full volume.
fn heard() -> List<Int> {
  latest = Loudspeaker.play.calls.last() else return []
  latest.args.chord
    .filter(tone => tone.gain > 0.0001)
    .map(tone => tone.hertz.round().to_int_clamped())
}

const d5_hertz = 587

// The first cave has opened, and no more acid falls.
fn open_with_one_note() -> BrowserTab {
  tab = open_mountain()
  wait(10.8s)
  tab.click("Hold D5")
  tab.type("Drip rate", "0")
  tab
}

test "Listen plays the note that's shown, and Mute stops it" {
  set_time_limit(10m)
  tab = open_with_one_note()
  expect Loudspeaker.switch_on.calls.is_empty() and heard() == []

  tab.click("Listen")
  wait(100ms)
  expect tab.texts(css(".note")) == ["D5"] and heard() == [d5_hertz]

  tab.click("Mute")
  wait(100ms)
  expect heard() == []

  tab.press("m")
  wait(100ms)
  expect tab.is_visible("Mute") and heard() == [d5_hertz]
  expect Loudspeaker.switch_on.calls.size == 1
}

test "nothing is heard while the caves are sealed, or once their mountain has been left" {
  set_time_limit(10m)
  tab = open_mountain()
  tab.click("Listen")
  wait(5s)
  expect not looking.largest_sealed_cave(looking.twin(5)).is_empty()
  expect Loudspeaker.play.calls.all(call => call.args.chord.is_empty())

  wait(5.8s)
  expect heard() == [d5_hertz]

  tab.click("New mountain")
  tab.click("Leave it")
  wait(200ms)
  expect heard() == []
}

test "the sound dies away when the wind is turned off, and comes back with it" {
  set_time_limit(10m)
  tab = open_with_one_note()
  tab.click("Listen")
  tab.type("Wind", "0")
  wait(6s)
  expect tab.is_visible("Hold D5") and heard() == []

  tab.type("Wind", "1")
  wait(1s)
  expect heard().has(d5_hertz)
}

test "a hidden tab is silent" {
  set_time_limit(10m)
  tab = open_with_one_note()
  tab.click("Listen")
  tab.hide()
  wait(100ms)
  expect heard() == []

  tab.show()
  wait(100ms)
  expect heard() == [d5_hertz]
}

test "with no wind there's no sound, even while the GPU is gone and the world stands still" {
  set_time_limit(10m)
  tab = open_with_one_note()
  tab.click("Listen")
  tab.lose_gpu(missing_for: 7s)
  tab.type("Wind", "0")
  wait(6s)
  expect heard() == []

  tab.type("Wind", "50")
  wait(3s)
  expect heard() == [d5_hertz]
}

test "after a reload, nothing sounds until Listen, and then the same chord does" {
  set_time_limit(10m)
  tab = open_mountain()
  wait(59.8s)
  tab.click("Hold D4")
  tab.click("Take down all drips")
  wait(30s)
  tab.click("Listen")
  wait(100ms)
  chord = heard().sorted()
  expect chord == [220, 220, 294]

  tab.reload()
  tab.set_gpu_drawing(false)
  played = Loudspeaker.play.calls.size
  wait(2s)
  expect Loudspeaker.play.calls.size == played

  tab.click("Listen")
  wait(100ms)
  expect Loudspeaker.play.calls.size > played and heard().sorted() == chord
}

test "with its storage full, the page says so once, and the acid and the sound go on" {
  set_time_limit(10m)
  tab = open_mountain()
  tab.set_storage_full(true)
  tab.click("Listen")
  wait(10.6s)
  expect heard() == [d5_hertz]

  wait(19.4s)
  tab.hide()
  tab.show()
  wait(100ms)
  expect tab.count(css(".toast"), showing: "This mountain can't be saved") == 1
  expect heard().size > 1 and heard().all(hertz => hertz < d5_hertz)

  tab.set_storage_full(false)
  wait(5s)
  expect tab.stored(:local, "mountain") is not none
}

test "a browser that can't make sound says so, whenever that comes to light" {
  if each(true, false) {
    Loudspeaker.switch_on.answer_next(false)
  } else {
    Loudspeaker.play.answer_next(false)
  }

  tab = open_tab("/")
  tab.click("Listen")
  wait(100ms)
  expect tab.is_disabled("No sound")
}
