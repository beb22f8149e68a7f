// These put another tab's save in storage, and see what it takes for the page to replace it.
import shading { vec2 }
import test_tabs { BrowserTab, css, wait }
import ./helpers { save_of, untouched }
import ./visiting { open_mountain, open_saved, point_at, stored, tap, type_keys }

with test_tabs

type Deed =
  | pause(Duration)
  | keys(Text)
  | clicks(Text)
  | slide(Text, Text)
  | tap(x: F32)
  | drag(from: F32, to: F32)
  | slow_pinch

fn perform(tab: BrowserTab, deed: Deed) {
  match deed {
    :pause(time) => wait(time)
    :keys(keys) => type_keys(tab, keys)
    :clicks(labels) => for label in labels.split(',') { tab.click(label) }
    :slide(slider, value) => tab.type(slider, value)
    :tap(x) => tap(tab, vec2(x, 10))
    :drag(from, to) => {
      point_at(tab, vec2(from, 10))
      tab.pointer_down()
      point_at(tab, vec2(to, 10))
      tab.pointer_up()
    }
    :slow_pinch => {
      // A save falls due while the first finger has a new drip.
      tab.finger_down(css("canvas"), 400.0, 400.0, finger: 1)
      wait(4.5s)
      tab.finger_down(css("canvas"), 500.0, 400.0, finger: 2)
      for finger in [1, 2] { tab.finger_up(finger: finger) }
    }
  }
}

// Whether the page replaces a save that another tab wrote just before the deed. It has to say that
// it isn't saving just when it doesn't.
fn replaces_after(tab: BrowserTab, deed: Deed) -> Bool {
  others = snapshot.write(World(4), Settings {})
  tab.store(:local, "mountain", others)
  perform(tab, deed)
  tab.hide()
  tab.show()
  wait(100ms)
  has_replaced = tab.stored(:local, "mountain") != others
  expect tab.count(css(".toast"), showing: "isn't saving") == if has_replaced { 0 } else { 1 }
  has_replaced
}

// Each deed, and whether it changes a drip, a hold, a target, a slider or the mountain. They begin
// as the first cave sounds D5.
const deeds: List<(Deed, Bool)> = [
  (:keys("t l l l k"), false),
  (:keys("x"), false),
  (:clicks("A4"), true),
  (:keys("x"), true),
  (:clicks("A4"), true),
  (:clicks("A4"), false),
  (:keys("j i"), false),
  (:tap(140), false),
  (:pause(7s), false),
  (:clicks("Hold A4"), true),
  (:clicks("Hold A4"), true),
  (:clicks("Tune"), false),
  (:keys("m m"), false),
  (:clicks("How to play,Close"), false),
  (:clicks("New mountain,Cancel"), false),
  (:slide("Acid strength", "2"), true),
  (:slide("Drip rate", "30"), true),
  (:slide("Wind", "10"), true),
  (:tap(140), true),
  (:drag(140, 170), true),
  (:tap(170), true),
  (:slow_pinch, false),
  (:keys("e"), false),
  (:keys("w"), true),
  (:keys("a"), true),
  (:keys("d"), true),
  (:keys("r"), true),
  (:keys("f"), true),
  (:keys("s"), true),
  (:keys("c"), true),
  (:keys("c s a"), false),
  (:clicks("New mountain,Leave it"), true),
  (:pause(200ms), false),
]

test "a tab replaces another's save after each change that a person makes, and after nothing else" {
  set_time_limit(20m)
  tab = open_mountain()
  wait(9.4s)
  for (deed, is_change) in deeds {
    expect (deed, replaces_after(tab, deed)) == (deed, is_change)

    // The pause is long enough for the acid to bring the cave to its target.
    if deed == :pause(7s) { expect tab.attribute("Hold A4", "aria-pressed") == "true" }
  }
}

test "a change that has been undone doesn't let a tab replace a save that comes later" {
  set_time_limit(10m)
  tab = open_mountain()
  tab.type("Drip rate", "0")
  tab.lose_gpu(missing_for: 1m)
  wait(4.5s)
  perform(tab, :keys("w s"))
  tab.hide()
  tab.show()
  expect not replaces_after(tab, :pause(100ms))
}

test "the message stays away once it's dismissed, until the tab has saved and stopped again" {
  set_time_limit(10m)
  tab = open_saved(save_of(untouched()))
  for wind in ["10", "20"] {
    expect not replaces_after(tab, :pause(100ms))
    wait(20s)
    tab.click("Dismiss")
    tab.store(:local, "mountain", snapshot.write(World(5), Settings {}))
    wait(5s)
    expect tab.count(css(".toast")) == 0 and stored(tab).seed == 5
    expect replaces_after(tab, :slide("Wind", wind))
  }
}

test "a press that's cut off by leaving the tab doesn't let it replace a save that comes later" {
  set_time_limit(10m)
  tab = open_saved(save_of(untouched()))
  tab.finger_down(css("canvas"), 600.0, 100.0)
  wait(100ms)
  tab.hide()
  expect stored(tab).erosion.drips.all.size == 1
  tab.store(:local, "mountain", snapshot.write(World(4), Settings {}))
  tab.show()
  tab.cancel_touch()
  wait(5s)
  expect stored(tab).seed == 4
}
