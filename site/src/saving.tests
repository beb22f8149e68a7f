// These leave the page and come back to it: first in one tab, then with a save that can't be read,
// and then in two tabs.
import json
import shading { vec2 }
import test_tabs { BrowserTab, css, open_tab, wait }
import ./geology { Geology }
import ./grid
import ./helpers { carve, largest_sealed_cave, note, save_of, twin, untouched }
import ./looking { is_violet, look }
import ./visiting {
  names, on_screen, open_mountain, open_saved, open_with_stored, playing, point_at, reload, sliders,
  stored, tap, type_keys,
}

with test_tabs

// Something that a person does. Keys have spaces between them, and labels have commas.
type Deed =
  | pause(Duration)
  | keys(Text)
  | clicks(Text)
  | slide(Text, Text)
  | tap(x: F32)
  | drag(from: F32, to: F32)
  | slow_pinch

fn perform(tab: BrowserTab, deed: Deed) {
  match deed {
    :pause(time) => wait(time)
    :keys(keys) => type_keys(tab, keys)
    :clicks(labels) => for label in labels.split(',') { tab.click(label) }
    :slide(slider, value) => tab.type(slider, value)
    :tap(x) => tap(tab, vec2(x, 10))
    :drag(from, to) => {
      point_at(tab, vec2(from, 10))
      tab.pointer_down()
      point_at(tab, vec2(to, 10))
      tab.pointer_up()
    }
    :slow_pinch => {
      // A save falls due while the first finger has a new drip.
      tab.finger_down(css("canvas"), 400.0, 400.0, finger: 1)
      wait(4.5s)
      tab.finger_down(css("canvas"), 500.0, 400.0, finger: 2)
      for finger in [1, 2] { tab.finger_up(finger: finger) }
    }
  }
}

// The first mountain after a minute, with its D4 held and its acid gone.
fn open_tuned() -> BrowserTab {
  tab = open_mountain()
  wait(59.8s)
  expect tab.texts(css(".name")).sorted() == ["A3", "A3", "D4"]
  tab.click("Hold D4")
  tab.click("Take down all drips")
  wait(30s)
  tab
}

test "a reload gives back the rock and the notes, with the same one held, and says nothing" {
  set_time_limit(10m)
  tab = open_tuned()
  (names, left) = (tab.texts(css(".name")), playing(tab))
  reload(tab)
  expect tab.texts(css(".name")) == names and tab.texts(css(".name[aria-pressed=true]")) == ["D4"]
  expect tab.count(css(".toast")) == 0 and tab.is_visible("Listen")

  found = playing(tab)
  expect found.erosion.land == left.erosion.land and found.erosion.drips.all.is_empty()
  expect found.erosion.land.caves.by_id.any((_, cave) => cave.mouth is none)
}

test "the sliders and a drip that has only just been hung come back, and the drips drip" {
  set_time_limit(10m)
  erosion = twin(12)
  cave = largest_sealed_cave(erosion)
  inside = cave[cave.size / 2]
  tab = open_mountain()
  wait(11.8s)
  for (slider, value) in [("Acid strength", "9"), ("Drip rate", "20"), ("Wind", "80")] {
    tab.type(slider, value)
  }

  tap(tab, inside)
  reload(tab)
  expect sliders(tab) == ["9", "20", "80"]
  found = playing(tab).erosion
  expect found.drips.all.map(drip => drip.cell)
    == erosion.drips.all.map(drip => drip.cell) + [grid.cell_under(inside)]

  wait(3s)
  volumes =
    [found, playing(tab).erosion].map(it => it.land.caves.volume_at(grid.cell_under(inside)))
  expect volumes[1] > volumes[0]
}

test "the targets and shares of an open cave and a sealed one come back, with no message" {
  set_time_limit(10m)
  var land = untouched()
  (open, sealed) = (carve(edit land, 120, 250, true), carve(edit land, 100, 301, false))
  land.set_target(open, note("F4"))
  land.set_target(sealed, note("C4"))
  tab = open_saved(save_of(land))
  for _ in 0..2 {
    expect names(tab) == ["G4 → F4 80%", "G4 → C4 54%, silent"] and tab.count(css(".toast")) == 0
    expect playing(tab).erosion.land == land
    reload(tab)
  }

  // Only the one that sounds can be held, which drops its target.
  expect tab.count(css("button.name")) == 1
  tab.click("Hold G4")
  wait(200ms)
  expect names(tab) == ["G4", "G4 → C4 54%, silent"] and playing(tab).erosion.land.held == [open]
}

test "a new mountain replaces the saved one, but only once it's accepted" {
  set_time_limit(20m)
  tab = open_tuned()
  tuned = playing(tab)
  tab.click("New mountain")
  tab.click("Cancel")
  reload(tab)
  expect playing(tab).erosion.land == tuned.erosion.land and tab.is_visible("Hold D4")

  tab.click("New mountain")
  tab.click("Leave it")
  wait(200ms)
  expect stored(tab).seed != first_seed

  wait(10s)
  left = playing(tab)
  tab.reload()
  found = playing(tab)
  expect found.seed == left.seed and found.erosion.land == left.erosion.land
  expect not found.erosion.land.caves.by_id.is_empty() and found.erosion.land.held.is_empty()

  // It's drawn with its own violet stripes, where the first mountain has other stone.
  (rocks, first) = (found.rocks, Geology(first_seed))
  stripes = List
    .filled_by(grid.cell_count, cell => grid.center(cell))
    .filter(
      at => 27 < shading.modulo(rocks.depth(at), geology.cycle_thickness) < 30
        and rocks.skyline(at.x) + 8 < at.y < 130
        and geology.stone_at(at, first.depth(at)) != :quartzite
    )
  look(tab)
  pixels = on_screen(tab, List.filled_by(20, k => stripes[k * stripes.size / 20]), found.seed)
  expect pixels.count(((x, y)) => is_violet(tab.color_at(css("canvas"), x, y))) > 16
}

test "the mountain is saved within every five seconds, and isn't carved while it's hidden" {
  set_time_limit(10m)
  tab = open_mountain()
  var rock = World(first_seed).erosion.land.rock
  for _ in 0..4 {
    wait(4.7s)
    expect stored(tab).erosion.land.rock != rock
    rock = stored(tab).erosion.land.rock
  }

  tab.hide()
  hidden = stored(tab).erosion.land
  expect hidden.rock != rock
  wait(1m)
  expect stored(tab).erosion.land == hidden
  tab.show()
  expect playing(tab).erosion.land == hidden
}

// Each note's name and place, the held ones, the sliders and any messages.
fn shown(tab: BrowserTab) -> List<Text> {
  places = tab.bounding_boxes(css(".name, h1")).map(box => "{box.x.round()}, {box.y.round()}")
  tab.texts(css(".name, .toast"))
    + places
    + tab.texts(css(".name[aria-pressed=true]"))
    + sliders(tab)
}

const last_deeds: List<Deed> = [
  :clicks("Hold C5"),
  :slide("Wind", "0"),
  :slide("Acid strength", "10"),
  :clicks("Hold C5"),
  :slide("Drip rate", "120"),
  :clicks("Take down all drips"),
  :clicks("New mountain,Leave it"),
]

test "whatever was done last, and however the page was left, it comes back the same" {
  set_time_limit(10m)
  closes = each(false, true)
  var tab = open_mountain()
  wait(13.8s)
  for deed in last_deeds {
    // Without a GPU, the world stands still to be compared.
    tab.lose_gpu(missing_for: 1m)
    perform(tab, deed)
    wait(200ms)
    before = shown(tab)
    if closes {
      tab.close()
      tab = open_mountain()
    } else {
      reload(tab)
    }

    expect shown(tab) == before
  }
}

const unreadable = "The saved mountain couldn't be read, so this is the first one again."

test "a save that can't be read, or isn't a real mountain, gives the first one and a message" {
  set_time_limit(10m)
  real = snapshot.write(World(4), Settings { strength: 2 })
  (unreal, message) = each(
    (real.first_bytes(real.size / 2), true),
    (real.replace(`,0],[`, `,1],[`), true),
    (real.replace(`,20000]],`, `,0]],`), true),
    (real.replace(`"drips":[`, `"drips":[30,40,50,60,`), true),
    (real, false),
  )

  tab = open_with_stored(unreal)
  expect tab.is_visible(unreadable) == message
  expect sliders(tab) == [if message { "6" } else { "2" }, "60", "55"]
  expect playing(tab).erosion.land == World(if message { first_seed } else { 4 }).erosion.land
}

test "a save that gives a cave of 600 cells the target D4, or B3, can't be read" {
  set_time_limit(10m)
  var land = untouched()
  id = carve(edit land, 100, 600, false)
  land.set_target(id, note("A3"))
  (number, is_read) = each((62, false), (59, false), (57, true))
  tab = open_with_stored(json.encode(save_of(land)).replace("[{id},57]", "[{id},{number}]"))
  expect tab.is_visible(unreadable) != is_read
  expect playing(tab).erosion.land == if is_read { land } else { untouched() }
}

test "two tabs play their own mountains, and a tab that's only looked at saves nothing" {
  set_time_limit(10m)
  (idle, kept, changed) = (open_tab("/"), open_tab("/"), open_tab("/"))
  changed.click("New mountain")
  changed.click("Leave it")
  wait(6s)
  seed = stored(changed).seed
  idle.close()
  expect seed != first_seed and stored(changed).seed == seed
  expect playing(kept).seed == first_seed and playing(changed).seed == seed
}

test "a new mountain replaces another tab's, and a tab that hasn't changed since saves nothing" {
  set_time_limit(10m)
  first = open_mountain()
  wait(12s)
  second = open_mountain()
  wait(5s)
  first.hide()
  second.click("New mountain")
  second.click("Leave it")
  wait(10s)
  left = playing(second)
  second.close()
  first.close()
  found = stored(open_tab("/"))
  expect left.seed != first_seed
    and found.seed == left.seed
    and found.erosion.land == left.erosion.land
}

const not_saving = "This tab isn't saving. A change here will replace another tab's mountain."

// A tab that was left after two seconds, and a later one that has a held note and no drips.
fn open_old_and_tuned() -> (BrowserTab, BrowserTab) {
  stale = open_mountain()
  wait(1.8s)
  stale.hide()
  tuned = open_mountain()
  wait(30s)
  tuned.click(css(".name", text: tuned.texts(css(".name")).sorted()[0]))
  tuned.click("Take down all drips")
  wait(30s)
  tuned.hide()
  (stale, tuned)
}

test "a glance at an old tab leaves the tuned mountain saved, and that tab says it isn't saving" {
  set_time_limit(10m)
  (glance, is_tuned_closed) = each((500ms, false), (1m, true))
  (stale, tuned) = open_old_and_tuned()
  kept = tuned.texts(css(".name[aria-pressed=true]"))
  if is_tuned_closed { tuned.close() }
  stale.show()
  wait(glance)
  has_said_so = stale.count(css(".toast"), showing: not_saving) == 1
  stale.close()
  if not is_tuned_closed {
    tuned.show()
    reload(tuned)
  }

  back = if is_tuned_closed { open_mountain() } else { tuned }
  expect kept.size == 1 and back.texts(css(".name[aria-pressed=true]")) == kept
  expect back.count(css(".toast")) == 0 and playing(back).erosion.drips.all.is_empty()
  expect has_said_so
}

test "a drip that's hung in an old tab makes it the one that saves, and the other then says so" {
  set_time_limit(10m)
  (stale, tuned) = open_old_and_tuned()
  stale.show()
  wait(500ms)
  expect stale.is_visible(not_saving)
  tap(stale, vec2(270, 30))
  wait(4.8s)
  taken = stored(stale).erosion
  expect not stale.is_visible(not_saving)
  expect taken.drips.all.size == 4 and taken.land.held.is_empty()

  wait(5s)
  expect stored(stale).erosion.land.rock != taken.land.rock and not stale.is_visible(not_saving)
  stale.hide()
  tuned.show()
  wait(500ms)
  expect tuned.is_visible(not_saving) and stored(tuned).erosion.drips.all.size == 4
}

fn saved_wind(tab: BrowserTab) -> Int? { snapshot.read(try tab.stored(:local, "mountain"))?.1.wind }

test "a tab that has stopped saving starts again by itself once storage has been cleared" {
  set_time_limit(10m)
  stale = open_mountain()
  wait(1.8s)
  stale.hide()
  other = open_mountain()
  other.type("Wind", "10")
  wait(5s)
  other.hide()
  stale.show()
  wait(200ms)
  expect stale.is_visible(not_saving) and saved_wind(stale) == 10

  stale.store(:local, "mountain", none)
  wait(5s)
  expect not stale.is_visible(not_saving) and saved_wind(stale) == 55
}

// Whether the page replaces a save that another tab wrote just before the deed. It has to say that
// it isn't saving just when it doesn't.
fn replaces_after(tab: BrowserTab, deed: Deed) -> Bool {
  others = snapshot.write(World(4), Settings {})
  tab.store(:local, "mountain", others)
  perform(tab, deed)
  tab.hide()
  tab.show()
  wait(100ms)
  has_replaced = tab.stored(:local, "mountain") != others
  expect tab.count(css(".toast"), showing: "isn't saving") == if has_replaced { 0 } else { 1 }
  has_replaced
}

// Each deed, and whether it changes a drip, a hold, a target, a slider or the mountain. They begin
// as the first cave sounds D5.
const deeds: List<(Deed, Bool)> = [
  (:keys("t l l l k"), false),
  (:keys("x"), false),
  (:clicks("A4"), true),
  (:keys("x"), true),
  (:clicks("A4"), true),
  (:clicks("A4"), false),
  (:keys("j i"), false),
  (:tap(140), false),
  (:pause(7s), false),
  (:clicks("Hold A4"), true),
  (:clicks("Hold A4"), true),
  (:clicks("Tune"), false),
  (:keys("m m"), false),
  (:clicks("How to play,Close"), false),
  (:clicks("New mountain,Cancel"), false),
  (:slide("Acid strength", "2"), true),
  (:slide("Drip rate", "30"), true),
  (:slide("Wind", "10"), true),
  (:tap(140), true),
  (:drag(140, 170), true),
  (:tap(170), true),
  (:slow_pinch, false),
  (:keys("e"), false),
  (:keys("w"), true),
  (:keys("a"), true),
  (:keys("d"), true),
  (:keys("r"), true),
  (:keys("f"), true),
  (:keys("s"), true),
  (:keys("c"), true),
  (:keys("c s a"), false),
  (:clicks("New mountain,Leave it"), true),
  (:pause(200ms), false),
]

test "a tab replaces another's save after each change that a person makes, and after nothing else" {
  set_time_limit(20m)
  tab = open_mountain()
  wait(9.4s)
  for (deed, is_change) in deeds {
    expect (deed, replaces_after(tab, deed)) == (deed, is_change)

    // The pause is long enough for the acid to bring the cave to its target.
    if deed == :pause(7s) { expect tab.attribute("Hold A4", "aria-pressed") == "true" }
  }
}

test "a change that has been undone doesn't let a tab replace a save that comes later" {
  set_time_limit(10m)
  tab = open_mountain()
  tab.type("Drip rate", "0")
  tab.lose_gpu(missing_for: 1m)
  wait(4.5s)
  perform(tab, :keys("w s"))
  tab.hide()
  tab.show()
  expect not replaces_after(tab, :pause(100ms))
}

test "the message stays away once it's dismissed, until the tab has saved and stopped again" {
  set_time_limit(10m)
  tab = open_saved(save_of(untouched()))
  for wind in ["10", "20"] {
    expect not replaces_after(tab, :pause(100ms))
    wait(20s)
    tab.click("Dismiss")
    tab.store(:local, "mountain", snapshot.write(World(5), Settings {}))
    wait(5s)
    expect tab.count(css(".toast")) == 0 and stored(tab).seed == 5
    expect replaces_after(tab, :slide("Wind", wind))
  }
}

test "a press that's cut off by leaving the tab doesn't let it replace a save that comes later" {
  set_time_limit(10m)
  tab = open_saved(save_of(untouched()))
  tab.finger_down(css("canvas"), 600.0, 100.0)
  wait(100ms)
  tab.hide()
  expect stored(tab).erosion.drips.all.size == 1
  tab.store(:local, "mountain", snapshot.write(World(4), Settings {}))
  tab.show()
  tab.cancel_touch()
  wait(5s)
  expect stored(tab).seed == 4
}
