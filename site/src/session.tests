// These leave the page and come back to it.
import shading { vec2 }
import test_tabs { BrowserTab, css, open_tab, wait }
import ./geology { Geology }
import ./grid
import ./helpers { largest_sealed_cave, save_of, tunnelled, twin }
import ./looking { is_violet, look }
import ./snapshot
import ./visiting {
  click, on_screen, open_mountain, open_saved, open_with_stored, playing, reload, sliders, stored,
  tap,
}
import ./world { first_seed }

with test_tabs

// The first mountain after a minute, with its D4 held and its acid gone.
fn open_tuned() -> BrowserTab {
  tab = open_mountain()
  wait(59.8s)
  expect tab.texts(css(".note")).sorted() == ["A3", "A3", "D4"]
  tab.click("Hold D4")
  tab.click("Take down all drips")
  wait(30s)
  tab
}

test "a reload gives back the rock and the notes, with the same one held, and says nothing" {
  set_time_limit(10m)
  tab = open_tuned()
  (names, left) = (tab.texts(css(".note")), playing(tab))
  reload(tab)
  expect tab.texts(css(".note")) == names and tab.texts(css(".note[aria-pressed=true]")) == ["D4"]
  expect tab.count(css(".toast")) == 0 and tab.is_visible("Listen")

  found = playing(tab)
  expect found.erosion.land == left.erosion.land and found.erosion.drips.all.is_empty()
  expect found.erosion.land.caves.by_id.any((_, cave) => cave.mouth is none)
}

test "the sliders and a drip that has only just been hung come back, and the drips drip" {
  set_time_limit(10m)
  erosion = twin(12)
  cave = largest_sealed_cave(erosion)
  inside = cave[cave.size / 2]
  tab = open_mountain()
  wait(11.8s)
  for (slider, value) in [("Acid strength", "9"), ("Drip rate", "20"), ("Wind", "80")] {
    tab.type(slider, value)
  }

  tap(tab, inside)
  reload(tab)
  expect sliders(tab) == ["9", "20", "80"]
  found = playing(tab).erosion
  expect found.drips.all.map(drip => drip.cell)
    == erosion.drips.all.map(drip => drip.cell) + [grid.cell_under(inside)]

  wait(3s)
  volumes =
    [found, playing(tab).erosion].map(it => it.land.caves.volume_at(grid.cell_under(inside)))
  expect volumes[1] > volumes[0]
}

test "a new mountain replaces the saved one, but only once it's accepted" {
  set_time_limit(20m)
  tab = open_tuned()
  tuned = playing(tab)
  tab.click("New mountain")
  tab.click("Cancel")
  reload(tab)
  expect playing(tab).erosion.land == tuned.erosion.land and tab.is_visible("Hold D4")

  tab.click("New mountain")
  tab.click("Leave it")
  wait(200ms)
  expect stored(tab).seed != first_seed

  wait(10s)
  left = playing(tab)
  tab.reload()
  found = playing(tab)
  expect found.seed == left.seed and found.erosion.land == left.erosion.land
  expect not found.erosion.land.caves.by_id.is_empty() and found.erosion.land.held.is_empty()

  // It's drawn with its own violet stripes, where the first mountain has other stone.
  (rocks, first) = (found.rocks, Geology(first_seed))
  stripes = List
    .filled_by(grid.cell_count, cell => grid.center(cell))
    .filter(
      at => 27 < shading.modulo(rocks.depth(at), geology.cycle_thickness) < 30
        and rocks.skyline(at.x) + 8 < at.y < 130
        and geology.stone_at(at, first.depth(at)) != :quartzite
    )
  look(tab)
  pixels = on_screen(tab, List.filled_by(20, k => stripes[k * stripes.size / 20]), found.seed)
  expect pixels.count(((x, y)) => is_violet(tab.color_at(css("canvas"), x, y))) > 16
}

test "the mountain is saved within every five seconds, and isn't carved while it's hidden" {
  set_time_limit(10m)
  tab = open_mountain()
  var rock = World(first_seed).erosion.land.rock
  for _ in 0..4 {
    wait(4.7s)
    expect stored(tab).erosion.land.rock != rock
    rock = stored(tab).erosion.land.rock
  }

  tab.hide()
  hidden = stored(tab).erosion.land
  expect hidden.rock != rock
  wait(1m)
  expect stored(tab).erosion.land == hidden
  tab.show()
  expect playing(tab).erosion.land == hidden
}

test "a new mountain replaces another tab's, and a tab that hasn't changed since saves nothing" {
  set_time_limit(10m)
  first = open_mountain()
  wait(12s)
  second = open_mountain()
  wait(5s)
  first.hide()
  second.click("New mountain")
  second.click("Leave it")
  wait(10s)
  left = playing(second)
  second.close()
  first.close()
  found = stored(open_tab("/"))
  expect left.seed != first_seed
    and found.seed == left.seed
    and found.erosion.land == left.erosion.land
}

test "two tabs play their own mountains, and a tab that's only looked at saves nothing" {
  set_time_limit(10m)
  (idle, kept, changed) = (open_tab("/"), open_tab("/"), open_tab("/"))
  changed.click("New mountain")
  changed.click("Leave it")
  wait(6s)
  seed = stored(changed).seed
  idle.close()
  expect seed != first_seed and stored(changed).seed == seed
  expect playing(kept).seed == first_seed and playing(changed).seed == seed
}

test "a save that can't be read, or isn't a real mountain, gives the first one and a message" {
  set_time_limit(10m)
  real = snapshot.write(World(4), Settings { strength: 2 })
  (unreal, message) = each(
    (real.first_bytes(real.size / 2), true),
    (real.replace(`,0],[`, `,1],[`), true),
    (real.replace(`,20000]],`, `,0]],`), true),
    (real.replace(`"drips":[`, `"drips":[30,40,50,60,`), true),
    (real, false),
  )

  tab = open_with_stored(unreal)
  expect tab.is_visible("The saved mountain couldn't be read, so this is the first one again.")
    == message
  expect sliders(tab) == [if message { "6" } else { "2" }, "60", "55"]
  expect playing(tab).erosion.land == World(if message { first_seed } else { 4 }).erosion.land
}

// Each note's name and place, the held ones, the sliders and any messages.
fn shown(tab: BrowserTab) -> List<Text> {
  places = tab.bounding_boxes(css(".note, h1")).map(box => "{box.x.round()}, {box.y.round()}")
  tab.texts(css(".note, .toast"))
    + places
    + tab.texts(css(".note[aria-pressed=true]"))
    + sliders(tab)
}

type Deed = click(Text) | slide(Text, Text)

const deeds: List<Deed> = [
  :click("Hold C5"),
  :slide("Wind", "0"),
  :slide("Acid strength", "10"),
  :click("Hold C5"),
  :slide("Drip rate", "120"),
  :click("Take down all drips"),
  :click("New mountain,Leave it"),
]

test "whatever was done last, and however the page was left, it comes back the same" {
  set_time_limit(10m)
  closes = each(false, true)
  var tab = open_mountain()
  wait(13.8s)
  for deed in deeds {
    // Without a GPU, the world stands still to be compared.
    tab.lose_gpu(missing_for: 1m)
    match deed {
      :click(labels) => for label in labels.split(',') { tab.click(label) }
      :slide(slider, value) => tab.type(slider, value)
    }

    wait(200ms)
    before = shown(tab)
    if closes {
      tab.close()
      tab = open_mountain()
    } else {
      reload(tab)
    }

    expect shown(tab) == before
  }
}

test "a small held cave keeps its name among larger ones, and gives up its place once it's let go" {
  set_time_limit(10m)
  tab = open_saved(save_of(tunnelled([30, 60] + List.filled(15, 40), held: 1)))
  expect tab.texts(css(".note")).sorted().join("") == "C6".repeat(14) + "D6G5"

  tab.click("Hold D6")
  wait(200ms)
  expect tab.texts(css(".note")).sorted().join("") == "C6".repeat(15) + "G5"
}

const not_saving = "This tab isn't saving. A change here will replace another tab's mountain."

// A tab that was left after two seconds, and a later one that has a held note and no drips.
fn open_old_and_tuned() -> (BrowserTab, BrowserTab) {
  stale = open_mountain()
  wait(1.8s)
  stale.hide()
  tuned = open_mountain()
  wait(30s)
  tuned.click(css(".note", text: tuned.texts(css(".note")).sorted()[0]))
  tuned.click("Take down all drips")
  wait(30s)
  tuned.hide()
  (stale, tuned)
}

test "a glance at an old tab leaves the tuned mountain saved, and that tab says it isn't saving" {
  set_time_limit(10m)
  (glance, is_tuned_closed) = each((500ms, false), (1m, true))
  (stale, tuned) = open_old_and_tuned()
  kept = tuned.texts(css(".note[aria-pressed=true]"))
  if is_tuned_closed { tuned.close() }
  stale.show()
  wait(glance)
  has_said_so = stale.count(css(".toast"), showing: not_saving) == 1
  stale.close()
  if not is_tuned_closed {
    tuned.show()
    reload(tuned)
  }

  back = if is_tuned_closed { open_mountain() } else { tuned }
  expect kept.size == 1 and back.texts(css(".note[aria-pressed=true]")) == kept
  expect back.count(css(".toast")) == 0 and playing(back).erosion.drips.all.is_empty()
  expect has_said_so
}

test "a drip that's hung in an old tab makes it the one that saves, and the other then says so" {
  set_time_limit(10m)
  (stale, tuned) = open_old_and_tuned()
  stale.show()
  wait(500ms)
  expect stale.is_visible(not_saving)
  tap(stale, vec2(270, 30))
  wait(4.8s)
  taken = stored(stale).erosion
  expect not stale.is_visible(not_saving)
  expect taken.drips.all.size == 4 and taken.land.held.is_empty()

  wait(5s)
  expect stored(stale).erosion.land.rock != taken.land.rock and not stale.is_visible(not_saving)
  stale.hide()
  tuned.show()
  wait(500ms)
  expect tuned.is_visible(not_saving) and stored(tuned).erosion.drips.all.size == 4
}

test "a tab that has stopped saving starts again by itself once storage has been cleared" {
  set_time_limit(10m)
  stale = open_mountain()
  wait(1.8s)
  stale.hide()
  other = open_mountain()
  other.type("Wind", "10")
  wait(5s)
  other.hide()
  stale.show()
  wait(200ms)
  expect stale.is_visible(not_saving) and saved_wind(stale) == 10

  stale.store(:local, "mountain", none)
  wait(5s)
  expect not stale.is_visible(not_saving) and saved_wind(stale) == 55
}

fn saved_wind(tab: BrowserTab) -> Int? { snapshot.read(try tab.stored(:local, "mountain"))?.1.wind }
