import shading { vec2 }
import test_tabs { css, open_tab, wait }
import ./drips
import ./geology { Geology }
import ./grid
import ./helpers { largest_sealed_cave, places_in, twin, voices_of }
import ./looking {
  at_depth, color_at, contrast, dry, is_cream, is_dark, is_green, is_lit_by, is_night_blue, is_rust,
  is_silver, is_violet, is_white, line, look, share, spiral,
}
import ./visiting { open_mountain, point_at, tap }
import ./world

with test_tabs

test "the first screen has a striped mountain under an evening sky" {
  set_time_limit(10m)
  tab = open_mountain()
  look(tab)
  expect is_cream(color_at(tab, at_depth(215, 94)))
  expect is_violet(color_at(tab, at_depth(215, 110)))
  expect is_rust(color_at(tab, at_depth(215, 118)))
  expect is_night_blue(color_at(tab, vec2(250, 5)))
  expect is_white(color_at(tab, vec2(332, 22)))  // This is the moon.

  // The far half of the mountain stands dark against the sunset.
  behind = line(vec2(60, 0), vec2(90, 0))
    .map(at => vec2(at.x, Geology(world.first_seed).skyline(at.x) - 4))
  expect share(tab, behind, is_dark) > 0.9
}

test "green acid falls from the drips, and lies in the dark cave that it has eaten" {
  set_time_limit(10m)
  erosion = twin(12)
  cave = largest_sealed_cave(erosion)
  tab = open_mountain()
  look(tab)
  expect share(tab, cave, is_cream) > 0.7

  wait(11.4s)
  look(tab)
  expect share(tab, cave, is_cream) < 0.1 and share(tab, dry(erosion, cave), is_dark) > 0.4
  expect share(tab, cave[cave.size - 20..], is_green) > 0.5
  for drip in erosion.drips.all {
    expect is_green(color_at(tab, grid.center(drip.cell) + vec2(1.5, -1)))
    expect is_green(color_at(tab, grid.center(drip.cell) + vec2(0, 5)))
  }

  // Pools are hidden behind the rock, so what shows in a crack is the drops themselves.
  creeping =
    erosion.drops.filter(drop => not erosion.land.is_air(drop.cell)).map(drop => drop.place())
  expect share(tab, creeping, is_green) > 0.2
}

test "a pool of acid fades before it goes" {
  set_time_limit(40m)

  // Acid gathers in the saddle east of the summit, where it has nothing to eat.
  puddle = line(vec2(272.5, 99.3), vec2(274.5, 99.3))
  tab = open_mountain()
  wait(2s)
  tab.click("Take down all drips")
  var greens = List<Int>()
  for pause in [5s, 14s, 2s, 4s] {
    wait(pause)
    look(tab)
    greens.push(puddle.sum(place => color_at(tab, place).g) / puddle.size)
  }

  (fresh, stale, nearly_spent, gone) = (greens[0], greens[1], greens[2], greens[3])
  expect fresh > stale + 20
  expect stale > nearly_spent + 20
  expect nearly_spent > gone + 20 and gone < 70
}

test "open caves glow and ring in their notes' colors, and a sealed one stays dark" {
  set_time_limit(40m)
  erosion = twin(40)
  voices = voices_of(erosion)
  expect voices.size == 4

  tab = open_mountain()
  wait(39.6s)
  look(tab)
  expect share(
    tab,
    largest_sealed_cave(erosion),
    color => is_green(color) or color.r + color.b < 130,
  ) > 0.7
  for voice in voices {
    (heart, reach) = (voice.shape.heart(), voice.shape.reach)
    expect share(
      tab,
      dry(erosion, places_in(erosion, voice.id)),
      color => is_lit_by(voice, color, 50),
    ) > 0.3
    expect share(
      tab,
      dry(erosion, spiral(heart, reach * 0.7)),
      color => is_lit_by(voice, color, 140),
    ) > 0.1
  }

  for voice in voices[..2] {
    outside = voice.shape.mouth() + Geology(world.first_seed).outward(voice.shape.mouth().x) * 12
    expect share(tab, line(voice.shape.mouth(), outside), is_silver) > 0.4
  }

  // The summit's cave sends out ripples, which add its color to the sky's.
  mouth = voices[0].shape.mouth()
  outward = vec2(shading.sign(mouth.x - voices[0].shape.heart().x), 0.15)
  colors = line(mouth + outward * 16, mouth + outward * 26).map(place => color_at(tab, place))
  expect is_lit_by(voices[0], contrast(colors.filter(color => not is_green(color))), 30)

  // The wall between the summit's two caves is about to go.
  expect tab.texts(css(".name")).sorted() == ["C4", "D4", "F4", "G4"]
  rust_band = line(vec2(160, 0), vec2(260, 0)).map(at => at_depth(at.x, 77))
  expect share(tab, rust_band, color => is_rust(color) and color.b < 75) > 0.7
  wait(1.4s)
  look(tab)
  expect share(tab, rust_band, color => color.b > 100) > 0.05  // This is the burst's blue ring.
  expect tab.is_visible("D4 and G4 have become one A3.")
  expect tab.count(css(".name")) == 3
}

test "wisps cross the sky in a gale, and not in a calm" {
  set_time_limit(10m)

  // A gust passes over the moon after two seconds.
  high_sky = spiral(vec2(375, -6), vec2(25, 6))
  tab = open_mountain()
  tab.type("Wind", "100")
  wait(2s)
  look(tab)
  expect share(tab, high_sky, color => color.g > 60) > 0.05

  tab.type("Wind", "0")
  wait(2s)
  look(tab)
  expect share(tab, high_sky, color => color.g > 60) == 0.0
}

test "a tap hangs a drip, a drag moves it, and another tap takes it down" {
  set_time_limit(10m)
  (first, second) = (vec2(270, 30), vec2(300, 20))
  beside_glint = vec2(1, 1)
  tab = open_mountain()
  tab.type("Drip rate", "0")
  tap(tab, first)
  wait(1s)
  look(tab)
  expect is_green(color_at(tab, first + beside_glint))
  expect share(tab, line(first + vec2(0, 6), first + vec2(0, 20)), is_green) == 0.0

  tab.pointer_down()
  point_at(tab, second)
  tab.pointer_up()
  look(tab)
  expect is_green(color_at(tab, second + beside_glint))
    and not is_green(color_at(tab, first + beside_glint))

  tap(tab, second)
  look(tab)
  expect not is_green(color_at(tab, second + beside_glint))
}

test "only the main button hangs a drip" {
  set_time_limit(10m)
  over_middle = grid.center(drips.over_ground(twin(0).land, grid.width / 2)) + vec2(1, 1)
  tab = open_mountain()
  tab.type("Drip rate", "0")
  tab.press("c")
  var seen = ""
  for is_main in [false, true, false] {
    if is_main { tab.click(css("canvas")) } else { tab.right_click(css("canvas")) }
    look(tab)
    seen.add(if is_green(color_at(tab, over_middle)) { "o" } else { "-" })
  }

  expect seen == "-oo"
}

test "keys add a drip, move it either way and take it down" {
  set_time_limit(40m)
  land = twin(0).land
  places = [F32(314), 326, 338].map(x => grid.center(drips.over_ground(land, x)) + vec2(1, 1))
  tab = open_mountain()
  tab.type("Drip rate", "0")
  var seen = List<Text>()
  for keys in ["cw", "ddd", "aaaaaa", "s"] {
    for key in keys.chars { tab.press("{key}") }
    look(tab)
    seen.push(places.map(place => if is_green(color_at(tab, place)) { "o" } else { "-" }).join(""))
  }

  expect seen == ["-o-", "--o", "o--", "---"]
}

test "keys lower a drip into a cave, and take down one that isn't the newest" {
  set_time_limit(40m)
  erosion = twin(12)
  (summit, east) = (erosion.drips.all[0].cell, erosion.drips.all[2].cell)
  var roof = east
  while not erosion.land.caves.is_hollow(roof) { roof = grid.beside(roof, :below) }
  places = [summit, east, grid.shifted(roof, 0, 4)].map(cell => grid.center(cell) + vec2(1, 0))

  // Once the acid has gone, only the drips are green.
  tab = open_mountain()
  wait(11.8s)
  tab.type("Drip rate", "0")
  wait(25s)
  var seen = List<Text>()
  for keys in ["fffff", "rrrrr", "es"] {
    for key in keys.chars { tab.press("{key}") }
    look(tab)
    seen.push(places.map(place => if is_green(color_at(tab, place)) { "o" } else { "-" }).join(""))
  }

  expect seen == ["o-o", "oo-", "-o-"]

  // A ring marks the drip that the keys will move, until the pointer takes over.
  marker = grid.center(east) + vec2(6.5, 0)
  expect is_white(color_at(tab, marker))
  tap(tab, vec2(270, 30))
  look(tab)
  expect not is_white(color_at(tab, marker)) and not is_white(color_at(tab, vec2(277, 30.5)))
}

// With the sliders left alone, the first cave sounds C5 by then.
test "the acid's strength and the drip rate decide which note is carved in fourteen seconds" {
  set_time_limit(10m)
  (slider, value, notes) =
    each(("Acid strength", "3", ""), ("Acid strength", "10", "G4"), ("Drip rate", "120", "A4"))
  tab = open_mountain()
  tab.type(slider, value)
  wait(13.8s)
  expect tab.texts(css(".name")).join(" ") == notes
}

test "each slider keeps its setting when another is moved" {
  tab = open_tab("/")
  for (slider, value) in [("Wind", "20"), ("Acid strength", "2"), ("Drip rate", "30")] {
    tab.type(slider, value)
  }

  sliders = ["Acid strength", "Drip rate", "Wind"]
  expect sliders.map(slider => tab.value(slider)) == ["2", "30", "20"]

  tab.type("Wind", "70")
  expect sliders.map(slider => tab.value(slider)) == ["2", "30", "70"]
}

test "a held note stays where it is, in a cave that's lined with crystal" {
  set_time_limit(40m)
  erosion = twin(11)
  cave = dry(erosion, places_in(erosion, voices_of(erosion)[0].id))
  tab = open_mountain()
  tab.type("Wind", "0")
  expect tab.is_visible("The caves are silent until one reaches the hillside.")
  wait(10.6s)
  look(tab)
  expect share(tab, cave, is_dark) > 0.5  // With no wind, there are no rings.

  tab.click("Hold D5")
  wait(8s)
  look(tab)
  expect tab.attribute("Hold D5", "aria-pressed") == "true"
  expect share(tab, cave, is_silver) > 0.3

  tab.click("Hold D5")
  tab.type("Acid strength", "10")
  wait(5s)
  expect not tab.is_visible("Hold D5")
}

test "the notes' names stay above the controls, however short the window is" {
  set_time_limit(40m)
  tab = open_mountain()
  tab.type("Acid strength", "10")
  tab.type("Drip rate", "120")
  wait(130s)  // By now, a cave has opened near the mountain's foot.
  tab.resize(600, 160)
  wait(200ms)
  (names, controls) = (tab.bounding_boxes(css(".name")), tab.bounding_box(css("footer")))
  expect names.size == 6 and not names.any(name => name.overlaps(controls))
}

test "the mountain has the same room when its first note changes the instructions" {
  set_time_limit(10m)
  tab = open_mountain()
  tab.resize(568, 320)
  before = tab.bounding_box(css("header"))
  wait(10.6s)
  expect tab.texts(css("header p"))[1..] == ["Tap a note to hold it there."]
  expect tab.bounding_box(css("header")) == before
}

test "the first touch turns the sound on, but a later one doesn't undo Mute" {
  set_time_limit(10m)
  tab = open_mountain()
  expect tab.is_visible("Listen")
  tap(tab, vec2(270, 30))
  expect test_tabs.becomes_true(5s, () => tab.is_visible("Mute"))
  tab.click("Mute")
  tap(tab, vec2(300, 30))
  expect tab.is_visible("Listen") and tab.browser_messages().is_empty()
}

test "the help lists the keys" {
  tab = open_tab("/")
  expect tab.texts(css("h1")) == ["Tuning a Mountain"]
  tab.click("How to play")
  expect tab.is_visible("Add a drip")
  tab.click("Close")
  expect not tab.is_visible("Add a drip")
}

test "the help opens at its beginning, in a window of any height" {
  set_time_limit(10m)
  tab = open_tab("/")
  tab.resize(667, each(300, 600, 1000))
  tab.click("How to play")
  wait(1s)
  expect tab.bounding_box(css("h2")).y > tab.bounding_box(css("dialog")).y
}
