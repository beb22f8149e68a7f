// These look at the picture, to see that it shows what the rules say is there.
import shading { vec2 }
import test_tabs { css, wait }
import ./geology { Geology }
import ./grid
import ./helpers { largest_sealed_cave, places_in, twin, voices_of }
import ./looking {
  at_depth, color_at, contrast, dry, is_cream, is_dark, is_green, is_lit_by, is_night_blue, is_rust,
  is_silver, is_violet, is_white, line, look, share, spiral,
}
import ./visiting { open_mountain }

with test_tabs

test "the first screen has a striped mountain under an evening sky" {
  set_time_limit(10m)
  tab = open_mountain()
  look(tab)
  expect is_cream(color_at(tab, at_depth(215, 94)))
  expect is_violet(color_at(tab, at_depth(215, 110)))
  expect is_rust(color_at(tab, at_depth(215, 118)))
  expect is_night_blue(color_at(tab, vec2(250, 5)))
  expect is_white(color_at(tab, vec2(332, 22)))  // This is the moon.

  // The far half of the mountain stands dark against the sunset.
  behind = line(vec2(60, 0), vec2(90, 0))
    .map(at => vec2(at.x, Geology(world.first_seed).skyline(at.x) - 4))
  expect share(tab, behind, is_dark) > 0.9
}

test "green acid falls from the drips, and lies in the dark cave that it has eaten" {
  set_time_limit(10m)
  erosion = twin(12)
  cave = largest_sealed_cave(erosion)
  tab = open_mountain()
  look(tab)
  expect share(tab, cave, is_cream) > 0.7

  wait(11.4s)
  look(tab)
  expect share(tab, cave, is_cream) < 0.1 and share(tab, dry(erosion, cave), is_dark) > 0.4
  expect share(tab, cave[cave.size - 20..], is_green) > 0.5
  for drip in erosion.drips.all {
    expect is_green(color_at(tab, grid.center(drip.cell) + vec2(1.5, -1)))
    expect is_green(color_at(tab, grid.center(drip.cell) + vec2(0, 5)))
  }

  // Pools are hidden behind the rock, so what shows in a crack is the drops themselves.
  creeping =
    erosion.drops.filter(drop => not erosion.land.is_air(drop.cell)).map(drop => drop.place())
  expect share(tab, creeping, is_green) > 0.2
}

test "a pool of acid fades before it goes" {
  set_time_limit(40m)

  // Acid gathers in the saddle east of the summit, where it has nothing to eat.
  puddle = line(vec2(272.5, 99.3), vec2(274.5, 99.3))
  tab = open_mountain()
  wait(2s)
  tab.click("Take down all drips")
  var greens = List<Int>()
  for pause in [5s, 14s, 2s, 4s] {
    wait(pause)
    look(tab)
    greens.push(puddle.sum(place => color_at(tab, place).g) / puddle.size)
  }

  (fresh, stale, nearly_spent, gone) = (greens[0], greens[1], greens[2], greens[3])
  expect fresh > stale + 20
  expect stale > nearly_spent + 20
  expect nearly_spent > gone + 20 and gone < 70
}

test "open caves glow and ring in their notes' colors, and a sealed one stays dark" {
  set_time_limit(40m)
  erosion = twin(40)
  voices = voices_of(erosion)
  expect voices.size == 4

  tab = open_mountain()
  wait(39.6s)
  look(tab)
  expect share(
    tab,
    largest_sealed_cave(erosion),
    color => is_green(color) or color.r + color.b < 130,
  ) > 0.7
  for voice in voices {
    (heart, reach) = (voice.shape.heart(), voice.shape.reach)
    expect share(
      tab,
      dry(erosion, places_in(erosion, voice.id)),
      color => is_lit_by(voice, color, 50),
    ) > 0.3
    expect share(
      tab,
      dry(erosion, spiral(heart, reach * 0.7)),
      color => is_lit_by(voice, color, 140),
    ) > 0.1
  }

  for voice in voices[..2] {
    outside = voice.shape.mouth() + Geology(world.first_seed).outward(voice.shape.mouth().x) * 12
    expect share(tab, line(voice.shape.mouth(), outside), is_silver) > 0.4
  }

  // The summit's cave sends out ripples, which add its color to the sky's.
  mouth = voices[0].shape.mouth()
  outward = vec2(shading.sign(mouth.x - voices[0].shape.heart().x), 0.15)
  colors = line(mouth + outward * 16, mouth + outward * 26).map(place => color_at(tab, place))
  expect is_lit_by(voices[0], contrast(colors.filter(color => not is_green(color))), 30)

  // The wall between the summit's two caves is about to go.
  expect tab.texts(css(".name")).sorted() == ["C4", "D4", "F4", "G4"]
  rust_band = line(vec2(160, 0), vec2(260, 0)).map(at => at_depth(at.x, 77))
  expect share(tab, rust_band, color => is_rust(color) and color.b < 75) > 0.7
  wait(1.4s)
  look(tab)
  expect share(tab, rust_band, color => color.b > 100) > 0.05  // This is the burst's blue ring.
  expect tab.is_visible("D4 and G4 have become one A3.")
  expect tab.count(css(".name")) == 3
}

test "wisps cross the sky in a gale, and not in a calm" {
  set_time_limit(10m)

  // A gust passes over the moon after two seconds.
  high_sky = spiral(vec2(375, -6), vec2(25, 6))
  tab = open_mountain()
  tab.type("Wind", "100")
  wait(2s)
  look(tab)
  expect share(tab, high_sky, color => color.g > 60) > 0.05

  tab.type("Wind", "0")
  wait(2s)
  look(tab)
  expect share(tab, high_sky, color => color.g > 60) == 0.0
}

test "a held note stays where it is, in a cave that's lined with crystal" {
  set_time_limit(40m)
  erosion = twin(11)
  cave = dry(erosion, places_in(erosion, voices_of(erosion)[0].id))
  tab = open_mountain()
  tab.type("Wind", "0")
  expect tab.is_visible("The caves are silent until one reaches the hillside.")
  wait(10.6s)
  look(tab)
  expect share(tab, cave, is_dark) > 0.5  // With no wind, there are no rings.

  tab.click("Hold D5")
  wait(8s)
  look(tab)
  expect tab.attribute("Hold D5", "aria-pressed") == "true"
  expect share(tab, cave, is_silver) > 0.3

  tab.click("Hold D5")
  tab.type("Acid strength", "10")
  wait(5s)
  expect not tab.is_visible("Hold D5")
}
