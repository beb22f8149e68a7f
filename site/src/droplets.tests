// The shaders' functions run on the CPU here.
import ./acid { Aim, Strength }

const dusk = Scene { camera: grid_camera, pixel: 0.4, time: 0, wind: 0, drift: 0 }

// One drop as it's drawn, with each of these percentages of its acid left.
fn aging(strength: Strength, aim: Aim, percents: [i32]) -> List<Droplet> {
  fresh = Drop { ..Drop(grid.cell_at(50, 50), strength), aim }
  droplets = of(percents.map(percent => Drop { ..fresh, potency: fresh.potency * percent / 100 }))
  droplets.items().map(droplet => droplet)
}

test "a drop is drawn dimmer and smaller as it's spent, and has all but gone before it vanishes" (
  strength: Strength,
  aim: Aim,
) {
  stages = aging(strength, aim, [100, 60, 40, 20, 10, 1])
  colors = stages.map(droplet => droplet.color_at(vec2(0.5, 0.7)))
  for k in 1..stages.size {
    expect colors[k].g * colors[k].a < colors[k - 1].g * colors[k - 1].a
    expect stages[k].quad(dusk).down.length() < stages[k - 1].quad(dusk).down.length()
  }

  expect colors[0].a == 1 and colors[5].a < 0.01
}
