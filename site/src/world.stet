// A mountain, and all that's needed to show it. The page calls these methods.
import browser
import gpu
import graphics { Frame }
import shading { Vec2, black, vec2 }
import ./acid { Strength }
import ./choir { Choir }
import ./cutaway { Cutaway }
import ./drips { Drip, Rate }
import ./droplets
import ./erosion { Erosion }
import ./geology { Geology }
import ./lighting
import ./mist { Mist }
import ./rings { Hum }
import ./scene { Scene, camera_for }
import ./sky

pub const step_seconds = 1.0 / 60.0

// Everyone starts with this mountain, which finds its first voice in a few seconds.
pub const first_seed = 12

// A gale carries things this many cells in a second.
const gale_speed = 60

pub type Wind = Int where 0 <= it <= 100

pub data Settings { strength: Strength = 6, rate: Rate = 60, wind: Wind = 55 }

pub type World {
  erosion: Erosion,
  choir: Choir = Choir(),
  cutaway: Cutaway,
  mist: Mist,
  rocks: Geology,
  time: F64 = 0.0,
  wind: F32 = 0.5,
  drift: F64 = 0.0,
}

pub fn World.new(seed: u32) -> World {
  erosion = first_erosion(seed)
  World {
    cutaway: Cutaway(Geology(seed), erosion.land, erosion.flow.cracks),
    mist: Mist(),
    rocks: Geology(seed),
    erosion,
  }
}

// A new mountain has a drip over each peak, so there's something to watch from the start.
pub fn first_erosion(seed: u32) -> Erosion {
  rocks = Geology(seed)
  var erosion = Erosion(rocks, seed)
  for peak in [rocks.summit, rocks.west_peak, rocks.east_peak] {
    cell = drips.hanging_place(erosion.land, vec2(peak.x, geology.bedrock_row))
    erosion.drips.push(Drip { cell })
  }

  erosion
}

pub fn World.step(edit self, settings: Settings) {
  @time += step_seconds
  @wind = shading.mix(@wind, F32(settings.wind) / 100, 0.05)
  @drift += F64(@wind) * gale_speed * step_seconds
  @erosion.step(settings.rate, settings.strength)
  _ = @choir.step(@erosion.land.caves, @wind)
}

pub fn World.draw(self, canvas: HTMLCanvasElement) {
  var frame = Frame.new(canvas)
  camera = camera_for(F32(frame.width) / F32(frame.height))
  scene = Scene {
    camera,
    pixel: camera.size.y / F32(frame.height),
    time: F32(@time),
    wind: @wind,
    drift: F32(@drift),
  }

  solidity = @cutaway.render_solidity(edit frame, @erosion.land)
  acid_drops = droplets.of(@erosion.drops)
  wetness = droplets.render_wetness(edit frame, acid_drops)
  hums = gpu.Buffer.of(@choir.voices.map(Hum.of))
  auras = lighting.render_auras(edit frame, scene, @erosion.land.caves, hums)
  light = lighting.render(edit frame, solidity, wetness, auras)

  frame.render_to_screen(black, (edit pass) => {
    pass.camera = camera
    pass.fill(pixel => sky.color_at(scene, pixel.position_2d()))
    @mist.draw_wind(edit pass, scene)
    rings.draw_ripples(edit pass, scene, hums)
    @cutaway.draw_caves(edit pass, scene, solidity, light, auras)
    rings.draw(edit pass, scene, hums)
    for voice in @choir.voices { @mist.draw_stream(edit pass, scene, @rocks, Hum.of(voice)) }
    droplets.draw_pools(edit pass, scene, wetness)
    @cutaway.draw_face(edit pass, scene, solidity, light)
    droplets.draw(edit pass, scene, acid_drops)
    rings.draw_bursts(edit pass, hums)
    droplets.draw_drips(edit pass, scene, @erosion.drips)
  })
}
