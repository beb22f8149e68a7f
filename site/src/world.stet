// A mountain, and all that's needed to show it. The page calls these methods.
import browser
import graphics { Frame }
import shading { Vec2, black, vec2 }
import ./acid { Strength }
import ./cutaway { Cutaway }
import ./drips { Drip, Rate }
import ./erosion { Erosion }
import ./geology { Geology }
import ./scene { Scene, camera_for }
import ./sky

pub const step_seconds = 1.0 / 60.0

// A gale carries things this many cells in a second.
const gale_speed = 60

pub type Wind = Int where 0 <= it <= 100

pub data Settings { strength: Strength = 5, rate: Rate = 60, wind: Wind = 55 }

pub type World {
  erosion: Erosion,
  cutaway: Cutaway,
  time: F64 = 0.0,
  wind: F32 = 0.5,
  drift: F64 = 0.0,
}

pub fn World.new(seed: u32) -> World {
  rocks = Geology(seed)
  var erosion = Erosion(rocks, seed)
  for x in [rocks.summit.x - 12, rocks.west_peak.x, rocks.east_peak.x] {
    erosion.drips.push(Drip {
      cell: drips.hanging_place(erosion.land, vec2(x, geology.bedrock_row)),
    })
  }

  World { cutaway: Cutaway(rocks, erosion.land, erosion.flow.cracks), erosion }
}

pub fn World.step(edit self, settings: Settings) {
  @time += step_seconds
  @wind = shading.mix(@wind, F32(settings.wind) / 100, 0.05)
  @drift += F64(@wind) * gale_speed * step_seconds
  @erosion.step(settings.rate, settings.strength)
}

pub fn World.draw(self, canvas: HTMLCanvasElement) {
  var frame = Frame.new(canvas)
  camera = camera_for(F32(frame.width) / F32(frame.height))
  scene = Scene {
    camera,
    pixel: camera.size.y / F32(frame.height),
    time: F32(@time),
    wind: @wind,
    drift: F32(@drift),
  }

  solidity = @cutaway.render_solidity(edit frame, @erosion.land)

  frame.render_to_screen(black, (edit pass) => {
    pass.camera = camera
    pass.fill(pixel => sky.color_at(scene, pixel.position_2d()))
    @cutaway.draw_caves(edit pass, scene)
    @cutaway.draw_face(edit pass, scene, solidity)
  })
}
