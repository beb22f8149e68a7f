// Puts the picture together, from far to near. It has everything that's kept on the GPU, so if the
// browser takes that away, the world loses nothing.
import browser
import gpu
import graphics { Frame }
import shading { Camera2d, black }
import ./caves { CaveId }
import ./cutaway { Cutaway }
import ./droplets
import ./hillside { Hillside }
import ./lighting
import ./marks
import ./mist { Mist }
import ./rings { Hum }
import ./scene { Scene }
import ./sky
import ./world { World }

pub type Painter { cutaway: Cutaway, hillside: Hillside, mist: Mist }

pub fn Painter.new(world: World) -> Painter {
  Painter {
    cutaway: Cutaway(world.rocks, world.erosion.land, world.erosion.flow.cracks),
    hillside: Hillside(world.rocks),
    mist: Mist(),
  }
}

pub fn Painter.draw(
  self,
  world: World,
  picked: CaveId?,
  camera: Camera2d,
  canvas: HTMLCanvasElement,
) {
  var frame = Frame.new(canvas)
  scene = scene_of(world, camera, frame)
  drops = droplets.of(world.erosion.drops)
  chord = world.choir.voices.map(voice => Hum.of(voice, world.erosion.land.held.has(voice.id)))
  hums = gpu.Buffer.of(chord)

  solidity = @cutaway.render_solidity(edit frame, world.erosion.land)
  wetness = droplets.render_wetness(edit frame, drops)
  auras = lighting.render_auras(edit frame, scene, world.erosion.land.caves, hums)
  light = lighting.render(edit frame, solidity, wetness, auras)

  frame.render_to_screen(black, (edit pass) => {
    pass.camera = scene.camera
    pass.fill(pixel => sky.color_at(scene, pixel.position_2d()))
    @mist.draw_wind(edit pass, scene)
    @hillside.draw(edit pass, scene)
    rings.draw_ripples(edit pass, scene, hums)

    @cutaway.draw_caves(edit pass, scene, solidity, light, auras)
    droplets.draw_pools(edit pass, scene, wetness)
    rings.draw(edit pass, scene, hums)
    for hum in chord { @mist.draw_stream(edit pass, scene, world.rocks, hum) }

    @cutaway.draw_face(edit pass, scene, solidity, light)
    marks.draw(edit pass, scene, world.rocks, solidity, world.erosion.land, picked)
    droplets.draw(edit pass, scene, drops, wetness, solidity)
    rings.draw_bursts(edit pass, hums)
    droplets.draw_drips(edit pass, scene, world.erosion.drips)
  })
}

fn scene_of(world: World, camera: Camera2d, frame: Frame) -> Scene {
  pixel = camera.size.y / F32(frame.height)
  Scene { camera, pixel, time: F32(world.time), wind: world.wind, drift: F32(world.drift) }
}
