// The canvas, and the loop that steps the world 60 times a second and draws it there.
import browser
import gpu
import graphics
import ./painter { Painter }
import ./world { Settings, World, first_seed, step_seconds }

var screen: HTMLCanvasElement? = none
var has_gpu: Bool? = none

// A browser may take its GPU away, as after a long sleep, and then have none for a while.
task find_gpu {
  loop {
    @has_gpu = await gpu.start()
    if @has_gpu == true {
      await gpu.lost()
      @has_gpu = none
    }

    await sleep(2s)
  }
}

task play {
  run while @has_gpu == true and @screen is some(canvas)

  var world = World(first_seed)
  painter = Painter(world)
  var last_frame = await Window.next_frame(), unspent = step_seconds / 4.0
  loop {
    now = await Window.next_frame()

    // Steps are all the same length. A hidden tab gets no frames, so the gap is limited.
    unspent = min(unspent + (now - last_frame) / 1000.0, 6.25 * step_seconds)
    last_frame = now
    while unspent >= step_seconds {
      _ = world.step(Settings {})
      unspent -= step_seconds
    }

    graphics.resize_to_display(canvas)
    painter.draw(world, canvas)
  }
}

pub view Stage() {
  <canvas
    role="img"
    aria-label="A striped mountain, sliced open, with acid eating caves in it"
    on.mount={@screen = element}
  ></canvas>
  if @has_gpu == false {
    <p class="alert">"This page needs a browser that has WebGPU."</p>
  }
}
