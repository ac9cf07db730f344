// The canvas, and the loop that moves the world on and draws it.
import browser
import gpu
import graphics
import ../draw/scene
import ../map/lens { Lens }
import ../state/life

// A hidden tab gets no frames, so the gap between two is limited.
const longest_frame_seconds = 0.25

var screen: HTMLCanvasElement? = none
var has_gpu: Bool? = none

// A browser may take its GPU away, as after a long sleep. The world doesn't live there, so it's
// kept.
task find_gpu {
  loop {
    @has_gpu = await gpu.start()
    if @has_gpu == true {
      await gpu.lost()
      @has_gpu = none
    }

    await sleep(2s)
  }
}

task play {
  run while @has_gpu == true and @screen is some(canvas)

  var last_frame = await Window.next_frame()
  loop {
    now = await Window.next_frame()
    life.pass_time(min((now - last_frame) / 1000, longest_frame_seconds))
    last_frame = now

    graphics.resize_to_display(canvas)
    lens = Lens {
      width: F64(max(canvas.client_width, 1)),
      height: F64(max(canvas.client_height, 1)),
    }

    scene.draw(canvas, lens.camera(), life.world, life.landscape, life.time())
  }
}

pub view MapCanvas() {
  <div class="map">
    <canvas
      role="img"
      aria-label="A map of sparrows' territories, each painted in the color of its owner's song."
      on.mount={@screen = element}
    ></canvas>
    if @has_gpu == false {
      <p class="alert">"This map needs a browser that has WebGPU."</p>
    }
  </div>
}
