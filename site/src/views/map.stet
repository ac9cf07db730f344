// The canvas, and the loop that moves the world on and draws it.
import browser
import gpu
import graphics
import extra/gestures
import extra/zoomable/buttons { Buttons }
import ../map/lens
import ../state/cursor
import ../state/dragging
import ../state/keys
import ../state/life
import ../state/listening
import ../state/marker
import ../state/pointer
import ../state/selection
import ../state/staging
import ../state/tools
import ../state/viewport

// A hidden tab gets no frames, so the gap between two is limited.
const longest_frame_seconds = 0.25

// The keys' help lies over this many pixels at the top of the canvas, and makes way for the marker.
const help_pixels = 64.0

var screen: HTMLCanvasElement? = none
var has_gpu: Bool? = none

// A browser may take its GPU away, as after a long sleep. The world doesn't live there, so it's
// kept.
task find_gpu {
  loop {
    @has_gpu = await gpu.start()
    if @has_gpu == true {
      await gpu.lost()
      @has_gpu = none
    }

    await sleep(2s)
  }
}

task play {
  run while @has_gpu == true and @screen is some(canvas)

  var last_frame = await Window.next_frame()
  loop {
    now = await Window.next_frame()
    pass_time(min((now - last_frame) / 1000, longest_frame_seconds))
    last_frame = now

    graphics.resize_to_display(canvas)
    viewport.resize(F64(max(canvas.client_width, 1)), F64(max(canvas.client_height, 1)))
    staging.draw(canvas)
  }
}

fn pass_time(seconds: F64) {
  (yesterday, earlier, year_shown) = (life.world().today, life.time(), life.year_shown)
  life.pass_time(seconds)
  selection.pass_time(seconds)
  if life.year_shown != year_shown { return selection.close_card() }
  if life.world().today != yesterday { selection.catch_up() }
  listening.play_chorus_since(earlier)
}

pub view MapCanvas() {
  live scale = viewport.lens.zoom.scale
  live is_marker_high =
    marker.place is some(place) and viewport.lens.to_screen(place).1 < help_pixels

  <div class="map" class.past={life.is_past}>
    <canvas
      role="img"
      aria-label="A map of sparrows' territories, each painted in the color of its owner's song."
      aria-describedby="key-help"
      tabindex="0"
      class.drawing={tools.tool.draws()}
      on.mount={@screen = element}
      on.pointerdown={pointer.press(event)}
      on.pointermove={pointer.move(event)}
      on.pointerup={pointer.lift(event)}
      on.pointercancel={pointer.cancel(event)}
      on.pointerleave={pointer.leave()}
      on.wheel.prevent={cursor.move_view(gestures.wheel(event, always_zooms: true))}
      on.keydown={keys.press_on_map(event)}
      on.keyup={keys.lift_on_map(event)}
      on.blur={dragging.end(:keys)}
    ></canvas>
    <p class="key-help" class.away={@is_marker_high} id="key-help">
      "Arrows move the marker. Enter touches the map, and Shift with an arrow drags."
    </p>
    if life.year_shown is some(year) { <p class="past-label">"Looking back at year {year}"</p> }
    <Buttons
      can_zoom_in={@scale < lens.closest}
      can_zoom_out={@scale > 1}
      on.zoom={cursor.zoom_by(value)}
    />
    if @has_gpu == false {
      <p class="alert">"This map needs a browser that has WebGPU."</p>
    }
  </div>
}
