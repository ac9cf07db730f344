// Paints one frame of the map, from the paper up.
import browser
import graphics { Frame, RenderPass }
import shading { Camera2d }
import ../map/landscape { Landscape }
import ../rules/credit { Singers }
import ../rules/world { World }
import ./badges
import ./birds
import ./bubbles { Bubble }
import ./fields
import ./hedges
import ./notes
import ./painting { paint }
import ./palette
import ./segments { Segment }
import ./shore
import ./spotlight { Spotlight }
import ./threads
import ./timing { Time }
import ./traffic

const sea: List<shore.Blob> = shore.blobs()

// `lit` has the singers of the lesson that's chosen, and `guides` are the marks of the tool that's
// in hand.
pub data Scene {
  world: read World,
  landscape: read Landscape,
  time: Time,
  spotlight: Spotlight?,
  lit: Singers?,
  bubbles: List<Bubble>,
  guides: List<Segment>,
}

pub fn Scene.draw(self, canvas: HTMLCanvasElement, camera: Camera2d) {
  frame = Frame.new(canvas)
  pixel = camera.size.y / F32(frame.height)
  frame.render_to_screen(palette.paper, (edit pass) => {
    pass.camera = camera
    @paint_land(edit pass, pixel)
    @paint_life(edit pass, pixel)
    paint(edit pass, @guides, pixel)
  })
}

fn Scene.paint_land(self, edit pass: RenderPass, pixel: F32) {
  paint(edit pass, sea, pixel)
  paint(edit pass, fields.all(@world, @time, @spotlight, lit: @lit), pixel)
  paint(edit pass, traffic.segments(@landscape.roads, @time.seconds), pixel)
  paint(edit pass, hedges.bushes(@landscape.hedges), pixel)
}

fn Scene.paint_life(self, edit pass: RenderPass, pixel: F32) {
  perches = @landscape.perches
  if @spotlight is some(traced) {
    paint(edit pass, @bubbles.flat_map(Bubble.leader), pixel)
    paint(edit pass, threads.segments(traced.trail, perches, traced.seconds), pixel)
  }

  paint(edit pass, birds.all(@world, perches, @time, @spotlight), pixel)
  if @spotlight is some(traced) {
    paint(edit pass, badges.along(traced.trail, perches), pixel)
  } else {
    paint(edit pass, notes.in_the_air(@world, perches, @time), pixel)
  }

  paint(edit pass, @bubbles, pixel)
}
