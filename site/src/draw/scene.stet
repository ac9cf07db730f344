// Paints one frame of the map, from the paper up.
import browser
import graphics { Frame }
import shading { Camera2d }
import ../map/landscape { Landscape }
import ../rules/world { World }
import ./birds
import ./chorus
import ./fields
import ./hedges
import ./notes
import ./painting { paint }
import ./palette
import ./shore
import ./strokes { Stroke }
import ./timing { Time }
import ./traffic

// `guides` are the marks of the tool that's in hand.
pub data Scene { world: read World, landscape: read Landscape, time: Time, guides: List<Stroke> }

pub fn Scene.draw(self, canvas: HTMLCanvasElement, camera: Camera2d) {
  frame = Frame.new(canvas)
  pixel = camera.size.y / F32(frame.height)
  perches = @landscape.perches
  frame.render_to_screen(palette.paper, (edit pass) => {
    pass.camera = camera
    paint(edit pass, shore.blobs(), pixel)
    paint(edit pass, fields.all(@world, @time), pixel)
    paint(edit pass, traffic.strokes(@landscape.roads, @time.seconds), pixel)
    paint(edit pass, hedges.bushes(@landscape.hedges), pixel)
    paint(edit pass, birds.all(@world, perches, @time), pixel)
    paint(edit pass, notes.in_the_air(@world, perches, @time), pixel)
    paint(edit pass, chorus.solos(@world, perches, @time).map(solo => solo.bubble), pixel)
    paint(edit pass, @guides, pixel)
  })
}
