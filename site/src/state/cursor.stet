// Where the tool is aimed, and the changes of view that have to keep up with that.
import shading { Vec2 }
import extra/gestures { Motion }
import ./dragging
import ./listening
import ./marker
import ./pointer
import ./tools
import ./viewport

// Where the marker, or else a mouse, is on the map.
pub live place: Vec2? = marker.place else pointer.mouse.map(((x, y)) => viewport.lens.to_map(x, y))

// No pixel stands for a place on the map until the map has been drawn.
tested claim viewport.is_measured or (@place is none and dragging.hand is none)

// With Listen, the song that's under the cursor is held open.
pub fn aim() {
  if tools.tool == :listen { listening.hover(@place) }
}

pub fn move_view(motion: Motion) {
  viewport.follow(motion)
  aim()
}

// A key or a button zooms about a pointer that's drawing, so that it can carry on, or about the
// marker, so that it stays in view.
pub fn zoom_by(scale: F64) {
  if tools.tool.draws() and pointer.is_down {
    viewport.follow(Motion { x: pointer.held.0, y: pointer.held.1, scale })
  } else if marker.place is some(marked) {
    viewport.zoom_about(marked, scale)
  } else {
    viewport.zoom_by(scale)
  }

  aim()
}
