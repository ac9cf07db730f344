// How the map is panned and zoomed.
import shading { Vec2 }
import extra/gestures { Motion }
import ../map/lens { Lens }

pub var lens = Lens { width: 1, height: 1 }

// The canvas is measured when the map is first drawn, which without a GPU is never.
pub live is_measured = @lens.width > 1

// A canvas that's too narrow to make out a song begins zoomed in.
const fewest_pixels_per_unit = 4.0

const edge_pixels = 40.0

pub fn resize(width: F64, height: F64) {
  if width == @lens.width and height == @lens.height { return }
  is_first = not @is_measured
  (@lens.width, @lens.height) = (width, height)
  if is_first {
    zoom_by(fewest_pixels_per_unit * @lens.camera().size.x / width)
  }
}

pub fn follow(motion: Motion) { @lens.follow(motion) }

pub fn middle() -> Vec2 { @lens.to_map(@lens.width / 2, @lens.height / 2) }

// Moves the map no further than it takes to have a place clear of the canvas's edges.
pub fn bring_into_view(place: Vec2) {
  (x, y) = @lens.to_screen(place)
  (to_x, to_y) = (clear_of_edges(x, @lens.width), clear_of_edges(y, @lens.height))
  follow(Motion { x: to_x, y: to_y, dx: to_x - x, dy: to_y - y })
}

fn clear_of_edges(pixel: F64, size: F64) -> F64 {
  margin = min(edge_pixels, size / 2)
  pixel.clamp(margin, size - margin)
}

pub fn zoom_by(scale: F64) {
  follow(Motion { x: @lens.width / 2, y: @lens.height / 2, scale })
}

// Near the map's edge a zoom has to shift the place, and it may not have been in view to begin
// with.
pub fn zoom_about(place: Vec2, scale: F64) {
  (x, y) = @lens.to_screen(place)
  follow(Motion { x, y, scale })
  bring_into_view(place)
}
