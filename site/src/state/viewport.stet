// How the map is panned and zoomed.
import extra/gestures { Motion }
import ../map/lens { Lens }

pub var lens = Lens { width: 1, height: 1 }

// The canvas is measured when the map is first drawn, which without a GPU is never.
pub live is_measured = @lens.width > 1

// A canvas that's too narrow to make out a song begins zoomed in.
const fewest_pixels_per_unit = 4.0

pub fn resize(width: F64, height: F64) {
  if width == @lens.width and height == @lens.height { return }
  is_first = not @is_measured
  (@lens.width, @lens.height) = (width, height)
  if is_first {
    zoom_by(fewest_pixels_per_unit * @lens.camera().size.x / width)
  }
}

pub fn follow(motion: Motion) { @lens.follow(motion) }

pub fn zoom_by(scale: F64) {
  follow(Motion { x: @lens.width / 2, y: @lens.height / 2, scale })
}
