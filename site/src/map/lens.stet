// Which part of the map the canvas shows.
import shading { Camera2d, Vec2, vec2 }
import extra/gestures { Motion }
import extra/zoomable/zoom { Extent, Zoom }
import ./atlas

pub const closest = 5.0

// The zoom buttons cover this many pixels of the canvas's bottom right corner.
const buttons_width = 112.0
const buttons_height = 40.0

// What lies over the whole map's bottom corners in a window of 1200 by 720, in whole map units.
// Below `covered_below`, the words of style.css's `.past-label` reach in from the left, and the
// zoom buttons from the right. views/map.tests measures both on the page.
pub const covered_below: F32 = 128
pub const label_right: F32 = 35
pub const buttons_left: F32 = 164

// The canvas's width and height are in screen pixels.
pub data Lens { width: F64, height: F64, zoom: Zoom = Zoom() }

// How many pixels a map unit takes up when the whole map is in view.
fn Lens.fit(self) -> F64 { min(@width / atlas.size.x, @height / atlas.size.y) }

fn Lens.across(self) -> Extent { Extent(@width, @fit() * atlas.size.x) }

fn Lens.down(self) -> Extent { Extent(@height, @fit() * atlas.size.y) }

pub fn Lens.follow(edit self, motion: Motion) { @zoom.follow(motion, @across(), @down(), closest) }

// The place on the map that's under a pixel.
pub fn Lens.to_map(self, x: F64, y: F64) -> Vec2 {
  across = zoom.point_at(x, @zoom.x, @zoom.scale, @across())
  down = zoom.point_at(y, @zoom.y, @zoom.scale, @down())
  vec2(F32(across), F32(down)) * atlas.size
}

pub fn Lens.to_screen(self, place: Vec2) -> (F64, F64) {
  share = place / atlas.size
  x = zoom.drawn_at(share.x, @zoom.x, @zoom.scale, @across())
  y = zoom.drawn_at(share.y, @zoom.y, @zoom.scale, @down())
  (x, y)
}

// Whether the viewer can see a place. A place at the very edge gets half a pixel for rounding.
pub fn Lens.shows(self, place: Vec2) -> Bool {
  (x, y) = @to_screen(place)
  is_covered = x > @width - buttons_width and y > @height - buttons_height + 0.5
  -0.5 <= x <= @width + 0.5 and -0.5 <= y <= @height + 0.5 and not is_covered
}

pub fn Lens.camera(self) -> Camera2d {
  top_left = @to_map(0, 0)
  Camera2d { top_left, size: @to_map(@width, @height) - top_left }
}
