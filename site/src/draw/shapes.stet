// Distances to simple outlines, from which the shaders cut out everything on the map. A distance is
// negative inside its shape.
import shading { Rgb, Rgba, Vec2, mix, saturate, transparent }
import ../map/geometry { progress }

pub fn circle(at: Vec2, center: Vec2, radius: F32) -> F32 { (at - center).length() - radius }

// This is only close to the true distance, which is enough near the outline.
pub fn ellipse(at: Vec2, center: Vec2, radii: Vec2) -> F32 {
  (((at - center) / radii).length() - 1) * min(radii.x, radii.y)
}

pub fn rounded_box(at: Vec2, half_size: Vec2, radius: F32) -> F32 {
  past = at.abs() - half_size + radius
  past.max(Vec2.zero()).length() + min(max(past.x, past.y), 0) - radius
}

// A line whose radius changes evenly from one end to the other.
pub fn taper(at: Vec2, start: Vec2, end: Vec2, start_radius: F32, end_radius: F32) -> F32 {
  along = progress(at, start, end)
  circle(at, start.mix(end, along), mix(start_radius, end_radius, along))
}

// How much of a pixel a shape covers. `pixel` is the pixel's width, in the distance's units.
pub fn coverage(distance: F32, pixel: F32) -> F32 { saturate(0.5 - distance / pixel) }

// One pixel of a picture that's built up from shapes, each over the last. `sum` is premultiplied.
pub type Layers { pixel: F32, sum: Rgba = transparent }

pub fn Layers.new(pixel: F32) -> Layers { Layers { pixel } }

pub inline fn Layers.add(edit self, distance: F32, color: Rgb, opacity: F32 = 1) {
  @sum = @sum.mix(color.opaque(), coverage(distance, @pixel) * opacity)
}

pub fn Layers.finish(self, opacity: F32) -> Rgba {
  (@sum.rgb() / max(@sum.a, 0.0001)).with_alpha(@sum.a * opacity)
}
