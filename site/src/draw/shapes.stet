// Distances to simple outlines, from which the shaders cut out everything on the map. A distance is
// negative inside its shape.
import shading { Rgb, Rgba, Vec2, saturate }

pub fn circle(at: Vec2, center: Vec2, radius: F32) -> F32 { (at - center).length() - radius }

// How much of a pixel a shape covers. `pixel` is the pixel's width, in the distance's units.
pub fn coverage(distance: F32, pixel: F32) -> F32 { saturate(0.5 - distance / pixel) }
