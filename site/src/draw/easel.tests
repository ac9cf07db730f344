// Runs the shaders on the CPU, so that a test can look closely at as many places as it likes.
import shading { Rgb, Vec2 }
import ./painting { Painted }
import ./palette { paper }

const fine_pixel: F32 = 0.01

pub fn painted_at<T: Painted>(items: [T], place: Vec2) -> Rgb {
  var seen = paper
  for item in items {
    if item.color_at(place, fine_pixel) is some(color) { seen = seen.mix(color.rgb(), color.a) }
  }

  seen
}

pub fn is_about(seen: Rgb, expected: Rgb) -> Bool {
  (seen - expected).opaque().xyz().length() < 0.01
}
