// Sums about straight lines, each of which is given by its two ends.
import shading { Vec2, saturate }

// How far along a line its nearest point is, from 0.0 to 1.0.
pub fn progress(point: Vec2, start: Vec2, end: Vec2) -> F32 {
  saturate((point - start).dot(end - start) / max((end - start).length_squared(), 0.0001))
}

pub fn distance_to_line(point: Vec2, start: Vec2, end: Vec2) -> F32 {
  (point - start.mix(end, progress(point, start, end))).length()
}

// A point that's exactly on a line counts as being on its left. So when a stroke has a joint there,
// one of its two pieces crosses, and never neither.
pub fn lines_cross(one: (Vec2, Vec2), other: (Vec2, Vec2)) -> Bool {
  straddles(one, other) and straddles(other, one)
}

fn straddles(line: (Vec2, Vec2), other: (Vec2, Vec2)) -> Bool {
  (start, end) = other
  ((end - start).cross(line.0 - start) > 0) != ((end - start).cross(line.1 - start) > 0)
}
