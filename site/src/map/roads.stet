// A road is a line of points, which is drawn freehand.
import shading { Vec2 }
import ./geometry

// Traffic drowns the low notes of any bird whose home is this near a road.
pub const noise_reach: F32 = 10

// A stroke adds a point each time that it has gone this far.
pub const point_spacing: F32 = 2

pub data Road { points: List<Vec2> }

pub fn Road.stretches(self) -> List<(Vec2, Vec2)> {
  List.filled_by(max(@points.size - 1, 0), k => (@points[k], @points[k + 1]))
}

pub fn Road.is_loud_at(self, place: Vec2) -> Bool {
  @points.size > 1 and @points.any(point => (point - place).length() < noise_reach)
}

// Carries the road on toward a place, in even steps.
pub fn Road.extend_toward(edit self, goal: Vec2) {
  while @points.last() is some(end) and (goal - end).length() >= point_spacing {
    @points.push(end + (goal - end).normalize_or_zero() * point_spacing)
  }
}

// The pieces that are left once everything near a stroke has been dug up.
pub fn Road.cut(self, from: Vec2, to: Vec2, radius: F32) -> List<Road> {
  var pieces = List<Road>(), points = List<Vec2>()
  for point in @points {
    if geometry.distance_to_line(point, from, to) > radius {
      points.push(point)
    } else {
      pieces.push(Road { points: replace(edit points, []) })
    }
  }

  pieces.push(Road { points })
  pieces.filter(piece => piece.points.size > 1)
}
