// A road is a line of points, which is drawn freehand.
import shading { Vec2 }
import ./geometry

// Traffic drowns the low notes of any bird whose home is this near a road.
pub const noise_reach: F32 = 10

// A stroke adds a point each time that it has gone this far.
pub const point_spacing: F32 = 2

pub data Road { points: List<Vec2> } where points.size >= 2

// This is none if the route is too short for any tarmac.
pub fn Road.along(route: [Vec2]) -> Road? {
  var points: List<Vec2> = [try route.first()]
  for goal in route[1..] { points.append(steps_toward(points[points.size - 1], goal)) }
  through(points)
}

fn through(take points: List<Vec2>) -> Road? {
  if points.size < 2 { none } else { Road { points } }
}

pub fn Road.stretches(self) -> List<(Vec2, Vec2)> {
  List.filled_by(@points.size - 1, k => (@points[k], @points[k + 1]))
}

pub fn Road.is_loud_at(self, place: Vec2) -> Bool {
  @points.any(point => (point - place).length() < noise_reach)
}

pub fn Road.extend_toward(edit self, goal: Vec2) {
  @points.append(steps_toward(@points[@points.size - 1], goal))
}

// They're even, so the last may stop short of the goal.
fn steps_toward(start: Vec2, goal: Vec2) -> List<Vec2> {
  var steps = List<Vec2>(), end = start
  while (goal - end).length() >= point_spacing {
    end += (goal - end).normalize_or_zero() * point_spacing
    steps.push(end)
  }

  steps
}

// The pieces that are left once everything near a stroke has been dug up.
pub fn Road.cut(self, from: Vec2, to: Vec2, radius: F32) -> List<Road> {
  var pieces = List<Road>(), points = List<Vec2>()
  for point in @points {
    if geometry.distance_to_line(point, from, to) > radius {
      points.push(point)
    } else if through(replace(edit points, [])) is some(piece) {
      pieces.push(piece)
    }
  }

  if through(points) is some(piece) { pieces.push(piece) }
  pieces
}
