// Roads, and the cars that make them noisy.
import shading { Rgb, Vec2, random, srgb }
import ../map/roads { Road }
import ./palette { ink, paper }
import ./segments { Segment }

pub const tarmac: Rgb = srgb(0x6f6c72)

const liveries: [Rgb; 4] = [srgb(0xe2483d), srgb(0xfdf8ec), srgb(0x3b8fd6), srgb(0xf5c33b)]

// Both are measured in a road's points.
const gap_between_cars = 11
const points_per_second = 3.0

// Each layer is drawn for every road before the next, so that junctions are seamless.
pub fn segments(roads: [Road], seconds: F64) -> List<Segment> {
  stretches = roads.flat_map(Road.stretches)
  layer(stretches, 1.65, paper)
    + layer(stretches, 1.35, tarmac)
    + layer(stretches.map(((from, to)) => (from, from.mix(to, 0.4))), 0.07, paper)
    + roads.flat_map(road => cars(road.points, seconds) + cars(road.points.reversed(), seconds))
}

fn layer(stretches: [(Vec2, Vec2)], radius: F32, color: Rgb) -> List<Segment> {
  stretches.map(((from, to)) => Segment { from, to, radius, color: color.opaque() })
}

// The cars that are going one way along a road.
pub fn cars(points: [Vec2], seconds: F64) -> List<Segment> {
  traveled = seconds * points_per_second / gap_between_cars
  launched = traveled.floor().to_int_clamped()

  // Each lane starts somewhere else, and so has traffic of its own.
  lane = (points.first()?.x else 0).to_int_clamped(-1000, 1000) * 1000
  var parts = List<Segment>()
  for slot in -1..=points.size / gap_between_cars {
    car = lane + launched - slot
    along = (F32(slot) + F32(traveled - traveled.floor()) + random(car) * 0.7) * gap_between_cars
    if 0.4 < along < F32(points.size - 1) - 0.4 { parts.append(car_at(points, along, car)) }
  }

  parts
}

fn car_at(points: [Vec2], along: F32, car: Int) -> List<Segment> {
  (tail, nose) = (point_along(points, along - 0.3), point_along(points, along + 0.3))
  lane = (nose - tail).normalize_or_zero().perpendicular() * 0.68
  (back, front) = (tail + lane, nose + lane)
  livery = liveries[(random(-car) * 4).to_int_clamped(0, 3)].opaque()
  [
    Segment { from: back, to: front, radius: 0.52, color: livery },
    Segment {
      from: back.mix(front, 0.1),
      to: back.mix(front, 0.65),
      radius: 0.37,
      color: ink.opaque(),
    },
    Segment { from: back.mix(front, 0.15), to: back.mix(front, 0.4), radius: 0.37, color: livery },
  ]
}

fn point_along(points: [Vec2], along: F32) -> Vec2 {
  before = along.floor().to_int_clamped(0, points.size - 2)
  points[before].mix(points[before + 1], along - F32(before))
}
