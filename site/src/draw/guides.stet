// Marks that show what a tool is about to do.
import math { tau }
import shading { Rgb, Vec2, direction, vec2, white }
import ./palette { crimson }
import ./segments { Segment }

pub fn line(points: [Vec2], color: Rgb) -> List<Segment> {
  List.filled_by(max(points.size - 1, 0), k => {
    Segment { from: points[k], to: points[k + 1], radius: 0.22, color: color.opaque() }
  })
}

// It has a white edge, so that it shows up on anything.
pub fn cross(center: Vec2) -> List<Segment> {
  arms = [vec2(1.3, 0), vec2(0, 1.3)].map(arm => Segment {
    from: center - arm,
    to: center + arm,
    radius: 0.25,
    color: crimson.opaque(),
  })

  arms.map(arm => Segment { ..arm, radius: 0.5, color: white.opaque() }) + arms
}

pub fn dashed_ring(center: Vec2, radius: F32, color: Rgb) -> List<Segment> {
  dashes = (radius * 4).to_int_clamped(8, 60)
  List.filled_by(dashes, k => {
    from = center + direction(F32(k) / F32(dashes) * tau) * radius
    to = center + direction((F32(k) + 0.5) / F32(dashes) * tau) * radius
    Segment { from, to, radius: 0.17, color: color.opaque() }
  })
}
