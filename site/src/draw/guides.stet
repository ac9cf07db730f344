// Marks that show what a tool is about to do.
import math { tau }
import shading { Rgb, Vec2, direction }
import ./strokes { Stroke }

pub fn line(points: [Vec2], color: Rgb) -> List<Stroke> {
  List.filled_by(max(points.size - 1, 0), k => {
    Stroke { from: points[k], to: points[k + 1], radius: 0.22, color: color.opaque() }
  })
}

pub fn dashed_ring(center: Vec2, radius: F32, color: Rgb) -> List<Stroke> {
  dashes = (radius * 4).to_int_clamped(8, 60)
  List.filled_by(dashes, k => {
    from = center + direction(F32(k) / F32(dashes) * tau) * radius
    to = center + direction((F32(k) + 0.5) / F32(dashes) * tau) * radius
    Stroke { from, to, radius: 0.17, color: color.opaque() }
  })
}
