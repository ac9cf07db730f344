// A painted straight line with round ends, from which roads, cars and threads are built.
import shading { Quad, Rgba, Vec2, vec2 }
import ../map/geometry { distance_to_line }
import ./painting { Painted }
import ./shapes

pub data Segment { from: Vec2, to: Vec2, radius: F32, color: Rgba }

pub Segment is Painted {
  // The nudge gives a dot a direction.
  fn quad(self) -> Quad { Quad.stroke(@from, @to + vec2(0.001, 0), @radius + 0.4) }

  fn color_at(self, place: Vec2, pixel: F32) -> Rgba? {
    edge = distance_to_line(place, @from, @to) - @radius
    @color.rgb().with_alpha(@color.a * shapes.coverage(edge, pixel))
  }
}
