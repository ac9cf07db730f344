// Everything on the map is a quad, out of which a shader cuts the real shape.
import gpu
import graphics { RenderPass }
import shading { Quad, Rgba, Vec2 }

pub trait Painted {
  quad(self) -> Quad

  // The color at a place on the map, or none outside the shape. `pixel` is a pixel's width there.
  color_at(self, place: Vec2, pixel: F32) -> Rgba?
}

// Later items cover earlier ones.
pub fn paint<T: Painted + Plain>(edit pass: RenderPass, items: [T], pixel: F32) {
  if items.is_empty() { return }
  pass.draw_quads(
    gpu.Buffer.of(items),
    :alpha,
    item => item.quad(),
    (point, item) => item.color_at(point.position_2d(), pixel),
  )
}
