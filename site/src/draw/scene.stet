// Paints one frame of the map, from the paper up.
import browser
import gpu
import graphics { Frame, RenderPass }
import shading { Camera2d }
import ../rules/world { World }
import ./fields
import ./palette
import ./shore

// `now` is the world's day, with the part of it that has gone by.
pub fn draw(canvas: HTMLCanvasElement, camera: Camera2d, world: World, now: F64) {
  frame = Frame.new(canvas)
  pixel = camera.size.y / F32(frame.height)
  frame.render_to_screen(palette.paper, (edit pass) => {
    pass.camera = camera
    pass.draw_quads(
      gpu.Buffer.of(shore.blobs()),
      :alpha,
      blob => blob.quad(),
      (point, blob) => blob.color_at(point.position_2d(), pixel),
    )
    pass.draw_quads(
      gpu.Buffer.of(fields.all(world, now)),
      :alpha,
      field => field.quad(),
      (point, field) => field.color_at(point.position_2d(), pixel),
    )
  })
}
