// Draws the whole beach, from the ground up.
import browser
import gpu
import graphics { Frame }
import shading { Camera2d, black }
import ../world/shore
import ./light { Light }
import ./rocks
import ./sand
import ./sea

pub fn draw(canvas: HTMLCanvasElement, time: F32, camera: Camera2d) {
  frame = Frame.new(canvas)
  light = Light(time, camera.size.y / F32(frame.height))
  frame.render_to_screen(black, (edit pass) => {
    pass.camera = camera
    pass.fill(pixel => sand.color_at(pixel.position_2d(), light))
    pass.draw_quads(
      gpu.Buffer.of([sea.quad]),
      :premultiplied,
      quad => quad,
      (pixel, _) => sea.color_at(pixel.position_2d(), light),
    )
    pass.draw_quads(
      gpu.Buffer.of(shore.rocks),
      :premultiplied,
      rock => rocks.quad(rock),
      (pixel, rock) => rocks.color_at(pixel.position_2d(), rock, light),
    )
  })
}
