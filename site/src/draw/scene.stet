// Draws the whole beach, from the ground up.
import browser
import gpu { Buffer }
import graphics { Frame, RenderPass }
import shading { Camera2d, black, srgb }
import ../rules/colony { VacancyId }
import ../world/beach { Beach }
import ../world/gull { Flight }
import ../world/shore
import ../world/world { World }
import ./bodies { BodySprite }
import ./light { Light }
import ./rings
import ./rocks
import ./sand
import ./scenery
import ./sea
import ./shadows
import ./shapes { Pose }
import ./sprites { Sprites }
import ./threads

// While one gift is picked, the threads of the others are faint.
pub fn draw(canvas: HTMLCanvasElement, world: World, camera: Camera2d, picked_gift: VacancyId?) {
  beach = world.beach
  frame = Frame.new(canvas)
  light = Light(F32(beach.time), camera.size.y / F32(frame.height))
  sprites = Sprites.of(beach, camera, light)
  frame.render_to_screen(black, (edit pass) => {
    pass.camera = camera
    draw_shore(edit pass, light)
    draw_gifts(edit pass, beach, picked_gift, light)
    draw_crabs(edit pass, sprites, light)
    if world.gull.flight is some(flight) { draw_gull(edit pass, flight, light) }
  })
}

fn draw_shore(edit pass: RenderPass, light: Light) {
  pass.fill(pixel => sand.color_at(pixel.position_2d(), light))
  pass.draw_quads(
    Buffer.of(scenery.props),
    :premultiplied,
    prop => prop.quad(),
    (pixel, prop) => prop.color_at(pixel.position_2d(), light.brightened()),
  )
  pass.draw_quads(
    Buffer.of([sea.quad]),
    :premultiplied,
    quad => quad,
    (pixel, _) => sea.color_at(pixel.position_2d(), light),
  )
  pass.draw_quads(
    Buffer.of(shore.rocks),
    :premultiplied,
    rock => rocks.quad(rock),
    (pixel, rock) => rocks.color_at(pixel.position_2d(), rock, light),
  )
}

fn draw_gifts(edit pass: RenderPass, beach: Beach, picked_gift: VacancyId?, light: Light) {
  for gift in beach.gifts {
    (dye, strength) = (srgb(gift.dye.hex), threads.boldness(gift, picked_gift))
    pass.draw_quads(
      Buffer.of(gift.stitches),
      :premultiplied,
      stitch => threads.quad(stitch),
      (pixel, stitch) => threads.color_at(pixel.position_2d(), stitch, dye, strength, light),
    )
  }

  pass.draw_quads(
    Buffer.of(rings.all_on(beach, picked_gift)),
    :alpha,
    ring => ring.quad(),
    (pixel, ring) => ring.color_at(pixel.position_2d(), light),
  )
}

fn draw_crabs(edit pass: RenderPass, sprites: Sprites, light: Light) {
  pass.draw_quads(
    Buffer.of(sprites.shadows),
    :multiply,
    shadow => shadows.quad(shadow),
    (pixel, shadow) => shadows.color_at(pixel.position_2d(), shadow, light),
  )
  draw_bodies(edit pass, sprites.bodies, light)
  pass.draw_quads(
    Buffer.of(sprites.shells),
    :alpha,
    shell => shell.quad(),
    (pixel, shell) => shell.color_at(pixel.position_2d(), light.brightened()),
  )
  draw_bodies(edit pass, sprites.leapers, light)
}

fn draw_bodies(edit pass: RenderPass, sprites: [BodySprite], light: Light) {
  pass.draw_quads(
    Buffer.of(sprites),
    :premultiplied,
    body => body.quad(),
    (pixel, body) => body.color_at(pixel.position_2d(), light.brightened()),
  )
}

fn draw_gull(edit pass: RenderPass, flight: Flight, light: Light) {
  pass.draw_quads(
    Buffer.of([Pose { at: flight.at(), facing: flight.heading, size: 300 }]),
    :multiply,
    pose => shadows.gull_quad(pose),
    (pixel, pose) => shadows.gull_color_at(pixel.position_2d(), pose, light),
  )
}
