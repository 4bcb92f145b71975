// The canvas, and the loop that moves and draws the beach on each frame.
import browser
import extra/zoomable/buttons
import ./chimes
import ./controls
import ./device
import ./draw/scene
import ./input
import ./ledger
import ./orders
import ./pets { NameTags }
import ./viewport
import ./world/world { World }

var screen: HTMLCanvasElement? = none

task play {
  run while @screen is some(canvas)

  // None of the world is kept on the GPU, so it outlasts the loss of one.
  var world = World(viewport.camera.shown())
  var last_frame = await Window.next_frame()
  loop {
    now = await Window.next_frame()

    // A hidden tab gets no frames, so the gap is limited.
    seconds = F32(min(now - last_frame, 100) / 1000)
    last_frame = now
    if device.has_gpu != true {
      orders.discard_all()
      continue
    }

    viewport.fit_to_window(canvas)
    orders.obey_all(edit world)
    world.advance(seconds * controls.speed, viewport.camera.shown())
    for id in world.take_movers() { chimes.ring(world.beach.crowd.colony.crabs[id].size) }
    viewport.keep_up(world.beach.crowd)
    input.update(now, world.beach.crowd)
    ledger.update(world.beach)
    pets.update(world.beach.crowd)
    scene.draw(canvas, world, viewport.camera.shown(), ledger.picked_gift)
  }
}

pub view Stage() {
  <canvas
    role="img"
    aria-label="A beach of hermit crabs, seen from above. The arrow keys move the view, and Enter drops a shell."
    tabindex="0"
    on.mount={@screen = element}
    on.keydown={input.steer_by_key(event)}
    on.keydown.enter={input.tap_by_key(event)}
    on.blur={input.lose_focus()}
    on.pointerdown={input.press_pointer(event)}
    on.pointermove={input.move_pointer(event)}
    on.pointerleave={input.lose_pointer()}
    on.pointerup={input.lift_pointer(event)}
    on.pointercancel={input.cancel_pointer(event)}
    on.contextmenu={if event.touch { event.prevent_default() }}
    on.wheel.prevent={input.turn_wheel(event)}
  ></canvas>
  <NameTags/>
  if input.shows_sight {
    <div
      class="sight"
      style.left="{viewport.camera.sight.0}px"
      style.top="{viewport.camera.sight.1}px"
    ></div>
  }
  <div class="zoom">
    <buttons.Buttons
      can_zoom_in={viewport.camera.can_zoom_in()}
      can_zoom_out={viewport.camera.can_zoom_out()}
      on.zoom={viewport.zoom_by(value)}
    />
  </div>
}
