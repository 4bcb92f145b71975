// The page's camera, and the crab that it follows.
import browser
import graphics
import shading { Vec2 }
import extra/gestures { Motion }
import ./camera { Camera }
import ./rules/colony { CrabId }
import ./world/crowd { Crowd }

pub var camera = Camera(F64(Window.size().0), F64(Window.size().1))

// Zooming keeps to this crab, and any other move of the view leaves it.
var followed: CrabId? = none

pub fn follow(crab: CrabId?) { @followed = crab }

// Call this on each frame, once the crabs have moved.
pub fn keep_up(crowd: Crowd) {
  if @followed is some(id) { @camera.look_at(crowd.walkers[id].seen_at()) }
}

pub fn turn_to(place: Vec2) {
  @followed = none
  @camera.look_at(place)
}

pub fn move_by(motion: Motion, is_drag: Bool) {
  if is_drag { @followed = none }
  @camera.follow(motion)
}

pub fn steer(motion: Motion, is_fine: Bool) {
  if (motion.dx, motion.dy) != (0, 0) { @followed = none }
  @camera.steer(motion, is_fine)
}

pub fn zoom_by(scale: F64) { @camera.zoom_by(scale) }

pub fn fit_to_window(canvas: HTMLCanvasElement) {
  graphics.resize_to_display(canvas)
  (width, height) = (F64(canvas.client_width), F64(canvas.client_height))
  if (width, height) != (@camera.width, @camera.height) { @camera.resize(width, height) }
}
