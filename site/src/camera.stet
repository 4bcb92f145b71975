// Which part of the beach the window shows. The beach always covers the whole window.
import shading { Camera2d, Vec2, saturate, vec2 }
import extra/gestures { Motion }
import extra/zoomable/zoom { Extent, Zoom }
import ./world/shore

// These are in pixels to a millimeter.
const opening_scale = 0.9
const closest_scale = 4.0

// The sea takes up this much of the first view.
const opening_sea = 0.26

// A fine step is this share of an arrow key's usual one.
const fine_step = 0.1

// `width` and `height` are the window's, in CSS pixels. `sight` is the pixel that the keyboard aims
// at. That's the middle one, unless the beach's edge has stopped the view from following it.
pub type Camera {
  pub readonly width: F64,
  pub readonly height: F64,
  pub readonly sight: (F64, F64) = (0, 0),
  zoom: Zoom = Zoom.new(),
}

pub fn Camera.new(width: F64, height: F64) -> Camera {
  var camera = Camera { width: max(width, 1), height: max(height, 1) }

  // A small window stands farther back, so that a whole line of crabs still fits.
  scale = min(opening_scale, min(camera.width, camera.height) / 800)
  middle = F64(shore.tide_line(shore.width / 2)) + camera.height / scale * (0.5 - opening_sea)
  camera.zoom = Zoom.new(scale / camera.farthest_scale(), 0.5, middle / shore.height)
  camera.resize(width, height)
  camera
}

pub fn Camera.resize(edit self, width: F64, height: F64) {
  (@width, @height) = (max(width, 1), max(height, 1))
  @keep_on_beach()
}

pub fn Camera.follow(edit self, motion: Motion) {
  @zoom.follow(motion, @across(), @down(), @most_zoom())
  @sight = (@width / 2, @height / 2)
}

// Moves the sight over the beach as a key asks, and the view with it.
pub fn Camera.steer(edit self, motion: Motion, is_fine: Bool) {
  share = if is_fine { fine_step } else { 1.0 }
  aim = @place_at(@sight.0 - motion.dx * share, @sight.1 - motion.dy * share)
  @zoom_by(motion.scale)
  @look_at(aim)
}

pub fn Camera.zoom_by(edit self, scale: F64) {
  @follow(Motion { x: @width / 2, y: @height / 2, scale })
}

pub fn Camera.look_at(edit self, place: Vec2) {
  @zoom = Zoom.new(@zoom.scale, F64(place.x) / shore.width, F64(place.y) / shore.height)
  @keep_on_beach()
  in_view = ((place - @shown().top_left) / @shown().size).map(saturate)
  @sight = (F64(in_view.x) * @width, F64(in_view.y) * @height)
}

// A gesture that goes nowhere brings the view back inside the beach.
fn Camera.keep_on_beach(edit self) { @zoom_by(1) }

pub fn Camera.can_zoom_in(self) -> Bool { @zoom.scale < @most_zoom() }
pub fn Camera.can_zoom_out(self) -> Bool { @zoom.scale > 1 }

// The place on the beach that's at this pixel of the window.
pub fn Camera.place_at(self, x: F64, y: F64) -> Vec2 {
  vec2(
    F32(zoom.point_at(x, @zoom.x, @zoom.scale, @across()) * shore.width),
    F32(zoom.point_at(y, @zoom.y, @zoom.scale, @down()) * shore.height),
  )
}

pub fn Camera.pixel_of(self, place: Vec2) -> (F64, F64) {
  (
    zoom.drawn_at(F64(place.x) / shore.width, @zoom.x, @zoom.scale, @across()),
    zoom.drawn_at(F64(place.y) / shore.height, @zoom.y, @zoom.scale, @down()),
  )
}

// The place on the beach that's in the sight.
pub fn Camera.aim(self) -> Vec2 { @place_at(@sight.0, @sight.1) }

pub fn Camera.shown(self) -> Camera2d {
  top_left = @place_at(0, 0)
  Camera2d { top_left, size: @place_at(@width, @height) - top_left }
}

pub fn Camera.shows(self, place: Vec2) -> Bool {
  Camera2d { top_left, size } = @shown()
  0 < place.x - top_left.x < size.x and 0 < place.y - top_left.y < size.y
}

fn Camera.farthest_scale(self) -> F64 { max(@width / shore.width, @height / shore.height) }
fn Camera.most_zoom(self) -> F64 { max(closest_scale / @farthest_scale(), 1) }
fn Camera.across(self) -> Extent { Extent.new(@width, shore.width * @farthest_scale()) }
fn Camera.down(self) -> Extent { Extent.new(@height, shore.height * @farthest_scale()) }
