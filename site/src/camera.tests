import extra/gestures

type Pixels = Int where 200 <= it <= 4000
type Step = drag(i16, i16) | zoom_in | zoom_out | resize(Pixels, Pixels)

test "the window shows only the beach, and never stretches it" (steps: List<Step>) {
  var camera = Camera(1280, 800)
  for step in steps {
    match step {
      :drag(dx, dy) => camera.follow(Motion { x: 0, y: 0, dx: F64(dx), dy: F64(dy) })
      :zoom_in => camera.zoom_by(2)
      :zoom_out => camera.zoom_by(0.5)
      :resize(width, height) => camera.resize(F64(width), F64(height))
    }

    Camera2d { top_left, size } = camera.shown()
    expect top_left.x > -0.1 and top_left.x + size.x < shore.width + 0.1
    expect top_left.y > -0.1 and top_left.y + size.y < shore.height + 0.1
    expect (F64(size.x / size.y) * camera.height / camera.width - 1).abs() < 0.001
  }
}

test "a drag keeps the same sand under the pointer" {
  var camera = Camera(1280, 800)
  held = camera.place_at(600, 400)
  camera.follow(Motion { x: 500, y: 350, dx: -100, dy: -50 })
  expect (camera.place_at(500, 350) - held).length() < 0.1
}

fn after_key(take camera: Camera, key: Str, shift: Bool) -> Camera {
  event = KeyEvent { key, shift, target_is_self: true }
  motion = gestures.key(event, camera.width, camera.height) else panic("that key steers")
  camera.steer(motion, shift)
  camera
}

fn miss(camera: Camera, target: Vec2) -> F32 { (camera.aim() - target).length() }

test "the keys can aim at the smallest crab, anywhere on the sand" (
  width: Pixels,
  height: Pixels,
  x: u8,
  y: u8,
) {
  target = shore.nearest_sand(vec2(F32(x) * 19, F32(y) * 11.4), 5)
  var camera = Camera(F64(width), F64(height))
  for _ in 0..5 { camera = after_key(camera, "+", false) }
  for shift in [false, true] {
    for key in ["ArrowLeft", "ArrowRight", "ArrowUp", "ArrowDown"] {
      while miss(after_key(camera, key, shift), target) < miss(camera, target) {
        camera = after_key(camera, key, shift)
      }
    }
  }

  expect miss(camera, target) < 8
}

test "looking at a place brings it to the middle, unless the beach's edge stops the view" (
  width: Pixels,
  height: Pixels,
  x: u8,
  y: u8,
  closeness: u8,
) {
  place = vec2(F32(x) * 18.8, F32(y) * 11.3)
  var camera = Camera(F64(width), F64(height))
  camera.zoom_by(F64(closeness) / 32)
  camera.look_at(place)
  (across, down) = camera.pixel_of(place)
  expect (camera.place_at(across, down) - place).length() < 0.1

  half = camera.shown().size / 2
  if half.x < place.x < shore.width - half.x { expect (across - camera.width / 2).abs() < 0.1 }
  if half.y < place.y < shore.height - half.y { expect (down - camera.height / 2).abs() < 0.1 }
}
