// What the player has asked of the beach. The world belongs to the stage's loop, so each order
// waits here for the next frame.
import shading { Vec2 }
import ./notices
import ./pets
import ./rules/colony { CrabId }
import ./rules/fit { Millimeters }
import ./taps { Tap, Targets }
import ./tray
import ./viewport
import ./world/pet { Name }
import ./world/world { World }

pub type Order =
  | finger_down(Vec2)
  | tap(Tap)
  | hand_over(CrabId, Name, Millimeters)
  | let_go(CrabId)

var waiting: List<Order> = []

// What the latest finger came down on.
var under_finger: Targets? = none

pub fn add(order: Order) { @waiting.push(order) }

// Call this for a frame in which the beach stands still, so that nothing is saved up.
pub fn discard_all() { (@waiting, @under_finger) = ([], none) }

pub fn obey_all(edit world: World) {
  for order in replace(edit @waiting, []) {
    match order {
      :finger_down(place) =>
        @under_finger = Targets.at(place, true, viewport.camera, world.beach.crowd)
      :tap(tap) => obey_tap(edit world, tap)
      :hand_over(id, name, size) => hand_over(edit world, id, name, size)
      :let_go(id) => world.let_go(id)
    }
  }
}

fn obey_tap(edit world: World, tap: Tap) {
  match tap.meaning(@under_finger, viewport.camera, world.beach.crowd) {
    :adopt(id) => adopt(edit world, id)
    :shoo(id) => world.shoo(id)
    :drop(place) => drop(edit world, place)
    :nothing => {}
  }
}

fn adopt(edit world: World, id: CrabId) {
  claim never uses World.drop
  claim never uses World.shoo

  // An earlier tap of the same frame may have turned Adopt off.
  if not (tray.is_adopting and world.adopt(id)) { return }
  tray.set_adopting(false)
  pets.show_card(id)
}

fn drop(edit world: World, place: Vec2) {
  landing =
    world.drop(tray.chosen.size, place, viewport.camera.shown()) else return notices.refuse_drop()
  notices.announce_if_hidden(landing)
}

fn hand_over(edit world: World, id: CrabId, name: Name, size: Millimeters) {
  left_at = world.hand_over(id, size, viewport.camera.shown()) catch refusal {
    return notices.refuse_handing(refusal, name, size)
  }

  notices.announce_if_hidden(left_at)
}
