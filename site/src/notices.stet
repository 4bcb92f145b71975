// What the page says when a shell is refused, or lands where it can't be seen.
import shading { Vec2 }
import widgets/toasts
import ./panels
import ./rules/fit { Millimeters }
import ./viewport
import ./world/beach { Refusal }
import ./world/pet { Name }

const no_room = "The crabs have enough shells to look at for now."

pub fn refuse_drop() { toasts.show(no_room) }

pub fn refuse_handing(refusal: Refusal, name: Name, size: Millimeters) {
  toasts.show(explain(refusal, name, size))
}

fn explain(refusal: Refusal, name: Name, size: Millimeters) -> Text {
  match refusal {
    :not_adopted => "{name.label} has been let go."
    :not_cramped => "{name.label} has just moved house."
    :no_room => no_room

    // No press gets these two, since a card offers only a size that fits (`card.all_on` claims it).
    :too_large => "A {size} mm shell is too large for {name.label}."
    :too_small => "A {size} mm shell is too small for {name.label}."
  }
}

pub action announce_if_hidden(landing: Vec2) {
  overlap if running

  // The gift's own row may be what covers it, so that has to be drawn first.
  await next_draw()
  (x, y) = viewport.camera.pixel_of(landing)
  if not viewport.camera.shows(landing) or panels.cover(x, y) { offer_to_show(landing) }
}

action offer_to_show(landing: Vec2) {
  restart if running

  notice = "The shell landed out of view."
  if await toasts.show_with_button(notice, "Show") { viewport.turn_to(landing) }
}
