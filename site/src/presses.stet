// Which presses count, anywhere on the page. A browser aims a finger's click at whatever is there
// after the lift, and that may be a button that has only just been drawn.
import browser

// This is a second, and a little over for a hand that's slow.
const repeat_milliseconds = 1200.0

// In the narrowest card, the middle of Let go comes to within 12 pixels of a press on Give.
const repeat_pixels = 10.0

// The button that the latest press came down on.
var pressed: Element? = none

data Press { x: F64 = 0, y: F64 = 0, time: F64 = 0, button: Element? = none }

// The latest press that wasn't in a dialog.
var latest = Press {}

// The press that mustn't be repeated on something else, with the time of its click.
var guarded: Press? = none

// Whether the latest press was only the second half of a double one.
var is_repeat = false

// Whether two fingers have been down together since the screen last had none.
var is_shared = false

// These listeners run before any control's own, so they cover every button that's in `page`.
pub fn watch(page: HTMLElement) {
  page.on_pointerdown(event => come_down(event), capture: true)
  page.on_click(event => stop_if_stray(event), capture: true)

  // This is what would move the focus to the button.
  page.on_mousedown(event => stop_if_stray(event), capture: true)
}

fn come_down(event: browser.PointerEvent) {
  (@pressed, @is_repeat) = (button_of(event), false)

  // A finger is primary only if no other is down, so there's no count to go wrong if a lift is
  // missed.
  if event.pointer_type == "touch" {
    @is_shared = not event.is_primary
    if @is_shared { @pressed = none }
  }
}

// Whether a pointer that's lifting from the beach may be taken for a tap.
pub fn may_tap(lift: PointerEvent) -> Bool { not @is_repeat and not (lift.touch and @is_shared) }

// Call this from the page's `on.pointerdown`. That doesn't hear a dialog, as the listener above
// does, but its times are on the same clock as any other handler's.
pub fn check_for_repeat(event: PointerEvent) {
  @latest = Press { x: event.client_x, y: event.client_y, time: event.time_stamp, button: @pressed }
  @is_repeat = @guarded is some(first) and @latest.repeats(first)
}

// Call this from the click of a button that then goes, to keep a double press off what replaces it.
pub fn guard_spot(click: PointerEvent) {
  if click.click_count > 0 { @guarded = Press { ..@latest, time: click.time_stamp } }
}

fn Press.repeats(self, first: Press) -> Bool {
  @button != first.button
    and @time - first.time < repeat_milliseconds
    and (@x - first.x).hypot(@y - first.y) <= repeat_pixels
}

fn stop_if_stray(event: MouseEvent) {
  // A key's click has no press.
  if event.detail == 0 { return }
  if button_of(event) is some(button) and (@pressed != button or @is_repeat) {
    event.stop_propagation()
    event.prevent_default()
  }
}

fn button_of(event: Event) -> Element? { event.target_element?.closest("button") }
