// Which presses count, anywhere on the page. A browser aims a finger's click at whatever is there
// after the lift, and that may be a button that has only just been drawn.
import browser

// This is a second, and a little over for a hand that's slow.
const repeat_milliseconds = 1200.0

// In the narrowest card, the middle of Let go comes to within 12 pixels of a press on Give.
const repeat_pixels = 10.0

// A pointer coming down. `button` is the one that it may press.
data Press {
  x: F64 = 0,
  y: F64 = 0,
  time: F64 = 0,
  button: Element? = none,
  is_in_dialog: Bool = false,
}

var latest = Press {}

// The press that mustn't be repeated on something else, with the time of its click.
var guarded: Press? = none

// Whether the latest press was only the second half of a double one.
live is_repeat = @guarded is some(first) and @latest.repeats(first)

// Whether two fingers have been down together since the screen last had none.
var is_shared = false

// Call this from the page's `on.pointerdown`, and from any dialog's, since the page doesn't hear
// those. It can't be one of the listeners below, whose times aren't on the tests' clock.
pub fn come_down(event: PointerEvent) {
  source = browser.event_of(event.handle)?.as<browser.PointerEvent>()
    else panic("a handler has the browser's event")

  // A finger is primary only if no other is down, so there's no count to go wrong if a lift is
  // missed.
  if event.touch { @is_shared = not source.is_primary }
  @latest = Press {
    x: event.client_x,
    y: event.client_y,
    time: event.time_stamp,
    button: if is_one_of_two(event) { none } else { button_of(source) },
    is_in_dialog: source.target_element?.closest("dialog") is not none,
  }
}

// Whether this is a finger, and another has been down with it.
pub fn is_one_of_two(pointer: PointerEvent) -> Bool { pointer.touch and @is_shared }

// Whether a pointer that's lifting from the beach may be taken for a tap.
pub fn may_tap(lift: PointerEvent) -> Bool { not @is_repeat and not is_one_of_two(lift) }

// Call this from the click of a button that then goes, to keep a double press off what replaces it.
pub fn guard_spot(click: PointerEvent) {
  if click.click_count > 0 { @guarded = Press { ..@latest, time: click.time_stamp } }
}

// A dialog lies over the button that has gone, and hasn't taken its place.
fn Press.repeats(self, first: Press) -> Bool {
  @button != first.button
    and not @is_in_dialog
    and @time - first.time < repeat_milliseconds
    and (@x - first.x).hypot(@y - first.y) <= repeat_pixels
}

// These listeners run before any control's own, so they cover every button that's in `page`.
pub fn stop_stray_clicks(page: HTMLElement) {
  page.on_click(event => stop_if_stray(event), capture: true)

  // This is what would move the focus to the button.
  page.on_mousedown(event => stop_if_stray(event), capture: true)
}

fn stop_if_stray(event: MouseEvent) {
  // A key's click has no press.
  if event.detail == 0 { return }
  if button_of(event) is some(button) and (@latest.button != button or @is_repeat) {
    event.stop_propagation()
    event.prevent_default()
  }
}

fn button_of(event: Event) -> Element? { event.target_element?.closest("button") }
