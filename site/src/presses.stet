// Which presses count, anywhere on the page. A browser aims a finger's click at whatever is there
// after the lift, and that may be a button that has only just been drawn.
import browser

// The button that the latest press came down on.
var pressed: Element? = none

// These listeners run before any control's own, so they cover every button that's in `page`.
pub fn watch(page: HTMLElement) {
  page.on_pointerdown(event => @pressed = button_of(event), capture: true)
  page.on_click(event => stop_if_stray(event), capture: true)

  // This is what would move the focus to the button.
  page.on_mousedown(event => stop_if_stray(event), capture: true)
}

fn stop_if_stray(event: MouseEvent) {
  // A key's click has no press.
  if event.detail == 0 { return }
  if button_of(event) is some(button) and @pressed != button {
    event.stop_propagation()
    event.prevent_default()
  }
}

fn button_of(event: Event) -> Element? { event.target_element?.closest("button") }
