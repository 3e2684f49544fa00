// Tells the three other files in this folder of every pointer on the page.
import browser
import ./double_clicks
import ./fingers
import ./presses

// A dialog has to call this as well as the page, since no event bubbles out of one.
pub fn hear_down(event: PointerEvent) {
  double_clicks.hear_down(event)
  fingers.hear_down(event)
  presses.hear_down(event)
}

// These listeners capture each event on its way in. So they hear a dialog's too, and `presses`
// always knows that a pointer has come up before a button asks about it.
pub fn listen_for_ups(page: HTMLElement) {
  page.on_pointerup(event => presses.hear_up(event.pointer_id), capture: true)
  page.on_pointercancel(event => presses.hear_up(event.pointer_id), capture: true)
}
