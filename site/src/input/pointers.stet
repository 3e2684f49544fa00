// Hears every pointer on the page, and tells the pedal and the three other files in this folder.
import browser
import ../game
import ./double_clicks
import ./fingers
import ./presses

// A dialog has to call this as well as the page, since no event bubbles out of one.
pub fn hear_down(event: PointerEvent) {
  double_clicks.hear_down(event)
  fingers.hear_down(event)
  presses.hear_down(event)
}

// These listeners capture each event on its way in. So they hear a dialog's too, and `presses`
// always knows that a pointer has come up before a button asks about it.
pub fn listen_for_ups(page: HTMLElement) {
  page.on_pointerup(event => hear_up(event.pointer_id), capture: true)
  page.on_pointercancel(event => hear_up(event.pointer_id), capture: true)
}

fn hear_up(pointer_id: Int) {
  presses.hear_up(pointer_id)
  game.release(:pointer(pointer_id))
}
