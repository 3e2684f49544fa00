// Tells which fingers have shared the screen with another. A browser sends no click for those.
import browser

// Whether two fingers have been down at once since the last time that none was.
var have_met = false

pub fn hear_down(event: PointerEvent) {
  if event.touch and browser.event_of(event.handle)?.as<browser.PointerEvent>() is some(finger) {
    @have_met = not finger.is_primary
  }
}

// This stays true of a finger after the other one has gone.
pub fn has_shared_screen(event: PointerEvent) -> Bool { event.touch and @have_met }
