// A click can take its card or its dialog away, and leave the picture under the pointer. This tells
// the second half of a double click from a push on the pedal.

const double_click_ms = 500.0
const double_click_pixels = 24.0

data Click { ms: F64, x: F64, y: F64 }

var last: Click? = none

// Call this when a pointer goes down on something that a click could take away.
pub fn note(event: PointerEvent) {
  @last = Click { ms: event.time_stamp, x: event.client_x, y: event.client_y }
}

pub fn is_second(event: PointerEvent) -> Bool {
  first = @last else return false
  event.time_stamp - first.ms < double_click_ms
    and (event.client_x - first.x).hypot(event.client_y - first.y) < double_click_pixels
}
