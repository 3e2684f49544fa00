// Tells which presses are the second half of a double click or tap. The first half can take a card
// away or open a dialog, and the second mustn't work whatever is then under it.

const longest_gap_ms = 500.0
const furthest_pixels = 24.0

// When and where a pointer went down.
data Spot { ms: F64, x: F64, y: F64 }

// The latest press of all, and the latest that could change what's under it.
var latest: Spot? = none
var first_half: Spot? = none

fn spot_of(event: PointerEvent) -> Spot {
  Spot { ms: event.time_stamp, x: event.client_x, y: event.client_y }
}

pub fn hear_down(event: PointerEvent) { @latest = spot_of(event) }

// Call this when a pointer goes down on something that a click could take away.
pub fn begin_with(event: PointerEvent) { @first_half = spot_of(event) }

// Call this when a press turns out to have put something new under the pointer.
pub fn begin_with_latest() { @first_half = @latest }

pub fn is_second_half(event: PointerEvent) -> Bool {
  first = @first_half else return false
  event.time_stamp - first.ms < longest_gap_ms
    and (event.client_x - first.x).hypot(event.client_y - first.y) < furthest_pixels
}
