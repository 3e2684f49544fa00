// Tells a click from a push on the pedal. A click can take its card or its dialog away, and leave
// the picture under the second half of a double click. And a card can appear under a push. And
// a finger that shares the screen with another makes no click at all.
import browser

const double_click_ms = 500.0
const double_click_pixels = 24.0

data Click { ms: F64, x: F64, y: F64 }

var last: Click? = none

// Call this when a pointer goes down on something that a click could take away.
pub fn note(event: PointerEvent) { @last = click_of(event) }

fn click_of(event: PointerEvent) -> Click {
  Click { ms: event.time_stamp, x: event.client_x, y: event.client_y }
}

pub fn is_second(event: PointerEvent) -> Bool {
  first = @last else return false
  event.time_stamp - first.ms < double_click_ms
    and (event.client_x - first.x).hypot(event.client_y - first.y) < double_click_pixels
}

// When each pointer that's down went down, by its id.
var down_ms = Map<Int, F64>()

// When the press began whose pointer has just gone down or come up. Its click comes straight after.
var latest_press_ms: F64? = none

// Where and when a pointer last went down, whatever it was on.
var last_down: Click? = none

// Whether two fingers have been down at once since the last time that none was.
var have_fingers_met = false

// Call these two for every pointer, since a finger can click a button that it didn't go down on.
pub fn begin_press(event: PointerEvent) {
  @down_ms[event.id] = event.time_stamp
  @latest_press_ms = event.time_stamp
  @last_down = click_of(event)
  if event.touch and browser.event_of(event.handle)?.as<browser.PointerEvent>() is some(finger) {
    @have_fingers_met = not finger.is_primary
  }
}

pub fn end_press(event: PointerEvent) { @latest_press_ms = @down_ms.swap_remove(event.id) }

// A button behind a dialog still hears a finger that was on it lift, so that press is called off.
// And one of the dialog's own buttons may now be under the second half of a double tap.
pub fn note_dialog_opening() {
  @down_ms = Map<Int, F64>()
  @last = @last_down
}

// Whether this is from a finger that has shared the screen with another, even one that has gone.
pub fn is_among_fingers(event: PointerEvent) -> Bool { event.touch and @have_fingers_met }

// Whether a `pointerup` has to stand in for a click on its handler's element.
pub fn ends_tap(event: PointerEvent) -> Bool {
  is_inside = 0.0 <= event.x <= event.width and 0.0 <= event.y <= event.height
  is_among_fingers(event) and @down_ms.has(event.id) and is_inside
}

// When the press behind a click, a mousedown or a lifting finger began, if that was heard. A key
// or a screen reader clicks as its press begins, and its click has no count.
pub fn began_ms(event: PointerEvent) -> F64? {
  if is_among_fingers(event) { return @down_ms.get(event.id) }
  if event.click_count == 0 { event.time_stamp } else { @latest_press_ms }
}
