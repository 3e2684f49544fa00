// Tells when a press began, since a button can appear under one that's already under way.
import ./fingers

// When each press that's under way began, by its pointer's id.
var under_way = Map<Int, F64>()

// When the press began whose pointer has just gone down or come up. Its click comes straight after.
var latest_ms: F64? = none

pub fn hear_down(event: PointerEvent) {
  @under_way[event.id] = event.time_stamp
  @latest_ms = event.time_stamp
}

pub fn hear_up(pointer_id: Int) { @latest_ms = @under_way.swap_remove(pointer_id) }

pub fn call_off_all() { @under_way = Map<Int, F64>() }

// When the press behind a click, a mousedown or a second finger's lifting began, or none if it was
// called off. A key or a screen reader clicks as its press begins, and its click has no count.
pub fn began_ms(event: PointerEvent) -> F64? {
  is_instant = event.click_count == 0 and not fingers.has_shared_screen(event)
  if is_instant { event.time_stamp } else { @latest_ms }
}
