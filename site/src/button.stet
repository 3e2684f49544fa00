// What counts as a press on a button.
import ./input/double_clicks
import ./input/fingers
import ./input/presses

// Some screen readers send a pointer just before their click, which then isn't a second press.
const screen_reader_gap_ms = 50.0

// Whether a `click` is a press. It is unless `is_tap` has taken its place, so a press acts once.
pub fn is_click(event: PointerEvent) -> Bool { not fingers.has_shared_screen(event) }

// Whether a `pointerup` is a press, standing in for the click that a second finger doesn't make.
pub fn is_tap(event: PointerEvent) -> Bool {
  is_inside = 0.0 <= event.x <= event.width and 0.0 <= event.y <= event.height
  fingers.has_shared_screen(event) and presses.began_ms(event) is not none and is_inside
}

// The usual button, since a plain one ignores a second finger.
pub view Button(on.press, children: view(), is_disabled: Bool = false, ...button) {
  // The pointers that went down here and haven't come up.
  var pointers = Set<Int>()

  fn pointer_down(event: PointerEvent) {
    if not double_clicks.is_second_half(event) { @pointers.add(event.id) }
  }

  fn pointer_up(event: PointerEvent) {
    began_here = @pointers.swap_remove(event.id)
    if began_here and is_tap(event) and not is_disabled { on.press() }
  }

  <button
    disabled={is_disabled}
    on.click={if is_click(event) { on.press() }}
    on.pointerdown={pointer_down(event)}
    on.pointerup={pointer_up(event)}
    on.pointercancel={_ = @pointers.swap_remove(event.id)}
    ...
  >
    children()
  </button>
}

// A button to press while riding. It acts as any pointer goes down on it, and leaves the focus
// where it is, since Enter may be working the pedal.
pub view InstantButton(on.press, children: view(), ...button) {
  var pointer_ms: F64? = none

  fn pointer_down(event: PointerEvent) {
    @pointer_ms = event.time_stamp
    if event.button == 0 { on.press() }
  }

  // This is for Enter and for screen readers, whose clicks have no count.
  fn click(event: PointerEvent) {
    if event.click_count > 0 { return }
    if @pointer_ms is some(ms) and event.time_stamp - ms < screen_reader_gap_ms { return }
    on.press()
  }

  <button
    on.pointerdown={pointer_down(event)}
    on.click={click(event)}
    on.mousedown={event.prevent_default()}
    on.contextmenu={event.prevent_default()}
    ...
  >
    children()
  </button>
}
