// A button that also takes a tap while another finger is down, for which a browser sends no click.
import ./clicks

pub view Button(on.press, children: view(), is_disabled: Bool = false, ...button) {
  // The pointers that went down here and haven't come up.
  var pointers = Set<Int>()

  fn pointer_down(event: PointerEvent) {
    if not clicks.is_second(event) { @pointers.add(event.id) }
  }

  fn pointer_up(event: PointerEvent) {
    began_here = @pointers.swap_remove(event.id)
    if began_here and clicks.ends_tap(event) and not is_disabled { on.press() }
  }

  <button
    disabled={is_disabled}
    on.click={if not clicks.is_among_fingers(event) { on.press() }}
    on.pointerdown={pointer_down(event)}
    on.pointerup={pointer_up(event)}
    on.pointercancel={_ = @pointers.swap_remove(event.id)}
    ...
  >
    children()
  </button>
}
