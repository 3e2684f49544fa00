// The two things that the mouse or a finger can pedal on.
import browser
import ./game
import ./input/double_clicks
import ./stage { Stage }

pub view Picture() {
  <Stage on.pointerdown={push(event)} on.contextmenu={event.prevent_default()}/>
}

pub view Pedal() {
  <button
    class="pedal plain"
    class.idle={game.is_player_finished}
    class.held={game.is_held or (game.round.rider == :gran and game.is_pedaling)}
    aria-keyshortcuts="Space"
    on.pointerdown={push(event)}
    on.contextmenu={event.prevent_default()}
    on.keydown.enter={if not event.repeat { game.hold(:key(event.key)) }}
  >
    "Hold to pedal"
  </button>
}

// The push lasts until input/pointers.stet hears that pointer come up.
fn push(event: PointerEvent) {
  follow_pointer(event)
  if event.button == 0 and not double_clicks.is_second_half(event) { game.hold(:pointer(event.id)) }
}

// Has the page hear the pointer being let go, even outside the window. The browser refuses if the
// pointer has already gone, and there's then nothing to follow.
fn follow_pointer(event: PointerEvent) {
  element = browser.event_of(event.handle)?.target?.as<browser.Element>() else return
  element.set_pointer_capture(event.id) catch _ {}
}
