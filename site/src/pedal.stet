// The pedal, as the mouse and fingers work it.
import browser
import ./game
import ./input/double_clicks

// Whatever is inside this works the pedal for as long as a pointer that went down on it stays down.
pub view PedalArea(children: view()) {
  <div
    style.display="contents"
    on.pointerdown={pointer_down(event)}
    on.pointerup={pointer_up(event)}
    on.pointercancel={pointer_up(event)}
    on.contextmenu={event.prevent_default()}
  >
    children()
  </div>
}

fn pointer_down(event: PointerEvent) {
  follow_pointer(event)
  if event.button == 0 and not double_clicks.is_second_half(event) { game.hold(:pointer(event.id)) }
}

fn pointer_up(event: PointerEvent) { game.release(:pointer(event.id)) }

// Has the element under the pointer hear it being let go, even somewhere else. The browser refuses
// if the pointer has already gone, and there's then nothing to follow.
fn follow_pointer(event: PointerEvent) {
  element = browser.event_of(event.handle)?.target?.as<browser.Element>() else return
  element.set_pointer_capture(event.id) catch _ {}
}

pub view Pedal() {
  <PedalArea>
    <button
      class="pedal plain"
      class.idle={game.is_player_finished}
      class.held={game.is_held or (game.round.rider == :gran and game.is_pedaling)}
      aria-keyshortcuts="Space"
      on.keydown.enter={if not event.repeat { game.hold(:key(event.key)) }}
    >
      "Hold to pedal"
    </button>
  </PedalArea>
}
