// The page's frame, and its controls.
import ./game
import ./readouts { Coach, Ledger, Progress }
import ./stage { Stage }

view Page() {
  <main class="dark" on.keydown={key_down(event)} on.keyup={key_up(event)}>
    <header><h1>"Easy on the Apples"</h1><Progress/></header>
    <div class="stage">
      <Stage
        on.pointerdown={pointer_down(event)}
        on.pointermove={}
        on.pointerup={pointer_up(event)}
        on.pointercancel={pointer_up(event)}
      />
    </div>
    <footer><Ledger/><Pedal/><Coach/></footer>
  </main>
}

// An element with a handler for `pointermove` hears the pointer being let go, even somewhere else.
view Pedal() {
  <button
    class="pedal plain"
    class.held={game.is_held}
    aria-keyshortcuts="Space"
    on.pointerdown={pointer_down(event)}
    on.pointermove={}
    on.pointerup={pointer_up(event)}
    on.pointercancel={pointer_up(event)}
    on.keydown.enter={if not event.repeat { game.hold(:key(event.key)) }}
  >
    "Hold to pedal"
  </button>
}

fn pointer_down(event: PointerEvent) {
  if event.button == 0 { game.hold(:pointer(event.id)) }
}

fn pointer_up(event: PointerEvent) { game.release(:pointer(event.id)) }

// Space always means the pedal, so that it can't press whichever button was clicked last.
fn key_down(event: KeyEvent) {
  if event.key != " " { return }
  event.prevent_default()
  if not event.repeat { game.hold(:key(event.key)) }
}

fn key_up(event: KeyEvent) {
  if event.key == " " { event.prevent_default() }
  game.release(:key(event.key))
}
