// The page's frame, and its controls.
import icons { Icon }
import ./cards { Card }
import ./game
import ./help { Help }
import ./markets { Markets }
import ./readouts { Coach, Ledger, Progress }
import ./sound
import ./stage { Stage }

type Sheet = markets | help

var sheet: Sheet? = none

// A dialog covers the press, so the game has to wait.
fn open(which: Sheet) {
  game.pause()
  @sheet = which
}

view Page() {
  <main class="dark" on.keydown={key_down(event)} on.keyup={key_up(event)}>
    <header><h1>"Easy on the Apples"</h1><Progress/><Tools/></header>
    <div class="stage">
      <Stage
        on.pointerdown={pointer_down(event)}
        on.pointermove={}
        on.pointerup={pointer_up(event)}
        on.pointercancel={pointer_up(event)}
        on.contextmenu={event.prevent_default()}
      />
      <Card/>
    </div>
    <footer><Ledger/><Pedal/><Coach/></footer>
    if @sheet == :markets { <Markets on.close={@sheet = none}/> }
    if @sheet == :help { <Help on.close={@sheet = none}/> }
  </main>
}

view Tools() {
  <div class="tools">
    <button class="ghost" aria-label="Markets" on.click={open(:markets)}>
      <Icon name={icons.store}/><span class="wide-only">"Markets"</span>
    </button>
    <button
      class="ghost icon"
      aria-label="Pause"
      title="Pause (P)"
      disabled={game.phase != :running}
      on.click={game.pause()}
    >
      <Icon name={icons.pause}/>
    </button>
    <button
      class="ghost icon"
      aria-label="Start over"
      title="Start over (R)"
      on.click={game.start_over()}
    >
      <Icon name={icons.rotate_ccw}/>
    </button>
    <button
      class="ghost icon"
      aria-label="Mute"
      title="Mute (M)"
      aria-pressed={sound.is_muted}
      on.click={sound.toggle()}
    >
      <Icon name={if sound.is_muted { icons.volume_x } else { icons.volume_2 }}/>
    </button>
    <button class="ghost icon" aria-label="How to play" title="How to play" on.click={open(:help)}>
      <Icon name={icons.circle_help}/>
    </button>
  </div>
}

// An element with a handler for `pointermove` hears the pointer being let go, even somewhere else.
view Pedal() {
  <button
    class="pedal plain"
    class.idle={game.phase == :over and game.round.rider == :player}
    class.held={game.is_held or (game.round.rider == :gran and game.is_pedaling)}
    aria-keyshortcuts="Space"
    on.pointerdown={pointer_down(event)}
    on.pointermove={}
    on.pointerup={pointer_up(event)}
    on.pointercancel={pointer_up(event)}
    on.contextmenu={event.prevent_default()}
    on.keydown.enter={if not event.repeat { game.hold(:key(event.key)) }}
  >
    "Hold to pedal"
  </button>
}

fn pointer_down(event: PointerEvent) {
  if event.button == 0 { game.hold(:pointer(event.id)) }
}

fn pointer_up(event: PointerEvent) { game.release(:pointer(event.id)) }

fn key_down(event: KeyEvent) {
  if @sheet is not none or event.ctrl or event.meta or event.alt { return }

  // Space always means the pedal, so it mustn't press whichever button was clicked last. Nor may an
  // Enter that's still down from pedaling press the button that the result brings.
  if event.key == " " or (event.key == "Enter" and event.repeat) { event.prevent_default() }
  if event.repeat { return }
  match event.key {
    " " => game.hold(:key(event.key))
    "p" | "P" | "Escape" => game.toggle_pause()
    "m" | "M" => sound.toggle()
    "r" | "R" => game.start_over()
    else => return
  }
}

fn key_up(event: KeyEvent) {
  if event.key == " " and @sheet is none { event.prevent_default() }
  game.release(:key(event.key))
}
