// The page's frame, and its controls.
import browser
import widgets/shortcuts
import widgets/tooltips
import ./cards { Card }
import ./cart { CartPanel }
import ./controls { Tools }
import ./game
import ./help { Help }
import ./input/double_clicks
import ./input/pointers
import ./input/presses
import ./markets { Markets }
import ./pedal { Pedal, Picture }
import ./readouts { Coach, Ledger, Progress }
import ./rules/cloth
import ./rules/gran
import ./rules/market
import ./rules/press
import ./rules/round
import ./sound { Speaker, WebAudio }
import ./stage

with Speaker = WebAudio {}

// Only the frame loop moves a round, and nothing else strains a cloth but Gran's rehearsal, which
// has a press of its own.
claim never uses round.Round.advance except [stage.animate]
claim never uses cloth.Cloth.bear except [round.Round.advance, market.Market.new]

// Nothing else changes a layer either, and only Gran or the player's own press marks one.
claim never uses press.Press.begin_change except [round.Round.advance, market.Market.new]
claim never uses press.Press.toggle_mark except [game.toggle_mark, gran.ride]

// Every note comes by way of `sound.play`, so none gets around Mute.
claim never uses Speaker.play except [sound.play]
claim never uses sound.play_note except [Speaker]

type Sheet = markets | help

var sheet: Sheet? = none
var listener = shortcuts.Listener()

// A dialog covers the press, so the game has to wait.
tested claim @sheet is none or game.phase != :running

fn open(which: Sheet) {
  game.pause()
  @sheet = which

  // A button behind a dialog still hears a finger that was on it lift. And one of the dialog's own
  // may now be under the second half of a double tap.
  presses.call_off_all()
  double_clicks.begin_with_latest()
}

view Page() {
  <main
    class="dark"
    on.keydown={key_down(event)}
    on.keyup={key_up(event)}
    on.pointerdown={pointers.hear_down(event)}
    on.mount={pointers.listen_for_ups(element)}
  >
    <header>
      <h1>"Easy on the Apples"</h1>
      <Progress/>
      <Tools on.markets={open(:markets)} on.help={open(:help)}/>
    </header>
    <div class="stage">
      <Picture/>
      if game.has_cart { <CartPanel/> }
      <div on.pointerdown={double_clicks.begin_with(event)}><Card/></div>
    </div>
    <footer><Ledger/><Pedal/><Coach/></footer>
    if @sheet == :markets { <Markets on.close={@sheet = none}/> }
    if @sheet == :help { <Help on.close={@sheet = none}/> }

    // A tooltip stays for as long as its button has the focus, and could hide a cloth or the clock.
    if not game.is_player_riding { <tooltips.Tooltips/> }
  </main>
}

fn key_down(event: KeyEvent) {
  if @sheet is not none or event.ctrl or event.meta or event.alt { return }

  // Space always means the pedal, so it mustn't press whichever button was clicked last. Nor may an
  // Enter that's still down from pedaling press the button that the result brings.
  if event.key == " " or (event.key == "Enter" and event.repeat) { event.prevent_default() }
  if event.repeat { return }
  if event.key == " " { game.hold(:key(event.key)) }
  if @listener.press(event, controls.commands) is some(chosen) { controls.run(chosen) }
}

fn key_up(event: KeyEvent) {
  if event.key == " " and @sheet is none { event.prevent_default() }
  game.release(:key(event.key))
}
