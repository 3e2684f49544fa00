// The cart, and the buttons that mark a layer. They stand beside the picture and never over it.
import ./game
import ./names

pub view CartPanel() {
  <div class="cart-panel" class.idle={game.phase == :over and game.round.rider == :player}>
    <Cart/>
    <div class="layer-buttons" role="group" aria-label="Mark a layer to change">
      for position in 0..game.round.press.layers.size { <LayerButton position={position}/> }
    </div>
  </div>
}

view Cart() {
  live cart = game.round.press.cart

  <section class="cart" aria-label="The cart">
    <h2>
      if @cart.is_empty() { "Empty cart" } else { "Next in cart" }
    </h2>
    <ol>
      for i, recipe in @cart key i {
        <li class="apple-{recipe.apple.name}" class.patched={recipe.weave == :patched}>
          if recipe.weave == :patched { <small>"patched "</small> }
          "{names.apple(recipe.apple)}"
        </li>
      }
    </ol>
  </section>
}

view LayerButton(position: Size) {
  var pointer_ms: F64? = none

  // A finger that comes down while another is pedaling makes no click, so a pointer marks at once.
  fn pointer_down(event: PointerEvent) {
    @pointer_ms = event.time_stamp
    if event.button == 0 { game.toggle_mark(position) }
  }

  // This is for Enter and for screen readers, some of which send a pointer just before their click.
  fn click(event: PointerEvent) {
    if event.click_count > 0 { return }
    if @pointer_ms is some(pointer_ms) and event.time_stamp - pointer_ms < 50.0 { return }
    game.toggle_mark(position)
  }

  layer = game.round.press.layers.get(position) else return

  // A pointer leaves the focus where it is, since Enter may be working the pedal.
  <button
    class="plain apple-{layer.pulp.apple.name}"
    aria-keyshortcuts="{position + 1}"
    aria-pressed={game.round.press.mark == position}
    aria-disabled={not game.can_mark(position)}
    on.pointerdown={pointer_down(event)}
    on.click={click(event)}
    on.mousedown={event.prevent_default()}
    on.contextmenu={event.prevent_default()}
  >
    <strong>"{position + 1} "</strong>
    <span class="apple">"{names.apple(layer.pulp.apple)} "</span>
    <span class="share">"{layer.pulp.wetness() / 100}%"</span>
  </button>
}
