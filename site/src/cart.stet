// The cart, and the buttons that mark a layer. They stand beside the picture and never over it.
import ./button { InstantButton }
import ./game
import ./names

pub view CartPanel() {
  <div class="cart-panel" class.idle={game.is_player_finished}>
    <Cart/>
    <div class="layer-buttons" role="group" aria-label="Mark a layer to change">
      for position in 0..game.round.press.layers.size { <LayerButton position={position}/> }
    </div>
  </div>
}

view Cart() {
  live cart = game.round.press.cart

  <section class="cart" aria-label="The cart">
    <h2>
      if @cart.is_empty() { "Empty cart" } else { "Next in cart" }
    </h2>
    <ol>
      for i, recipe in @cart key i {
        <li class="apple-{recipe.apple.name}" class.patched={recipe.weave == :patched}>
          if recipe.weave == :patched { <small>"patched "</small> }
          "{names.apple(recipe.apple)}"
        </li>
      }
    </ol>
  </section>
}

view LayerButton(position: Size) {
  layer = game.round.press.layers.get(position) else return

  <InstantButton
    class="plain apple-{layer.pulp.apple.name}"
    aria-keyshortcuts="{position + 1}"
    aria-pressed={game.round.press.mark == position}
    aria-disabled={not game.can_mark(position)}
    on.press={game.toggle_mark(position)}
  >
    <strong>"{position + 1} "</strong>
    <span class="apple">"{names.apple(layer.pulp.apple)} "</span>
    <span class="share">"{layer.pulp.wetness() / 100}%"</span>
  </InstantButton>
}
