// Puts what the stack is doing into words, for a beginner or for someone who can't see it.
import ./names
import ./rules/gran { Reading }
import ./rules/press { Press }

pub fn remark(press: Press, is_pedaling: Bool) -> Text {
  if press.layers.first_where(layer => layer.cloth.is_tearing()) is some(layer) {
    return "Let go! The {names.apple(layer.pulp.apple)} cloth is over its limit."
  }

  if not press.is_order_in_reach() { return "Too little is left to fill the row." }
  if press.change is some(change) {
    changing = "Changing layer {change.position + 1}"
    if press.mark is some(mark) { return "{changing}. Layer {mark + 1} is marked to go next." }
    return "{changing} for a fresh {names.apple(press.layers[change.position].pulp.apple)}."
  }

  if press.mark is some(mark) {
    return "Layer {mark + 1} is marked. Rest, and it will be changed."
  }

  on_reading(gran.read_stack(press), is_pedaling)
}

table on_reading(reading: Reading, is_pedaling: Bool) -> Str {
  :near_limit | true  => "Easy now. That's nearly at the pegs."
  :sealed     | true  => "The edges are packed tight, and the juice is trapped."
  _           | true  => "Squeezing. Watch the bulge."
  :open       | false => "The pulp has opened up. Pedal!"
  _           | false => "Resting. Juice is seeping to the edges."
}
