// Puts what the stack is doing into words, for a beginner or for someone who can't see it.
import ./names
import ./rules/gran { Reading }
import ./rules/press { Press }

pub fn remark(press: Press, is_pedaling: Bool) -> Text {
  // With no whole cloth, pedaling can only spill. So all that's said then is that the order is
  // lost, or how to get a fresh layer.
  spec is_all_burst = every layer in press.layers { layer.cloth.is_burst() }
  claim if is_all_burst {
    result == "Too little is left to fill the row."
      or result.starts_with("Layer ")
      or result.starts_with("Every cloth has burst.")
  }

  // The bursts are told of whenever nothing else comes first, and never while a cloth is whole.
  claim (result == "Every cloth has burst. Change a layer for a fresh one.")
    == (is_all_burst and press.is_order_in_reach() and press.change is none and press.mark is none)

  if press.layers.first_where(layer => layer.cloth.is_tearing()) is some(layer) {
    return "Let go! The {names.apple(layer.pulp.apple)} cloth is over its limit."
  }

  if not press.is_order_in_reach() { return "Too little is left to fill the row." }
  if press.change is some(change) {
    changing = "Changing layer {change.position + 1}"
    if press.mark is some(mark) { return "{changing}. Layer {mark + 1} is marked to go next." }
    return "{changing} for a fresh {names.apple(press.layers[change.position].pulp.apple)}."
  }

  if press.mark is some(mark) {
    return "Layer {mark + 1} is marked. Rest, and it will be changed."
  }

  on_reading(gran.read_stack(press), is_pedaling)
}

table on_reading(reading: Reading, is_pedaling: Bool) -> Str {
  :all_burst  | _     => "Every cloth has burst. Change a layer for a fresh one."
  :near_limit | true  => "Easy now. That's nearly at the pegs."
  :sealed     | true  => "The edges are packed tight, and the juice is trapped."
  _           | true  => "Squeezing. Watch the bulge."
  :open       | false => "The pulp has opened up. Pedal!"
  _           | false => "Resting. Juice is seeping to the edges."
}
