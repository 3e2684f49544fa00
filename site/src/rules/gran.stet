// Gran has worked this press for sixty years. She goes only by what the player can see too, and her
// pace sets each market's order and its opening time.
import ./level { full, percent }
import ./press { Press }

// She stops when the rims are this tightly packed, and starts again when they're this loose.
const tight = percent(full, 45)
const loose = percent(full, 4)

// She also stops when a cloth is at this percentage of its limit.
const worrying_strain = 85

// What the stack is telling whoever looks at it.
pub type Reading = all_burst | near_limit | sealed | recovering | open

pub fn read_stack(press: Press) -> Reading {
  whole = press.layers.filter(layer => not layer.cloth.is_burst())
  if whole.is_empty() { return :all_burst }
  if whole.any(it => it.cloth.strain >= percent(it.cloth.weave.limit, worrying_strain)) {
    return :near_limit
  }

  seal = whole.sum(layer => layer.pulp.seal()) / whole.size
  if seal >= tight { :sealed } else if seal > loose { :recovering } else { :open }
}

// Whether Gran wants to pedal in the next tick.
pub fn pedals(press: Press, was_pedaling: Bool) -> Bool {
  match read_stack(press) {
    :all_burst | :near_limit | :sealed => false
    :recovering => was_pedaling
    :open => was_pedaling or press.load == 0
  }
}

// Returns whether Gran pedals in the next tick. Each time that she stops, she may mark a layer.
pub fn ride(edit press: Press, was_pedaling: Bool) -> Bool {
  is_pedaling = press.change is none and pedals(press, was_pedaling)
  if was_pedaling and not is_pedaling and layer_to_give_up(press) is some(position) {
    press.toggle_mark(position)
  }

  is_pedaling
}

// The driest layer if it's tired, or the upper one of two that tie.
fn layer_to_give_up(press: Press) -> Size? {
  least = try press.layers.map(layer => layer.pulp.wetness()).min()
  press.layers.find_where(layer => layer.pulp.wetness() == least and layer.pulp.is_tired())
}
