import random
import ./layer { Layer }
import ./market { Market }
import ./playing { market_named, plans_with_a_cart, play }

const on_bursts = "A cloth bursts after a second and a half in the red. Let go sooner."
const on_waste = "What's left in a layer is spilled when it's changed. Press it drier first."
const on_tired_pulp = "Tired pulp gives little. Change it for a fresh layer."
const on_rhythm = "Push until the edges go dark, and rest until they fade. Both halves count."

test "the lesson tells of too little pedaling, a layer that went too soon, or a changed burst" {
  var market = market_named("Second Helpings")
  expect lesson_of(play(market, tick => tick < 100)) == on_rhythm
  market.plan.stack.truncate(1)
  expect lesson_of(play(market, _ => false, marks: [(0, 1)])) == on_waste
  expect lesson_of(play(market, tick => tick < 430, marks: [(100, 1)])) == on_bursts
}

// Plays Second Helpings with one tap, and then a rhythm from `first_stroke`. Returns the drops that
// were bottled and spilled, and the lesson.
fn lose_with(marks: [(Int, Int)], first_stroke: Int) -> (Int, Int, Text) {
  round = play(
    market_named("Second Helpings"),
    tick => tick < 10 or (tick >= first_stroke and (tick - first_stroke) % 430 < 230),
    marks: marks,
  )

  (round.press.row.drops(), round.press.spilled, lesson_of(round))
}

expect lose_with([(50, 1), (300, 2)], 500) == (67_636, 49_966, on_waste)
expect lose_with([(50, 1), (300, 2), (550, 3)], 800) == (66_732, 74_949, on_waste)
expect lose_with([], 9000) == (68, 0, on_rhythm)

// The layer goes with 52% of its juice left, and then with 49%.
expect lose_with([(2900, 1)], 0) == (77_821, 13_073, on_waste)
expect lose_with([(3300, 1)], 0) == (78_107, 12_276, on_tired_pulp)

fn has_half_left(layer: Layer) -> Bool { 2 * layer.pulp.drops() >= 5 * layer.pulp.apple.juice }

// This watches the stack for itself, and doesn't go by the round's log.
test "at any market with a cart, the lesson is true to what the player did" (seed: u32) {
  set_time_limit(2m)
  var rng = random.new(seed)
  var round = Round(Market(plans_with_a_cart[rng.below(plans_with_a_cart.size)]), :player)
  (on, off) = (rng.below(360), 100 + rng.below(200))
  marks = List.filled_by(rng.below(5), _ => rng.below(round.market.opening_tick))

  var has_burst = false, has_wasted = false
  while round.outcome() is none {
    if marks.has(round.ticks) { round.toggle_mark(rng.below(4)) }
    is_marked_wet = round.press.mark is some(mark) and has_half_left(round.press.layers[mark])
    cart_size = round.press.cart.size
    round.advance(10, round.ticks % (on + off) < on)
    if round.press.cart.size < cart_size and is_marked_wet { has_wasted = true }
    if round.press.burst_count() > 0 { has_burst = true }
  }

  said = lesson_of(round)
  is_cloudy = round.press.row.bottles.any(bottle => not bottle.is_clear())
  can_change_tired = not round.press.cart.is_empty() and not round.press.layers.all(has_half_left)
  if round.stars() >= 2 {
    expect said.contains(if round.stars() == 3 { "Gran pretends" } else { "Clear as a bell" })
  } else if has_burst {
    expect said == on_bursts
  } else if round.stars() == 0 and has_wasted {
    expect said == on_waste
  } else if is_cloudy {
    expect said.starts_with("A red cloth")
  } else {
    expect said == (if can_change_tired { on_tired_pulp } else { on_rhythm })
  }
}
