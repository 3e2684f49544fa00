// The one sentence of advice that a finished round earns.
import ./round { Round }

// The first of these that applies is the one that would most improve the next try.
pub fn lesson_of(round: Round) -> Str {
  if round.stars() == 3 { return "Gran pretends that she wasn't watching." }
  if round.stars() == 2 { return "Clear as a bell. Now find where the seconds went." }
  if round.press.burst_count() > 0 or round.log.changes.any(change => change.was_burst) {
    return "A cloth bursts after a second and a half in the red. Let go sooner."
  }

  if round.stars() == 0 and round.log.changes.any(change => not change.was_tired) {
    return "What's left in a layer is spilled when it's changed. Press it drier first."
  }

  if round.press.row.bottles.any(bottle => not bottle.is_clear()) {
    return "A red cloth lets pulp into the bottle. Stop just short of the pegs."
  }

  if not round.press.cart.is_empty() and round.press.layers.any(layer => layer.pulp.is_tired()) {
    return "Tired pulp gives little. Change it for a fresh layer."
  }

  "Push until the edges go dark, and rest until they fade. Both halves count."
}
