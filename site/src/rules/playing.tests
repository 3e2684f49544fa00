// Finds a market by its name and plays it, for the tests that need no page.
import ./level { tick_ms }
import ./market { Market, Plan }
import ./press { Press }
import ./round { Round }
import ./season

pub const plans_with_a_cart = season.plans.filter(plan => plan.has_cart())

pub fn plan_named(name: Str) -> Plan {
  season.plans.first_where(plan => plan.name == name) else panic("there's no such market")
}

pub fn market_named(name: Str) -> Market { Market(plan_named(name)) }

// A market's press, as it is before the first push.
pub fn press_at(name: Str) -> Press { Round(market_named(name), :player).press }

// Plays a round to its end, or up to a tick. As each frame begins, `is_held` is told how many ticks
// have gone. `marks` has the tick and the number of each layer whose key is pressed.
pub fn play(
  market: Market,
  is_held: fn(Int) -> Bool,
  marks: [(Int, Int)] = [],
  until: Int = Int.max_value(),
  frame_ms: Size = tick_ms,
) -> Round {
  var round = Round(market, :player)
  while round.outcome() is none and round.ticks < until {
    for (tick, number) in marks {
      if tick == round.ticks { round.toggle_mark(number - 1) }
    }

    round.advance(frame_ms, is_held(round.ticks))
  }

  round
}
