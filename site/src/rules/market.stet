// A market is one round's task: a stack to press, an order to fill and a time to do it in.
import ./gran
import ./layer { Recipe }
import ./level { percent, ticks_per_second }
import ./logbook { Logbook }
import ./press { Press }

pub const most_bottles = 8

// What a market is made from. `seconds` is roughly how long it should take, and the player gets
// `allowance` percent of the time that Gran needs.
pub data Plan {
  name: Text,
  advice: Text,
  stack: List<Recipe>,
  cart: List<Recipe> = [],
  seconds: Size,
  allowance: Size,
}

pub fn Plan.has_cart(self) -> Bool { not @cart.is_empty() }

pub data Market {
  plan: Plan,
  bottle_count: Size,
  gran_ticks: Size,
  gran_log: Logbook,
  opening_tick: Size,
}

// Has Gran rehearse the plan, and orders as many bottles as she fills. So the order is never more
// than the stack and the cart can give.
pub fn Market.new(plan: Plan) -> Market {
  var press = Press(plan.stack, most_bottles, cart: plan.cart), is_pedaling = false
  var bottle_count: Size = 0, gran_ticks: Size = 0, gran_log = Logbook {}
  for tick in 1..=plan.seconds * ticks_per_second {
    _ = press.begin_change()
    is_pedaling = gran.ride(edit press, is_pedaling)
    press.tick(is_pedaling)
    gran_log.note(tick, press, is_pedaling)
    if press.row.full_count() > bottle_count {
      bottle_count = press.row.full_count()
      gran_ticks = tick
    }
  }

  seconds_allowed = percent(gran_ticks, plan.allowance).ceil_div(ticks_per_second)
  Market {
    plan,
    bottle_count,
    gran_ticks,
    gran_log,
    opening_tick: seconds_allowed * ticks_per_second,
  }
}
