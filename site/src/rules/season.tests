import ./gran
import ./market { Market }
import ./press { Press }

// Runs the press until the market opens or the row is full. `pedals` is also told the tick.
fn play(order: Market, pedals: fn(Press, Int) -> Bool) -> Press {
  var press = Press(order.plan.stack, order.bottle_count)
  for tick in 0..order.opening_tick {
    if press.row.is_full() { break }
    press.tick(pedals(press, tick))
  }

  press
}

fn expect_gran_fills(plan: Plan) {
  order = Market(plan)
  var is_pedaling = false
  press = play(order, (now, _) => {
    is_pedaling = gran.pedals(now, is_pedaling)
    is_pedaling
  })

  expect order.bottle_count >= 3
  expect press.row.clear_count() == order.bottle_count and press.burst_count() == 0
}

test "Gran fills every order of the season with clear cider" {
  for plan in plans { expect_gran_fills(plan) }
}

test "Gran fills the order for a surprise mix too" (seed: u32) {
  set_time_limit(2m)
  expect_gran_fills(surprise(seed))
}

test "the time allowed is 15% to 70% more than Gran takes, rounded up to a second" {
  for plan in plans + [surprise(1)] {
    order = Market(plan)
    expect order.gran_ticks * 115 / 100 <= order.opening_tick < order.gran_ticks * 170 / 100 + 100
  }
}

test "holding the pedal down fills no order, and bursts a cloth" {
  for plan in plans {
    press = play(Market(plan), (_, _) => true)
    expect not press.row.is_full() and press.burst_count() > 0
  }
}

test "tapping to keep a steady load fills no order, whatever the load" {
  set_time_limit(2m)
  for plan in plans {
    order = Market(plan)
    for load in 1000..10_000 by 1000 {
      expect not play(order, (press, _) => press.load < load).row.is_full()
    }
  }
}

test "the first market forgives any easy rhythm" {
  order = Market(plans[0])
  for (on, off) in [(150, 100), (200, 200), (250, 150), (200, 350), (250, 300)] {
    expect play(order, (_, tick) => tick % (on + off) < on).row.clear_count() == 3
  }
}

test "the rhythm that suits russets clouds McIntosh, and the other way round is too slow" {
  (russets, mcintoshes) = (Market(plans[1]), Market(plans[3]))
  expect play(russets, (_, tick) => tick % 500 < 300).row.clear_count() == russets.bottle_count
  expect play(mcintoshes, (_, tick) => tick % 500 < 300).row.bottles.any(it => not it.is_clear())
  expect play(mcintoshes, (_, tick) => tick % 225 < 150).row.clear_count() == 5
  expect not play(russets, (_, tick) => tick % 225 < 150).row.is_full()
}

test "surprise mixes differ, and a seed repeats its own" {
  expect surprise(1) == surprise(1) and surprise(1).stack != surprise(2).stack
}

test "there's a rhythm that beats Gran with clear cider at every market of the season" {
  rhythms = [
    (250, 200), (300, 200), (225, 200), (150, 75), (250, 225), (225, 300), (250, 200), (250, 225),
  ]
  for position, (on, off) in rhythms {
    order = Market(plans[position])
    hurried = Market { ..order, opening_tick: order.gran_ticks - 1 }
    expect play(hurried, (_, tick) => tick % (on + off) < on).row.clear_count()
      == order.bottle_count
  }

  expect rhythms.size == plans.size
}

// Of all the surprise mixes, this is the one at which a search took longest to beat her.
test "Gran can be beaten at five layers of crab apples, though only just" {
  order = Market(Plan { ..surprise(1), stack: List.filled(5, crab) })
  hurried = Market { ..order, opening_tick: order.gran_ticks - 1 }
  expect play(hurried, (_, tick) => tick % 580 < 360).row.clear_count() == order.bottle_count
}
