import ./bottles { Row }
import ./market { Market }
import ./playing { market_named, plan_named, plans_with_a_cart }
import ./press { Press }
import ./round { Round }

// Runs the press until the market opens or the row is full. `pedals` is also told the tick.
fn run_press(order: Market, pedals: fn(Press, Int) -> Bool) -> Press {
  var press = Press(order.plan.stack, order.bottle_count, cart: order.plan.cart)
  for tick in 0..order.opening_tick {
    if press.row.is_full() { break }
    press.tick(pedals(press, tick))
  }

  press
}

// The bottles after pedaling for `on` ticks and resting for `off`, over and over.
fn in_rhythm(order: Market, on: Int, off: Int) -> Row {
  run_press(order, (_, tick) => tick % (on + off) < on).row
}

fn ridden_by_gran(plan: Plan) -> Round {
  var round = Round(Market(plan), :gran)
  while round.outcome() is none { round.advance(100, false) }
  round
}

fn expect_gran_fills(plan: Plan) {
  round = ridden_by_gran(plan)
  expect round.market.bottle_count >= 3 and round.ticks == round.market.gran_ticks
  expect round.press.row.clear_count() == round.market.bottle_count
  expect round.press.burst_count() == 0 and not round.log.changes.any(change => change.was_burst)
}

test "Gran fills every order of the season with clear cider" {
  for plan in plans { expect_gran_fills(plan) }
}

test "Gran fills the order for a surprise mix too" (seed: u32) {
  set_time_limit(2m)
  expect_gran_fills(surprise(seed))
}

test "the time allowed is 15% to 70% more than Gran takes, rounded up to a second" {
  for plan in plans + [surprise(1)] {
    order = Market(plan)
    expect order.gran_ticks * 115 / 100 <= order.opening_tick < order.gran_ticks * 170 / 100 + 100
  }
}

test "holding the pedal down fills no order, and bursts a cloth" {
  for plan in plans {
    press = run_press(Market(plan), (_, _) => true)
    expect not press.row.is_full() and press.burst_count() > 0
  }
}

test "tapping to keep a steady load of 10%, 20% or so on up to 90% fills no order" {
  set_time_limit(2m)
  for plan in plans {
    order = Market(plan)
    for load in 1000..10_000 by 1000 {
      expect not run_press(order, (press, _) => press.load < load).row.is_full()
    }
  }
}

test "a very light steady load does fill First Pressing" {
  load = each(1550, 1700, 1900)
  row = run_press(market_named("First Pressing"), (press, _) => press.load < load).row
  expect row.clear_count() == 3
}

test "without a burst, even throwing out the juiciest layers, full, leaves each order in reach" {
  for plan in plans {
    // Of all the layers, the stack always keeps as many as it began with.
    juice = (plan.stack + plan.cart).map(recipe => 5 * recipe.apple.juice).sorted()
    expect juice[..plan.stack.size].sum() >= Market(plan).bottle_count * 10_000
  }
}

test "the first market forgives any easy rhythm" {
  order = market_named("First Pressing")
  for (on, off) in [(150, 100), (200, 200), (250, 150), (200, 350), (250, 300)] {
    expect in_rhythm(order, on, off).clear_count() == 3
  }
}

test "the rhythm that suits russets clouds McIntosh, and the other way round is too slow" {
  (russets, mcintoshes) = (market_named("Russet Fair"), market_named("Soft Saturday"))
  expect in_rhythm(russets, 300, 200).clear_count() == russets.bottle_count
  expect in_rhythm(mcintoshes, 300, 200).bottles.any(it => not it.is_clear())
  expect in_rhythm(mcintoshes, 150, 75).clear_count() == 5
  expect not in_rhythm(russets, 150, 75).is_full()
}

test "surprise mixes differ, and a seed repeats its own" {
  expect surprise(1) == surprise(1) and surprise(1).stack != surprise(2).stack
}

// Whether a rhythm fills the row with clear cider sooner than Gran does.
fn beats_gran(order: Market, on: Int, off: Int) -> Bool {
  opens_early = Market { ..order, opening_tick: order.gran_ticks - 1 }
  in_rhythm(opens_early, on, off).clear_count() == order.bottle_count
}

test "there's a rhythm that beats Gran with clear cider at every market that has no cart" {
  rhythms = [
    ("First Pressing", 250, 200),
    ("Russet Fair", 300, 200),
    ("Bramley Bridge", 225, 200),
    ("Soft Saturday", 150, 75),
    ("Rag Market", 250, 225),
    ("After the Gale", 225, 300),
    ("Hedgerow Wake", 250, 200),
    ("Harvest Home", 250, 225),
  ]
  for (name, on, off) in rhythms { expect beats_gran(market_named(name), on, off) }

  expect rhythms.size == plans.count(plan => plan.cart.is_empty())
}

// This rider goes nearer to the pegs than Gran, rests less, and gives up on a layer sooner.
test "Gran can be beaten with clear cider at every market that has a cart" {
  for plan in plans_with_a_cart {
    var round = Round(Market(plan), :player), is_held = true
    while round.outcome() is none {
      layers = copy round.press.layers
      seal = layers.sum(layer => layer.pulp.seal()) / 4
      is_taut = layers.any(layer => layer.cloth.strain * 100 >= layer.cloth.weave.limit * 95)
      if is_held and (seal >= 4500 or is_taut) {
        is_held = false
        driest = [0, 1, 2, 3].min_by(i => layers[i].pulp.wetness()) else panic("there are four")
        if layers[driest].pulp.wetness() < 6500 { round.toggle_mark(driest) }
      } else if round.press.load == 0 and seal <= 800 {
        is_held = true
      }

      round.advance(100, is_held)
    }

    expect round.stars() == 3
  }
}

test "only the last four of the twelve markets have a cart, and each orders eight bottles" {
  expect plans.map(plan => plan.cart.size) == [0, 0, 0, 0, 0, 0, 0, 0, 3, 3, 3, 4]
  expect surprise(1).cart.is_empty()
  rounds = plans_with_a_cart.map(plan => Round(Market(plan), :player))
  expect rounds.all(round => round.market.bottle_count == 8)
  expect rounds.map(round => round.press.starting_drops) == [175_000, 158_000, 183_000, 201_000]
  expect rounds.map(round => round.market.gran_ticks) == [5839, 6860, 5859, 6063]
  expect rounds.map(round => round.seconds_left()) == [82, 83, 71, 70]
}

test "at Barrow Fair Gran changes layers 3, 1 and 4" {
  changes = ridden_by_gran(plan_named("Barrow Fair")).log.changes
  expect changes.map(change => (change.position + 1, change.tick))
    == [(3, 3574), (1, 4189), (4, 4821)]
}

test "of layers that are equally spent, Gran changes the upper one" {
  changes = ridden_by_gran(plan_named("Second Helpings")).log.changes
  expect changes.map(change => change.position + 1) == [1, 2, 3]
}

// Of all the surprise mixes, this is the one at which a search took longest to beat her.
test "Gran can be beaten at five layers of crab apples, though only just" {
  expect beats_gran(Market(Plan { ..surprise(1), stack: List.filled(5, crab) }), 360, 220)
}
