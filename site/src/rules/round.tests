import random
import ./layer { Layer, Recipe }
import ./market { Plan }
import ./playing { market_named, plans_with_a_cart, play }
import ./season

fn first_market() -> Market { market_named("First Pressing") }

test "the game runs at the same speed on a fast screen and a slow one" {
  var fast = Round(first_market(), :player), slow = Round(first_market(), :player)
  for _ in 0..300 { fast.advance(7, true) }
  for _ in 0..60 { slow.advance(35, true) }
  expect fast.ticks == 210 and slow.ticks == 210
  expect fast.press.row == slow.press.row
}

test "a frame that comes a minute late moves the press by a tenth of a second" {
  var round = Round(first_market(), :player)
  round.advance(60_000, true)
  expect round.ticks == 10
}

test "however the frames are spaced, a cloth is red in at least 14 of them before it bursts" (
  gaps: List<u16>,
) {
  var round = Round(first_market(), :player), frame = 0, red_frames = 0
  is_hurried = each(false, true)
  while round.press.burst_count() == 0 {
    round.advance(gaps.get(frame) else 5000, true, is_hurried: is_hurried)
    frame += 1
    if round.press.layers[0].cloth.is_tearing() { red_frames += 1 }
  }

  expect red_frames >= 14
}

test "a hurried round runs at twice the speed, on a fast screen and a slow one" {
  frame_ms = each(1, 7, 35, 50, 100)
  var round = Round(first_market(), :player)
  for _ in 0..700 / frame_ms { round.advance(frame_ms, true, is_hurried: true) }
  expect round.ticks == 140
}

test "a hurried frame that comes a minute late moves the press by a fifth of a second" {
  var round = Round(first_market(), :player)
  round.advance(60_000, true, is_hurried: true)
  expect round.ticks == 20
}

test "Hurry leaves the warning its real second and a half, and takes up again after the burst" {
  var round = Round(first_market(), :player), red_ms = 0, lost_ms = 0
  is_hurried = each(false, true)
  while round.outcome() is none {
    if round.press.is_tearing() { red_ms += 1 }
    if round.press.burst_count() > 0 { lost_ms += 1 }
    round.advance(1, true, is_hurried: is_hurried)
  }

  // The first of the 150 ticks is over when the cloth turns red.
  expect red_ms == 1490 and lost_ms == (if is_hurried { 1000 } else { 2000 })
  expect round.ticks == 612 and drops_of(round) == [49_017, 11_913, 14_070]
}

test "someone who never pedals is too late" {
  round = play(first_market(), _ => false, frame_ms: 100)
  expect round.outcome() == :too_late and round.seconds_left() == 0 and round.stars() == 0
}

test "someone who never rests spills too much, and needn't wait for the market to hear it" {
  round = play(first_market(), _ => true, frame_ms: 100)
  expect round.outcome() == :spilled_too_much and round.stars() == 0
  expect round.press.spilled == 14_070 and round.ticks == 612
}

test "the stars are for a full row, a clear one and a quick one" {
  for (on, off, stars) in [(340, 250, 1), (200, 350, 2), (250, 200, 3)] {
    expect play(first_market(), tick => tick % (on + off) < on, frame_ms: 100).stars() == stars
  }
}

test "Gran ignores the button, and takes just as long as she did in her rehearsal" {
  var round = Round(first_market(), :gran)
  is_hurried = each(false, true)
  while round.outcome() is none { round.advance(16, true, is_hurried: is_hurried) }
  expect round.outcome() == :filled and round.ticks == round.market.gran_ticks
}

// The drops in the pulp, bottled and spilled.
fn drops_of(round: Round) -> List<Int> {
  [round.press.drops_in_pulp(), round.press.row.drops(), round.press.spilled]
}

test "a round ends two seconds after its cloths all burst, though little has reached the floor" {
  round = play(first_market(), tick => tick < 430)
  expect round.ticks == 612 and round.seconds_left() == 31
  expect round.outcome() == :spilled_too_much and round.stars() == 0
  expect drops_of(round) == [56_985, 11_913, 6102]
}

test "the pedal still works in those two seconds, and doesn't shorten them" {
  round = play(first_market(), _ => true)
  expect round.ticks == 612 and round.outcome() == :spilled_too_much and round.stars() == 0
  expect drops_of(round) == [49_017, 11_913, 14_070]
}

test "the two seconds start at the burst that puts the order out of reach, and not at the first" {
  round = play(market_named("Harvest Home"), tick => tick < 410)
  expect round.ticks == 602 and round.outcome() == :spilled_too_much
  expect drops_of(round) == [97_179, 20_472, 9349] and round.press.burst_count() == 3
}

test "with two cloths burst and enough in the others, the round goes on until the market opens" {
  round = play(market_named("Rag Market"), tick => tick < 370)
  expect round.ticks == 4800 and round.outcome() == :too_late
  expect drops_of(round) == [50_742, 16_441, 28_817] and round.press.burst_count() == 2
}

test "a market that opens within the two seconds ends the round, which is still lost to the floor" {
  round = play(first_market(), tick => tick < 10 or tick >= 3200)
  expect round.ticks == 3700 and round.outcome() == :spilled_too_much
  expect drops_of(round) == [59_226, 11_949, 3825]
}

// The tick at which a round should end, and how. It's a slow model, which counts the drops itself.
fn expected_end(market: Market, is_held: fn(Int) -> Bool) -> (Int, Outcome) {
  var press = Press(market.plan.stack, market.bottle_count), ticks = 0, hopeless_ticks = 0
  order = market.bottle_count * 10_000
  loop {
    var usable = press.row.drops()
    for layer in press.layers {
      if not layer.cloth.is_burst() { usable += layer.pulp.drops() }
    }

    if press.row.drops() == order { return (ticks, :filled) }
    if usable < order {
      if hopeless_ticks == 200 or ticks == market.opening_tick { return (ticks, :spilled_too_much) }
      hopeless_ticks += 1
    }

    if ticks == market.opening_tick { return (ticks, :too_late) }
    press.tick(is_held(ticks))
    ticks += 1
  }
}

fn market_of(
  stack: [Recipe],
  bottle_count: Size,
  opening_tick: Size,
  cart: [Recipe] = [],
) -> Market {
  plan = Plan { name: "Test", advice: "", stack, cart, seconds: 0, allowance: 0 }
  Market { plan, bottle_count, gran_ticks: 0, gran_log: Logbook {}, opening_tick }
}

// A seed spreads the cases evenly. Generated numbers lean toward strokes too short to burst a
// cloth.
test "a round ends when and how the model says, whatever the mix, order, rhythm and frame rate" (
  seed: u32,
) {
  set_time_limit(2m)
  var rng = random.new(seed)
  market = market_of(season.surprise(seed).stack, 1 + rng.below(12), rng.below(2000))
  (on, off, frame) = (100 + rng.below(500), rng.below(1000), 1 + rng.below(10))

  round = play(market, tick => tick % (on + off) < on, frame_ms: frame * tick_ms)

  // The button is only looked at when a frame begins.
  (ticks, outcome) = expected_end(market, tick => (tick - tick % frame) % (on + off) < on)
  expect round.ticks == ticks and round.outcome() == outcome
}

test "an order for every last drop is within reach, and one for more is lost from the start" {
  for (bottle_count, ticks, outcome) in [(5, 900, Outcome.too_late), (6, 200, :spilled_too_much)] {
    stack = [Recipe { apple: :pippin }, Recipe { apple: :pippin }]
    round = play(market_of(stack, bottle_count, 900), tick => tick < 200, frame_ms: 100)
    expect round.ticks == ticks and round.outcome() == outcome
  }
}

fn change_ticks(round: Round) -> List<Int> { round.log.changes.map(change => Int(change.tick)) }

test "a change begins when the load has gone, and a push in it takes hold at its end" {
  market = market_named("Second Helpings")
  for (until, load, drops) in [
    (400, 0, [140_334, 12_888, 21_778]), (480, 0, [140_334, 12_888, 21_778]),
    (481, 28, [140_334, 12_888, 21_778]), (800, 0, [130_851, 22_371, 21_778]),
  ] {
    round = play(market, tick => tick < 200 or 350 <= tick < 680, marks: [(100, 2)], until: until)
    expect change_ticks(round) == [280] and round.press.load == load and drops_of(round) == drops
  }
}

test "a second change follows straight on from the first, though the pedal is held" {
  market = market_named("First Frost")
  for (until, load) in [(600, 0), (610, 0), (611, 28)] {
    round = play(market, tick => not (150 <= tick < 300), marks: [(100, 3), (300, 1)], until: until)
    expect change_ticks(round) == [210, 410] and round.press.load == load
    expect drops_of(round) == [128_166, 8716, 46_118]
  }
}

test "throwing out too much loses the round two seconds after that change begins" {
  round = play(market_named("Second Helpings"), tick => tick < 430, marks: [(100, 1), (900, 1)])
  expect change_ticks(round) == [573, 900]
  expect round.ticks == 1100 and round.outcome() == :spilled_too_much
}

test "one rhythm is too slow at Second Helpings, and wins three stars with three changes" {
  market = market_named("Second Helpings")
  unchanged = play(market, tick => tick % 370 < 220)
  expect unchanged.outcome() == :too_late and unchanged.ticks == 8200
  expect unchanged.press.row.drops() == 68_116

  marks = [(1900, 1), (2300, 2), (2700, 3), (3000, 4)]
  round = play(market, tick => tick % 370 < 220, marks: marks)
  expect change_ticks(round) == [2158, 2358, 2898] and round.press.mark is none
  expect round.ticks == 5398 and round.stars() == 3 and drops_of(round) == [51_900, 80_000, 43_100]
}

test "nobody can mark a layer for Gran, or once the round is over" {
  market = market_named("Second Helpings")
  var grans = Round(market, :gran), over = play(market, _ => false)
  grans.toggle_mark(0)
  over.toggle_mark(0)
  expect grans.press.mark is none and over.press.mark is none
}

// A slow model of a round with a cart, by README.md's rules. It shares only Layer with the game.
type Model {
  layers: List<Layer>,
  cart: List<Layer>,
  order: Int,
  ends_at: Int,
  now: Int = 0,
  load: Int = 0,
  bottled: Int = 0,
  spilled: Int = 0,
  mark: Int? = none,
  last_changed: Int = 0,
  change_ends_at: Int = 0,
}

fn Model.press_key(edit self, position: Int) {
  if @cart.is_empty() or position >= @layers.size { return }
  if @now < @change_ends_at and position == @last_changed { return }
  @mark = if @mark == position { none } else { position }
}

fn Model.is_lost(self) -> Bool {
  whole = (@layers + @cart).filter(layer => not layer.cloth.is_burst())
  @bottled + whole.sum(layer => layer.pulp.drops()) < @order
}

fn Model.tick(edit self, is_held: Bool) {
  if @mark is some(position) and @load == 0 and @now >= @change_ends_at {
    @spilled += @layers[position].pulp.drops()
    @layers[position] = @cart.remove(0)
    @last_changed = position
    @change_ends_at = @now + 200
    @mark = none
  }

  if @is_lost() { @ends_at = min(@ends_at, @now + 200) }
  @load = if is_held and @now >= @change_ends_at {
    min(@load + 28, 10_000)
  } else {
    max(@load - 70, 0)
  }

  for edit layer in @layers {
    escaped = layer.squeeze(@load)
    kept = if layer.cloth.is_burst() { 0 } else { min(escaped, @order - @bottled) }
    @bottled += kept
    @spilled += escaped - kept
  }

  @now += 1
  if @is_lost() { @ends_at = min(@ends_at, @now + 200) }
  if @bottled == @order { @ends_at = @now }
}

// Plays 10 ms of real time.
fn Model.wait(edit self, is_held: Bool, is_hurried: Bool) {
  if @now < @ends_at { @tick(is_held) }
  is_red = @layers.any(layer => 0 < layer.cloth.ticks_over < 150)
  if @now < @ends_at and is_hurried and not is_red { @tick(is_held) }
}

test "a round with a cart agrees with the model in every frame, whatever is marked or hurried" (
  seed: u32,
) {
  set_time_limit(2m)
  var rng = random.new(seed)
  (stack, cart) =
    (season.surprise(seed).stack, season.surprise(Int(seed) + 1).stack[..rng.below(5)])
  market = market_of(stack, 1 + rng.below(16), 1 + rng.below(2500), cart: cart)
  (on, off, rarity) = (50 + rng.below(450), rng.below(500), 1 + rng.below(60))
  uses_hurry = each(false, true)

  var round = Round(market, :player)
  var model = Model {
    layers: stack.map(recipe => Layer(recipe)),
    cart: cart.map(recipe => Layer(recipe)),
    order: market.bottle_count * 10_000,
    ends_at: market.opening_tick,
  }

  while round.outcome() is none {
    if rng.below(rarity) == 0 {
      position = rng.below(6)
      round.toggle_mark(position)
      model.press_key(position)
    }

    (frame, is_held) = (rng.below(11), round.ticks % (on + off) < on)
    is_hurried = uses_hurry and rng.below(4) > 0
    round.advance(frame * tick_ms, is_held, is_hurried: is_hurried)
    for _ in 0..frame { model.wait(is_held, is_hurried) }

    in_pulp = (model.layers + model.cart).sum(layer => layer.pulp.drops())
    expect drops_of(round) == [in_pulp, model.bottled, model.spilled]
    expect round.press.layers.map(layer => (layer.pulp, layer.cloth.weave, layer.cloth.ticks_over))
      == model.layers.map(layer => (layer.pulp, layer.cloth.weave, layer.cloth.ticks_over))
    expect round.press.load == model.load and round.press.mark == model.mark
    expect (round.outcome() is none) == (model.now < model.ends_at)
  }

  expect round.ticks == model.ends_at and (round.outcome() == :spilled_too_much) == model.is_lost()
}

test "the same pushes and marks by the round's clock end the same way, hurried or not" (seed: u32) {
  set_time_limit(2m)
  var rng = random.new(seed)
  plan = plans_with_a_cart[rng.below(plans_with_a_cart.size)]
  market = market_of(plan.stack, 1 + rng.below(4), 1 + rng.below(2500), cart: plan.cart)
  (on, off) = (50 + rng.below(450), rng.below(500))

  var hurried = Round(market, :player), usual = Round(market, :player)
  while hurried.outcome() is none {
    if rng.below(40) == 0 {
      position = rng.below(4)
      hurried.toggle_mark(position)
      usual.toggle_mark(position)
    }

    is_held = hurried.ticks % (on + off) < on
    hurried.advance(rng.below(130), is_held, is_hurried: rng.below(4) > 0)
    for _ in 0..hurried.ticks - usual.ticks { usual.advance(tick_ms, is_held) }
    expect drops_of(hurried) == drops_of(usual)
  }

  expect hurried.outcome() == usual.outcome() and hurried.ticks == usual.ticks
  expect hurried.stars() == usual.stars() and hurried.log == usual.log
}
