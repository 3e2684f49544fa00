import random
import ./layer { Layer, Recipe }
import ./market { Plan }
import ./season

fn first_market() -> Market { Market(season.plans[0]) }

// Plays to the end, pedaling for `on` tenths of a second and then resting for `off`.
fn played(on: Int, off: Int) -> Round {
  var round = Round(first_market(), :player)
  while round.outcome() is none { round.advance(100, round.ticks / 10 % (on + off) < on) }
  round
}

test "the game runs at the same speed on a fast screen and a slow one" {
  var fast = Round(first_market(), :player), slow = Round(first_market(), :player)
  for _ in 0..300 { fast.advance(7, true) }
  for _ in 0..60 { slow.advance(35, true) }
  expect fast.ticks == 210 and slow.ticks == 210
  expect fast.press.row == slow.press.row
}

test "a frame that comes a minute late moves the press by a tenth of a second" {
  var round = Round(first_market(), :player)
  round.advance(60_000, true)
  expect round.ticks == 10
}

test "however the frames are spaced, a cloth is red in at least 14 of them before it bursts" (
  gaps: List<u16>,
) {
  var round = Round(first_market(), :player), frame = 0, red_frames = 0
  is_hurried = each(false, true)
  while round.press.burst_count() == 0 {
    round.advance(gaps.get(frame) else 5000, true, is_hurried: is_hurried)
    frame += 1
    if round.press.layers[0].cloth.is_tearing() { red_frames += 1 }
  }

  expect red_frames >= 14
}

test "a hurried round runs at twice the speed, on a fast screen and a slow one" {
  frame_ms = each(1, 7, 35, 50, 100)
  var round = Round(first_market(), :player)
  for _ in 0..700 / frame_ms { round.advance(frame_ms, true, is_hurried: true) }
  expect round.ticks == 140
}

test "a hurried frame that comes a minute late moves the press by a fifth of a second" {
  var round = Round(first_market(), :player)
  round.advance(60_000, true, is_hurried: true)
  expect round.ticks == 20
}

test "Hurry leaves the warning its real second and a half, and takes up again after the burst" {
  var round = Round(first_market(), :player), red_ms = 0, lost_ms = 0
  is_hurried = each(false, true)
  while round.outcome() is none {
    if round.press.is_tearing() { red_ms += 1 }
    if round.press.burst_count() > 0 { lost_ms += 1 }
    round.advance(1, true, is_hurried: is_hurried)
  }

  // The first of the 150 ticks is over when the cloth turns red.
  expect red_ms == 1490 and lost_ms == (if is_hurried { 1000 } else { 2000 })
  expect round.ticks == 612 and figures(round) == [49_017, 11_913, 14_070]
}

test "someone who never pedals is too late" {
  round = played(0, 1)
  expect round.outcome() == :too_late and round.seconds_left() == 0 and round.stars() == 0
}

test "someone who never rests spills too much, and needn't wait for the market to hear it" {
  round = played(1, 0)
  expect round.outcome() == :spilled_too_much and round.stars() == 0
  expect round.press.spilled == 14_070 and round.ticks == 612
}

test "the stars are for a full row, a clear one and a quick one" {
  expect played(34, 25).stars() == 1
  expect played(20, 35).stars() == 2
  expect played(25, 20).stars() == 3
}

test "Gran ignores the button, and takes just as long as she did in her rehearsal" {
  var round = Round(first_market(), :gran)
  is_hurried = each(false, true)
  while round.outcome() is none { round.advance(16, true, is_hurried: is_hurried) }
  expect round.outcome() == :filled and round.ticks == round.market.gran_ticks
}

// Plays a market of the season to its end. `is_held` is told how many ticks have gone.
fn played_at(name: Str, is_held: fn(Int) -> Bool) -> Round {
  plan = season.plans.first_where(plan => plan.name == name) else panic("there's no such market")
  var round = Round(Market(plan), :player)
  while round.outcome() is none { round.advance(tick_ms, is_held(round.ticks)) }
  round
}

// The drops in the pulp, bottled and spilled.
fn figures(round: Round) -> List<Int> {
  [round.press.drops_in_pulp(), round.press.row.drops(), round.press.spilled]
}

test "a round ends two seconds after its cloths all burst, though little has reached the floor" {
  round = played_at("First Pressing", tick => tick < 430)
  expect round.ticks == 612 and round.seconds_left() == 31
  expect round.outcome() == :spilled_too_much and round.stars() == 0
  expect figures(round) == [56_985, 11_913, 6102]
}

test "the pedal still works in those two seconds, and doesn't shorten them" {
  round = played_at("First Pressing", _ => true)
  expect round.ticks == 612 and round.outcome() == :spilled_too_much and round.stars() == 0
  expect figures(round) == [49_017, 11_913, 14_070]
}

test "the two seconds start at the burst that puts the order out of reach, and not at the first" {
  round = played_at("Harvest Home", tick => tick < 410)
  expect round.ticks == 602 and round.outcome() == :spilled_too_much
  expect figures(round) == [97_179, 20_472, 9349] and round.press.burst_count() == 3
}

test "with two cloths burst and enough in the others, the round goes on until the market opens" {
  round = played_at("Rag Market", tick => tick < 370)
  expect round.ticks == 4800 and round.outcome() == :too_late
  expect figures(round) == [50_742, 16_441, 28_817] and round.press.burst_count() == 2
}

test "a market that opens within the two seconds ends the round, which is still lost to the floor" {
  round = played_at("First Pressing", tick => tick < 10 or tick >= 3200)
  expect round.ticks == 3700 and round.outcome() == :spilled_too_much
  expect figures(round) == [59_226, 11_949, 3825]
}

// The tick at which a round should end, and how. It's a slow model, which counts the drops itself.
fn expected_end(market: Market, is_held: fn(Int) -> Bool) -> (Int, Outcome) {
  var press = Press(market.plan.stack, market.bottle_count), ticks = 0, hopeless_ticks = 0
  order = market.bottle_count * 10_000
  loop {
    var usable = press.row.drops()
    for layer in press.layers {
      if not layer.cloth.is_burst() { usable += layer.pulp.drops() }
    }

    if press.row.drops() == order { return (ticks, :filled) }
    if usable < order {
      if hopeless_ticks == 200 or ticks == market.opening_tick { return (ticks, :spilled_too_much) }
      hopeless_ticks += 1
    }

    if ticks == market.opening_tick { return (ticks, :too_late) }
    press.tick(is_held(ticks))
    ticks += 1
  }
}

fn market_of(
  stack: [Recipe],
  bottle_count: Size,
  opening_tick: Size,
  cart: [Recipe] = [],
) -> Market {
  plan = Plan { name: "Test", advice: "", stack, cart, seconds: 0, allowance: 0 }
  Market { plan, bottle_count, gran_ticks: 0, gran_log: Logbook {}, opening_tick }
}

// A seed spreads the cases evenly. Generated numbers lean toward strokes too short to burst a
// cloth.
test "a round ends when and how the model says, whatever the mix, order, rhythm and frame rate" (
  seed: u32,
) {
  set_time_limit(2m)
  var rng = random.new(seed)
  market = market_of(season.surprise(seed).stack, 1 + rng.below(12), rng.below(2000))
  (on, off, frame) = (100 + rng.below(500), rng.below(1000), 1 + rng.below(10))

  var round = Round(market, :player)
  while round.outcome() is none {
    round.advance(frame * tick_ms, round.ticks % (on + off) < on)
  }

  // The button is only looked at when a frame begins.
  (ticks, outcome) = expected_end(market, tick => (tick - tick % frame) % (on + off) < on)
  expect round.ticks == ticks and round.outcome() == outcome
}

test "an order for every last drop is within reach, and one for more is lost from the start" {
  for (bottle_count, ticks, outcome) in [(5, 900, Outcome.too_late), (6, 200, :spilled_too_much)] {
    stack = [Recipe { apple: :pippin }, Recipe { apple: :pippin }]
    var round = Round(market_of(stack, bottle_count, 900), :player)
    while round.outcome() is none { round.advance(100, round.ticks < 200) }
    expect round.ticks == ticks and round.outcome() == outcome
  }
}

// Plays a market up to a tick, or to its end. `marks` has the tick and the number of each press.
fn marked_at(name: Str, until: Int, marks: [(Int, Int)], is_held: fn(Int) -> Bool) -> Round {
  plan = season.plans.first_where(plan => plan.name == name) else panic("there's no such market")
  var round = Round(Market(plan), :player)
  while round.outcome() is none and round.ticks < until {
    for (tick, number) in marks {
      if tick == round.ticks { round.toggle_mark(number - 1) }
    }

    round.advance(tick_ms, is_held(round.ticks))
  }

  round
}

fn change_ticks(round: Round) -> List<Int> { round.log.changes.map(change => Int(change.tick)) }

test "a change begins when the load has gone, and a push in it takes hold at its end" {
  for (until, load, drops) in [
    (400, 0, [140_334, 12_888, 21_778]), (480, 0, [140_334, 12_888, 21_778]),
    (481, 28, [140_334, 12_888, 21_778]), (800, 0, [130_851, 22_371, 21_778]),
  ] {
    round = marked_at("Second Helpings", until, [(100, 2)], tick => tick < 200 or 350 <= tick < 680)
    expect change_ticks(round) == [280] and round.press.load == load and figures(round) == drops
  }
}

test "a second change follows straight on from the first, though the pedal is held" {
  for (until, load) in [(600, 0), (610, 0), (611, 28)] {
    round = marked_at("First Frost", until, [(100, 3), (300, 1)], tick => not (150 <= tick < 300))
    expect change_ticks(round) == [210, 410] and round.press.load == load
    expect figures(round) == [128_166, 8716, 46_118]
  }
}

test "throwing out too much loses the round two seconds after that change begins" {
  round = marked_at("Second Helpings", 9000, [(100, 1), (900, 1)], tick => tick < 430)
  expect change_ticks(round) == [573, 900]
  expect round.ticks == 1100 and round.outcome() == :spilled_too_much
}

test "one rhythm is too slow at Second Helpings, and wins three stars with three changes" {
  unchanged = marked_at("Second Helpings", 9000, [], tick => tick % 370 < 220)
  expect unchanged.outcome() == :too_late and unchanged.ticks == 8200
  expect unchanged.press.row.drops() == 68_116

  marks = [(1900, 1), (2300, 2), (2700, 3), (3000, 4)]
  round = marked_at("Second Helpings", 9000, marks, tick => tick % 370 < 220)
  expect change_ticks(round) == [2158, 2358, 2898] and round.press.mark is none
  expect round.ticks == 5398 and round.stars() == 3 and figures(round) == [51_900, 80_000, 43_100]
}

test "nobody can mark a layer for Gran, or once the round is over" {
  var grans = Round(Market(season.plans[8]), :gran)
  var over = marked_at("Second Helpings", 9000, [], _ => false)
  grans.toggle_mark(0)
  over.toggle_mark(0)
  expect grans.press.mark is none and over.press.mark is none
}

// A slow model of a round with a cart, from the ticket's words. It shares only Layer with the game.
type Model {
  layers: List<Layer>,
  cart: List<Layer>,
  order: Int,
  ends_at: Int,
  now: Int = 0,
  load: Int = 0,
  bottled: Int = 0,
  spilled: Int = 0,
  mark: Int? = none,
  last_changed: Int = 0,
  change_ends_at: Int = 0,
}

fn Model.press_key(edit self, position: Int) {
  if @cart.is_empty() or position >= @layers.size { return }
  if @now < @change_ends_at and position == @last_changed { return }
  @mark = if @mark == position { none } else { position }
}

fn Model.is_lost(self) -> Bool {
  whole = (@layers + @cart).filter(layer => not layer.cloth.is_burst())
  @bottled + whole.sum(layer => layer.pulp.drops()) < @order
}

fn Model.tick(edit self, is_held: Bool) {
  if @mark is some(position) and @load == 0 and @now >= @change_ends_at {
    @spilled += @layers[position].pulp.drops()
    @layers[position] = @cart.remove(0)
    @last_changed = position
    @change_ends_at = @now + 200
    @mark = none
  }

  if @is_lost() { @ends_at = min(@ends_at, @now + 200) }
  @load = if is_held and @now >= @change_ends_at {
    min(@load + 28, 10_000)
  } else {
    max(@load - 70, 0)
  }

  for edit layer in @layers {
    escaped = layer.squeeze(@load)
    kept = if layer.cloth.is_burst() { 0 } else { min(escaped, @order - @bottled) }
    @bottled += kept
    @spilled += escaped - kept
  }

  @now += 1
  if @is_lost() { @ends_at = min(@ends_at, @now + 200) }
  if @bottled == @order { @ends_at = @now }
}

// Plays 10 ms of real time.
fn Model.wait(edit self, is_held: Bool, is_hurried: Bool) {
  if @now < @ends_at { @tick(is_held) }
  is_red = @layers.any(layer => 0 < layer.cloth.ticks_over < 150)
  if @now < @ends_at and is_hurried and not is_red { @tick(is_held) }
}

test "a round with a cart agrees with the model in every frame, whatever is marked or hurried" (
  seed: u32,
) {
  set_time_limit(2m)
  var rng = random.new(seed)
  (stack, cart) =
    (season.surprise(seed).stack, season.surprise(Int(seed) + 1).stack[..rng.below(5)])
  market = market_of(stack, 1 + rng.below(16), 1 + rng.below(2500), cart: cart)
  (on, off, rarity) = (50 + rng.below(450), rng.below(500), 1 + rng.below(60))
  uses_hurry = each(false, true)

  var round = Round(market, :player)
  var model = Model {
    layers: stack.map(recipe => Layer(recipe)),
    cart: cart.map(recipe => Layer(recipe)),
    order: market.bottle_count * 10_000,
    ends_at: market.opening_tick,
  }

  while round.outcome() is none {
    if rng.below(rarity) == 0 {
      position = rng.below(6)
      round.toggle_mark(position)
      model.press_key(position)
    }

    (frame, is_held) = (rng.below(11), round.ticks % (on + off) < on)
    is_hurried = uses_hurry and rng.below(4) > 0
    round.advance(frame * tick_ms, is_held, is_hurried: is_hurried)
    for _ in 0..frame { model.wait(is_held, is_hurried) }

    in_pulp = (model.layers + model.cart).sum(layer => layer.pulp.drops())
    expect figures(round) == [in_pulp, model.bottled, model.spilled]
    expect round.press.layers.map(layer => (layer.pulp, layer.cloth.weave, layer.cloth.ticks_over))
      == model.layers.map(layer => (layer.pulp, layer.cloth.weave, layer.cloth.ticks_over))
    expect round.press.load == model.load and round.press.mark == model.mark
    expect (round.outcome() is none) == (model.now < model.ends_at)
  }

  expect round.ticks == model.ends_at and (round.outcome() == :spilled_too_much) == model.is_lost()
}

test "the same pushes and marks by the round's clock end the same way, hurried or not" (seed: u32) {
  set_time_limit(2m)
  var rng = random.new(seed)
  plan = season.plans[8 + rng.below(4)]
  market = market_of(plan.stack, 1 + rng.below(4), 1 + rng.below(2500), cart: plan.cart)
  (on, off) = (50 + rng.below(450), rng.below(500))

  var hurried = Round(market, :player), usual = Round(market, :player)
  while hurried.outcome() is none {
    if rng.below(40) == 0 {
      position = rng.below(4)
      hurried.toggle_mark(position)
      usual.toggle_mark(position)
    }

    is_held = hurried.ticks % (on + off) < on
    hurried.advance(rng.below(130), is_held, is_hurried: rng.below(4) > 0)
    for _ in 0..hurried.ticks - usual.ticks { usual.advance(tick_ms, is_held) }
    expect figures(hurried) == figures(usual)
  }

  expect hurried.outcome() == usual.outcome() and hurried.ticks == usual.ticks
  expect hurried.stars() == usual.stars() and hurried.log == usual.log
}
