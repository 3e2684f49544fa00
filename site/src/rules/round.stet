// One attempt at a market. It turns the screen's frames into ticks, and decides how things ended.
import ./bottles { drops_per_bottle }
import ./gran
import ./level { tick_ms, ticks_per_second }
import ./logbook { Logbook }
import ./market { Market }
import ./press { Press }

// A beat is 10 ms of real time. It plays one tick, or two in a hurry. However late a frame is, no
// more than this many are played before the press is drawn again. That's what stops a cloth from
// going over its limit and bursting unseen, between two frames.
const most_beats_a_frame = 10

// Any more real time than this in one frame is dropped.
pub const longest_frame_ms = most_beats_a_frame * tick_ms

// A lost round goes on for this long, so that the player sees the burst and the spill.
const ticks_to_see_the_spill = 2 * ticks_per_second

pub type Rider = player | gran
pub type Outcome = filled | too_late | spilled_too_much
pub type Stars = Int where 0 <= it <= 3

pub type Round {
  pub readonly market: Market,
  pub readonly rider: Rider,
  pub readonly press: Press,
  pub readonly ticks: Size = 0,
  pub readonly is_pedaling: Bool = false,
  pub readonly log: Logbook = Logbook {},
  // Real time that has passed, but doesn't yet make a whole beat.
  spare_ms: Size = 0,
  // The tick at which the order went out of reach.
  lost_at: Size?,
}
  claim @ticks <= @market.opening_tick
  claim @spare_ms < 10
  claim @press.row.bottles.size == @market.bottle_count
  // Each change took one layer from the front of the cart, so none has left it twice.
  claim @log.changes.size <= @market.plan.cart.size
    and @press.cart == @market.plan.cart[@log.changes.size..]
  // Nobody plays on for more than two seconds at an order that's out of reach.
  claim (@lost_at is none) == @press.holds_enough()
  claim if @lost_at is some(lost_at) { 0 <= (@ticks - lost_at) * tick_ms <= 2000 }
  // A round that has been given up for lost never has a full row.
  claim @lost_at is none or not @press.row.is_full()

pub fn Round.new(market: Market, rider: Rider) -> Round {
  press = Press(market.plan.stack, market.bottle_count, cart: market.plan.cart)
  Round { market, rider, lost_at: when_lost(press, 0, earlier: none), press }
}

// What `lost_at` has to be once the press has moved. A loss keeps the tick that it began at.
fn when_lost(press: Press, now: Size, earlier: Size?) -> Size? {
  if not press.is_order_in_reach() and earlier is none { now } else { earlier }
}

// Returns none while the round is still going.
pub fn Round.outcome(self) -> Outcome? {
  claim (result == :filled) == @press.row.is_full()

  // While the order is within reach, only a full row or the market's opening ends the round.
  claim if @press.holds_enough() and not @press.row.is_full() {
    if @ticks < @market.opening_tick { result is none } else { result == :too_late }
  }

  // Once it isn't, the round is lost two seconds later, or when the market opens if that's sooner.
  claim if @lost_at is some(lost_at) {
    is_time_up = (@ticks - lost_at) * tick_ms == 2000 or @ticks == @market.opening_tick
    if is_time_up { result == :spilled_too_much } else { result is none }
  }

  if @press.row.is_full() { return :filled }
  has_opened = @ticks >= @market.opening_tick
  if @lost_at is some(lost_at) and (has_opened or @ticks - lost_at >= ticks_to_see_the_spill) {
    return :spilled_too_much
  }

  if has_opened { :too_late } else { none }
}

pub fn Round.seconds_left(self) -> Int {
  (@market.opening_tick - @ticks).ceil_div(ticks_per_second)
}

// The first star is for filling the row, the second for keeping it clear, and the third for doing
// both faster than Gran.
pub fn Round.stars(self) -> Stars {
  claim (result >= 1) == every bottle in @press.row.bottles { bottle.drops == drops_per_bottle }
  claim (result >= 2)
    == every bottle in @press.row.bottles { bottle.is_full() and bottle.is_clear() }
  claim (result == 3) == (result >= 2 and @ticks < @market.gran_ticks)

  if not @press.row.is_full() { return 0 }
  if @press.row.bottles.any(bottle => not bottle.is_clear()) { return 1 }
  if @ticks < @market.gran_ticks { 3 } else { 2 }
}

// Whether the player could mark a layer now.
pub fn Round.can_mark(self, position: Size) -> Bool {
  @rider == :player and @outcome() is none and @press.can_mark(position)
}

pub fn Round.toggle_mark(edit self, position: Size) {
  claim identical(self, Round { ..old self, press: @press })
  claim identical(@press.layers, old @press.layers) and @press.load == old @press.load
  claim if @rider == :gran or old @outcome() is not none { identical(self, old self) }

  if @can_mark(position) { @press.toggle_mark(position) }
}

// The real time that the round has been given so far, if it has never been hurried.
pub spec fn Round.played_ms(self) -> Int { @ticks * 10 + @spare_ms }

// The round after some more ticks by its own clock. Real time, frames and Hurry don't come into it.
spec fn Round.after_ticks(self, count: Int, is_button_held: Bool) -> Round {
  decreases count

  if count <= 0 { return self }
  @after_ticks(count - 1, is_button_held).after_tick(is_button_held)
}

// This is only for `after_ticks`, since a spec function can't call `play_tick` itself.
fn Round.after_tick(self, is_button_held: Bool) -> Round {
  var round = self
  if round.outcome() is none { round.play_tick(is_button_held) }
  round
}

// It makes no difference where one frame ends and the next begins.
pub proof fn frames_add_up(round: Round, first: Size, second: Size, is_button_held: Bool) {
  claim identical(
    round.after_ticks(first, is_button_held).after_ticks(second, is_button_held),
    round.after_ticks(first + second, is_button_held),
  )

  if second > 0 { frames_add_up(round, first, second - 1, is_button_held) }
}

// A red cloth is a warning, and the player needs real time to see it and let go.
pub fn Round.can_hurry(self) -> Bool { @outcome() is none and not @press.is_tearing() }

// The whole beats that a frame has for the round, with the time that was left over from the last.
spec fn Round.beats_in(self, elapsed_ms: Int) -> Int { (@spare_ms + min(elapsed_ms, 100)) / 10 }

// How a frame may move the round's clock.
spec fn keeps_time(before: Round, after: Round, elapsed_ms: Int, is_hurried: Bool) -> Bool {
  (beats, ticks) = (before.beats_in(elapsed_ms), after.ticks - before.ticks)
  (played_ms, is_going) = (after.played_ms() - before.played_ms(), after.outcome() is none)

  // With Hurry off a tick takes 10 ms of real time, however fast the screen is. Nor does the game
  // fall behind at ten frames a second or more.
  (is_hurried or played_ms <= elapsed_ms)
    and (is_hurried or not is_going or played_ms == min(elapsed_ms, 100))
    // Hurry never slows the round, and at most doubles its speed.
    and (not is_going or ticks >= beats)
    and ticks <= 2 * beats
    // No time is lost or gained by turning it on or off.
    and beats * 10 + after.spare_ms - before.spare_ms == min(elapsed_ms, 100)
}

// Whether no cloth's count of ticks over its limit has gone up by more than `most`.
spec fn counts_rise_by_at_most(before: Press, after: Press, most: Int) -> Bool {
  every i, layer in after.layers {
    layer.cloth.ticks_over - before.layers[i].cloth.ticks_over <= most
  }
}

// Nobody is taken by surprise. A cloth that bursts was already red, and had been over its limit for
// at least 1.4 seconds.
spec fn bursts_only_after_warning(before: Press, after: Press) -> Bool {
  every i, layer in before.layers {
    if after.layers[i].cloth.is_burst() and not layer.cloth.is_burst() {
      layer.cloth.is_tearing() and layer.cloth.ticks_over * tick_ms >= 1400
    }
  }
}

// The player never loses a layer that they haven't marked. No mark appears by itself, no layer
// leaves the cart without one, and a change is of the marked layer unless it had already begun.
spec fn keeps_to_the_mark(before: Press, after: Press) -> Bool {
  (after.mark is none or after.mark == before.mark)
    and (before.mark is not none or after.cart == before.cart)
    and (after.change is none
      or after.change?.position == before.mark
      or after.change?.position == before.change?.position)
}

// Plays the time between one frame and the next.
pub fn Round.advance(edit self, elapsed_ms: Size, is_button_held: Bool, is_hurried: Bool = false) {
  claim @press.starting_drops == old @press.starting_drops
  claim @press.layers.size == old @press.layers.size
  claim keeps_time(old self, self, elapsed_ms, is_hurried)
  claim if @rider == :player { keeps_to_the_mark(old @press, @press) }

  // Hurry changes how many ticks are played, and nothing about them.
  spec start = Round { ..old self, spare_ms: 0 }
  claim identical(
    Round { ..self, spare_ms: 0 },
    start.after_ticks(@ticks - old @ticks, is_button_held),
  )

  // Nothing shortens a warning. Each step of a cloth's count takes both a tick and a beat.
  claim counts_rise_by_at_most(old @press, @press, @ticks - old @ticks)
  claim counts_rise_by_at_most(old @press, @press, (old self).beats_in(elapsed_ms))
  claim bursts_only_after_warning(old @press, @press)

  // The two seconds never start again, and once a round is over, its result stands.
  claim if old @lost_at is not none { @lost_at == old @lost_at }
  claim if old @outcome() is not none { identical(@press, old @press) and @ticks == old @ticks }

  // No tick can depend on what's left over, since that's put back only at the end.
  due_ms = @spare_ms + min(elapsed_ms, longest_frame_ms)
  @spare_ms = 0
  for beat in 0..due_ms / tick_ms {
    invariant beat <= @ticks - old @ticks <= (if is_hurried { 2 * beat } else { beat })
    invariant identical(self, start.after_ticks(@ticks - old @ticks, is_button_held))
    invariant counts_rise_by_at_most(old @press, @press, beat)

    if @outcome() is not none { break }
    @play_tick(is_button_held)
    prove identical(self, start.after_ticks(@ticks - old @ticks, is_button_held))
    if is_hurried and @can_hurry() { @play_tick(is_button_held) }
  }

  @spare_ms = due_ms % tick_ms
}

// Plays one whole tick, which is the same in a hurry as at any other time.
fn Round.play_tick(edit self, is_button_held: Bool) {
  require @outcome() is none

  claim @ticks == old @ticks + 1 and @spare_ms == old @spare_ms and @rider == old @rider
  claim @press.starting_drops == old @press.starting_drops
  claim if old @lost_at is not none { @lost_at == old @lost_at }
  claim @press.layers.size == old @press.layers.size
  claim counts_rise_by_at_most(old @press, @press, 1)
  claim if @rider == :player { keeps_to_the_mark(old @press, @press) }

  // This is why a beat's second tick can start a warning, but never adds to one.
  claim every i, layer in @press.layers {
    if not old @press.is_tearing() and not (old @press.layers)[i].cloth.is_burst() {
      layer.cloth.ticks_over <= 1
    }
  }

  @begin_change()
  @pedal_or_rest(is_button_held)
}

// A change begins between two ticks, and takes no time to throw out the old layer.
fn Round.begin_change(edit self) {
  require @outcome() is none

  // If that puts the order out of reach, the two seconds start at once.
  claim if old @press.holds_enough() and not @press.holds_enough() { @lost_at == @ticks }

  if not @press.begin_change() { return }
  @lost_at = when_lost(@press, @ticks, earlier: @lost_at)
  @log.note_change(@ticks, @press.change else panic("a change has just begun"))
}

// The rest of a tick, in which the press runs and the clock moves on.
fn Round.pedal_or_rest(edit self, is_button_held: Bool) {
  require @outcome() is none

  // The two seconds start at the very tick that puts the order out of reach.
  claim if old @press.holds_enough() and not @press.holds_enough() { @lost_at == @ticks }

  @is_pedaling = match @rider {
    :player => is_button_held and @press.change is none
    :gran => gran.ride(edit @press, @is_pedaling)
  }

  @press.tick(@is_pedaling)
  @ticks += 1
  @lost_at = when_lost(@press, @ticks, earlier: @lost_at)
  @log.note(@ticks, @press, @is_pedaling)
}
