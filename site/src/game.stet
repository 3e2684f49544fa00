// The state of the page, and everything that can change it.
import storage
import ./cues
import ./rules/market { Market }
import ./rules/records { Best, Records }
import ./rules/round { Rider, Round, longest_frame_ms }
import ./rules/season
import ./scene/motion { Motion }
import ./sound

// The things that can hold the pedal down. It stays down until the last of them lets go.
pub type Hand = key(name: Text) | pointer(id: Int)

pub type Phase = ready | running | paused | over

// The phase that a round is in until it's over.
type Going = Phase where it != :over

// The usual notice of a failed save would lie over the game, so the result's card tells of it.
live saved = storage.slot("records", Records {}, shows_notice: false)
pub live records = @saved.value
pub live has_save_failed = @saved.has_failed

// The position of the market in the season, or none for a surprise mix.
pub var market_position: Size? = @records.place_in(season.plans)
pub var round = Round(Market(season.plans[@market_position else 0]), :player)
pub var motion = Motion(@round.press)
var hands = Set<Hand>()
var going: Going = :ready

// This outlasts a round, but isn't saved.
pub var is_hurried = false

pub live has_cart = @round.market.plan.has_cart()
pub live is_held = not @hands.is_empty()

pub live next_position: Size? = match @market_position {
  some(position) if position + 1 < season.plans.size => position + 1
  else => none
}

pub live phase: Phase = if @round.outcome() is none { @going } else { :over }

pub live is_player_riding = @phase == :running and @round.rider == :player
pub live is_player_finished = @phase == :over and @round.rider == :player
pub live is_pedaling = @phase == :running and @round.is_pedaling

fn set_up(market: Market, rider: Rider) {
  @round = Round(market, rider)
  @motion = Motion(@round.press)
  @hands = Set<Hand>()
  @going = :ready
}

pub fn start_over() { set_up(copy @round.market, :player) }

pub fn go_to(position: Size) {
  @market_position = position
  set_up(Market(season.plans[position]), :player)
}

pub fn go_to_surprise() {
  @market_position = none
  set_up(Market(season.surprise(Random.below(1_000_000_000))), :player)
}

// After the season's last market, there are only surprises.
pub fn go_to_next() {
  if @next_position is some(next) { go_to(next) } else { go_to_surprise() }
}

pub fn watch_gran() {
  set_up(copy @round.market, :gran)
  run()
}

fn run() {
  sound.wake()
  @going = :running
}

pub fn pause() {
  if @going == :running { @going = :paused }
  @hands = Set<Hand>()
}

pub fn toggle_pause() {
  if @phase == :paused { run() } else { pause() }
}

pub fn toggle_hurry() { @is_hurried = not @is_hurried }

// A key that's let go in another window is never reported, and nobody there can see the cloths.
task pause_when_away {
  // A test can only hide a tab, which sends both events, so it wouldn't miss one of them.
  claim before Window.wait_for(events) { events.has("blur") and events.has("visibilitychange") }
  claim before Window.wait_for(_) {
    after Window.wait_for(_) returned _ { pause called }
  }

  loop {
    await Window.wait_for(["blur", "visibilitychange"])
    pause()
  }
}

// A push on the pedal starts the clock, ends a pause, or takes the bicycle back from Gran.
pub fn hold(hand: Hand) {
  if @round.rider == :gran { start_over() }
  @hands.add(hand)
  run()
}

pub fn release(hand: Hand) {
  if @hands.swap_remove(hand) { sound.wake() }
}

pub fn can_mark(position: Size) -> Bool { @is_player_riding and @round.can_mark(position) }

pub fn toggle_mark(position: Size) {
  claim if not old @is_player_riding { Round.toggle_mark never called }

  if can_mark(position) { @round.toggle_mark(position) }
}

pub fn play_frame(elapsed_ms: Size) {
  // A late frame is never made up for, and the round is told no more time than has passed.
  claim Round.advance.calls.size <= 1
  claim before Round.advance(_, played_ms) { played_ms <= elapsed_ms }
  claim before Round.advance(_, _, _, hurries) { hurries == old @is_hurried }

  // Each move of the round is listened to, and every sound that it calls for is played.
  claim after Round.advance(_) returned _ { cues.since called }
  claim after cues.since(_) returned called_for {
    every cue in called_for { sound.play(cue) called }
  }

  // The rider and the drips keep pace with the press.
  speed = if @phase == :running and @is_hurried and @round.can_hurry() { 2.0 } else { 1.0 }
  if @phase == :running {
    before = cues.tally(@round)
    @round.advance(elapsed_ms, @is_held, is_hurried: @is_hurried)
    due = cues.since(before, @round)
    for i, cue in due {
      invariant after cues.since(_) returned _ {
        every played in due[..i] { sound.play(played) called }
      }

      sound.play(cue)
    }
  }

  seconds = speed * F64(min(elapsed_ms, longest_frame_ms)) / 1000.0
  @motion.follow(@round.press, @is_pedaling, seconds)
}

// This is a task of its own because the frame loop's proofs can't follow a write to storage.
task keep_result {
  run while @phase == :over

  if @market_position is none or @round.rider == :gran { return }
  name = copy @round.market.plan.name
  best = Best { stars: @round.stars(), ticks: @round.ticks }
  @saved.change(it => it.add(name, best))
}
