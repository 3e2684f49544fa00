// The state of the page, and everything that can change it.
import ./rules/market { Market }
import ./rules/round { Round }
import ./rules/season
import ./scene/motion { Motion }

// The things that can hold the pedal down. It stays down until the last of them lets go.
pub type Hand = key(name: Text) | pointer(id: Int)

pub type Phase = ready | running | over

pub var round = Round(Market(season.plans[0]), :player)
pub var motion = Motion(@round.press)
var hands = Set<Hand>()
var is_running = false

pub live is_held = not @hands.is_empty()

pub live phase: Phase = if @round.outcome() is not none {
  :over
} else if @is_running {
  :running
} else {
  :ready
}

// The clock starts with the first push on the pedal.
pub fn hold(hand: Hand) {
  @hands.add(hand)
  @is_running = true
}

pub fn release(hand: Hand) { _ = @hands.swap_remove(hand) }

pub fn play_frame(elapsed_ms: Size) {
  if @phase == :running { @round.advance(elapsed_ms, @is_held) }
  @motion.follow(@round.press, @phase == :running and @round.is_pedaling, F64(min(elapsed_ms, 100)) / 1000.0)
}
