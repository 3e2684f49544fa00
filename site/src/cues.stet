// Which sounds a frame calls for. Each is one short note, so none can be left droning in a pause.
import ./rules/bottles { drops_per_bottle }
import ./rules/level { percent }
import ./rules/round { Round }

const drops_per_plip = 260
const ticks_per_creak = 16

// A plip rises in pitch as its bottle fills, and `level` is how full that is, from 0 to 1.
pub type Cue =
  | plip(level: F64)
  | creak
  | alarm
  | cork
  | burst
  | layer_out
  | layer_in
  | fanfare
  | bell

// The counts that are compared from one frame to the next.
pub data Tally {
  plips: Int,
  creaks: Int,
  corks: Int,
  bursts: Int,
  changes_begun: Int,
  changes_ended: Int,
}

pub fn tally(round: Round) -> Tally {
  Tally {
    plips: round.press.row.drops() / drops_per_plip,
    creaks: round.ticks / ticks_per_creak,
    corks: round.press.row.full_count(),
    bursts: round.press.burst_count(),
    changes_begun: round.log.changes.size,
    changes_ended: round.log.changes.size - (if round.press.change is none { 0 } else { 1 }),
  }
}

// `before` is from the start of a frame in which the round was still going.
pub fn since(before: Tally, round: Round) -> List<Cue> {
  now = tally(round)
  var cues = List<Cue>()
  if now.plips > before.plips {
    cues.push(:plip(F64(round.press.row.drops() % drops_per_bottle) / F64(drops_per_bottle)))
  }

  if now.creaks > before.creaks and complaint(round) is some(cue) { cues.push(cue) }
  if now.corks > before.corks { cues.push(:cork) }
  if now.bursts > before.bursts { cues.push(:burst) }
  if now.changes_ended > before.changes_ended { cues.push(:layer_in) }
  if now.changes_begun > before.changes_begun { cues.push(:layer_out) }
  if round.outcome() is some(outcome) {
    cues.push(if outcome == :filled { :fanfare } else { :bell })
  }

  cues
}

fn complaint(round: Round) -> Cue? {
  if round.press.is_tearing() { return :alarm }
  is_taut = round.press.layers.any(layer => {
    not layer.cloth.is_burst() and layer.cloth.strain > percent(layer.cloth.weave.limit, 75)
  })

  if is_taut { :creak } else { none }
}
