// The movement that's only for show. It follows the press, and the rules never read it.
import ../rules/press { Press }

// A flow of this many drops a second is drawn as wide as a flow can be.
const gush = 7000.0

pub type Motion {
  pub readonly seconds: F64 = 0.0,
  // From 0 to 1, for how fast juice is reaching the bottles.
  pub readonly flow: F64 = 0.0,
  bottled: Int = 0,
}

pub fn Motion.new() -> Motion { Motion {} }

pub fn Motion.follow(edit self, press: Press, seconds: F64) {
  if seconds <= 0.0 { return }
  @seconds += seconds
  rate = F64(press.row.drops() - @bottled) / seconds
  @flow = eased(@flow, (rate / gush).clamp(0.0, 1.0), seconds * 12.0)
  @bottled = press.row.drops()
}

fn eased(now: F64, target: F64, step: F64) -> F64 { target + (now - target) * (-step).exp() }
