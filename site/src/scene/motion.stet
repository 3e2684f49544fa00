// The movement that's only for show. It follows the press, and the rules never read it.
import ../rules/press { Press }
import ./drips { Drips }
import ./paint { between, fraction }

// A flow of this many drops a second is drawn as wide as a flow can be.
const gush = 7000.0

pub type Motion {
  pub readonly seconds: F64 = 0.0,
  // From 0 to 1, for how fast juice is reaching the bottles.
  pub readonly flow: F64 = 0.0,
  // From 0 to 1, for how hard the rider is working.
  pub readonly effort: F64 = 0.0,
  // How far the pedals and the belt's wheel have turned, in radians.
  pub readonly crank: F64 = 0.6,
  pub readonly drive: F64 = 0.0,
  // This goes from 0 to 1 in the moments after the row has been filled.
  pub readonly triumph: F64 = 0.0,
  pub readonly drips: Drips,
  bottled: Int = 0,
}

pub fn Motion.new(press: Press) -> Motion { Motion { drips: Drips(press) } }

pub fn Motion.follow(edit self, press: Press, is_pedaling: Bool, seconds: F64) {
  if seconds <= 0.0 { return }
  @seconds += seconds
  rate = F64(press.row.drops() - @bottled) / seconds
  @flow = eased(@flow, (rate / gush).clamp(0.0, 1.0), seconds * 12.0)
  @bottled = press.row.drops()
  @drips.follow(press, seconds)
  if press.row.is_full() { @triumph = min(@triumph + seconds / 2.5, 1.0) }

  // The pedals get heavier as the load rises. They freewheel while the screw runs back.
  load = fraction(press.load)
  @effort = eased(@effort, if is_pedaling { between(0.5, 1.0, load) } else { 0.0 }, seconds * 10.0)
  @crank += min(@effort * 2.0, 1.0) * between(11.0, 3.0, load) * seconds
  @drive = load * 14.0
}

fn eased(now: F64, target: F64, step: F64) -> F64 { target + (now - target) * (-step).exp() }
