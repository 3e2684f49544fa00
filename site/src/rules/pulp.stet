// The pulp in one layer of the stack. It's made of rings, from the core out to the rim, and juice
// has to pass through each of them in turn to get out.
import ./apples { Apple }
import ./level { Level, full, percent, share }

pub const ring_count = 5
pub const rim = ring_count - 1

// The pressure in fresh pulp that nothing is squeezing. It's what keeps juice seeping in a pause.
pub const resting_pressure = 1600

// Pulp loosens only while the load is below this.
pub const loosening_load = 2000

// The outer rings pack first, which is how a hard squeeze traps the juice behind them.
const packing_speeds = [7, 22, 52, 97, 150]
const loosening_speed = 150

const seeping_speed = 100
const draining_speed = 90
const parts_per_drop = 1_000_000

// `trickle` is how near the ring is to passing on its next drop, in parts of a drop.
pub data Ring { drops: Size, packing: Level = 0, trickle: Size = 0 }

pub type Pulp { pub readonly apple: Apple, pub readonly rings: List<Ring> }
  claim @rings.size == ring_count
  claim @rings[0].drops <= @apple.juice
  // Juice never overshoots, so no ring is ever wetter than the one inside it.
  claim every ring in 0..rim { @rings[ring].drops >= @rings[ring + 1].drops }

pub fn Pulp.new(apple: Apple) -> Pulp {
  Pulp { apple, rings: List.filled(ring_count, Ring { drops: apple.juice }) }
}

pub fn Pulp.drops(self) -> Int { @rings.sum(ring => ring.drops) }

// How much of its juice the pulp still has.
pub fn Pulp.wetness(self) -> Int { @drops() * full / (ring_count * @apple.juice) }

// Whether the pulp has given so much that a fresh layer is worth its spill.
pub fn Pulp.is_tired(self) -> Bool {
  claim result == (2 * @drops() < 5 * @apple.juice)

  @wetness() < percent(full, 50)
}

// How tightly the outermost ring is packed.
pub fn Pulp.seal(self) -> Level { @rings[rim].packing }

pub fn Pulp.pressure(self, ring: Int, load: Level) -> Int {
  @rings[ring].drops * (resting_pressure + load) / @apple.juice
}

// Pressure is never lower for more juice or more load, and fresh pulp at rest has the resting one.
pub proof fn pressure_follows_juice_and_load(pulp: Pulp, ring: Int, load: Level, less: Level) {
  require 0 <= ring < ring_count and less <= load
  claim pulp.pressure(ring, load) >= pulp.pressure(ring, less)
  claim ring == rim or pulp.pressure(ring, load) >= pulp.pressure(ring + 1, load)
  claim if pulp.rings[ring].drops == pulp.apple.juice {
    pulp.pressure(ring, load) == resting_pressure + load
  }
}

// The pressure in the next ring out, or `outside` for the rim.
pub fn Pulp.pressure_beyond(self, ring: Int, load: Level, outside: Size) -> Int {
  if ring == rim { outside } else { @pressure(ring + 1, load) }
}

// The drops that crossed a ring's outer edge between two moments, found by counting what's inside
// that edge. It would be negative if juice had moved inward.
pub spec fn crossed(before: Pulp, after: Pulp, ring: Int) -> Int {
  before.rings[..ring + 1].sum(it => it.drops) - after.rings[..ring + 1].sum(it => it.drops)
}

// Whether all the juice that moved between two moments went from a higher pressure to a lower one.
pub spec fn flowed_downhill(before: Pulp, after: Pulp, load: Level, outside: Size) -> Bool {
  every ring in 0..ring_count {
    crossed(before, after, ring) == 0
      or (crossed(before, after, ring) > 0
        and before.pressure(ring, load) > before.pressure_beyond(ring, load, outside))
  }
}

// Moves the juice for one tick, and returns the drops that left by the rim.
pub fn Pulp.seep(edit self, load: Level, outside: Size) -> Size {
  claim @drops() + result == old @drops()
  claim flowed_downhill(old self, self, load, outside)
  claim result == 0 or old @pressure(rim, load) > outside

  // Whatever the formula for pressure, juice only goes from a wetter ring to a drier one.
  claim every ring in 0..rim {
    crossed(old self, self, ring) == 0 or (old @rings)[ring].drops > (old @rings)[ring + 1].drops
  }

  var rings = @rings
  var arriving: Size = 0
  for ring in 0..ring_count {
    leaving = rings[ring].pass_on(@flow_from(ring, load, outside), at_most: @spare_drops(ring))
    rings[ring].drops += arriving
    arriving = leaving
  }

  @rings = rings
  arriving
}

// The most that a ring can give without becoming drier than the next one out.
fn Pulp.spare_drops(self, ring: Int) -> Size {
  if ring == rim { @rings[rim].drops } else { (@rings[ring].drops - @rings[ring + 1].drops) / 2 }
}

// How fast juice leaves a ring, in parts of a drop each tick.
fn Pulp.flow_from(self, ring: Int, load: Level, outside: Size) -> Int {
  push = @pressure(ring, load) - @pressure_beyond(ring, load, outside)
  if push <= 0 { return 0 }

  // Juice is slowed by the ring that it's entering, or by the rim as it leaves.
  openness = full - @rings[min(ring + 1, rim)].packing
  speed = if ring == rim { draining_speed } else { seeping_speed }
  share(push, share(openness, openness)) * @apple.runs * speed
}

fn Ring.pass_on(edit self, flow: Int, at_most: Size) -> Size {
  if flow <= 0 { return 0 }

  gathered = @trickle + flow
  leaving = min(gathered / parts_per_drop, at_most)
  @trickle = gathered % parts_per_drop
  @drops -= leaving
  leaving
}

// Packs or loosens the rings for one tick.
pub fn Pulp.settle(edit self, load: Level) {
  claim every ring in 0..ring_count { @rings[ring].drops == (old @rings)[ring].drops }

  squeeze = percent(share(load, load), @apple.packs)
  slack = percent(max(loosening_load - load, 0) * full / loosening_load, @apple.loosens)
  for ring in 0..ring_count {
    packing = @rings[ring].packing
    tightening = share(share(full - packing, squeeze), packing_speeds[ring])

    // This rounds up, so that a long enough pause loosens the pulp completely.
    loosening = (packing * slack * loosening_speed).ceil_div(full * full)
    @rings[ring].packing = (packing + tightening - loosening).clamp(0, full)
  }
}
