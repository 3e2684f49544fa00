// The cloth round a layer, and the rule for when it bursts.

pub table Weave | limit: Size {
  new           | 4700
  patched       | 3700
}

// A cloth bursts when it has been over its limit for this many ticks in a row.
pub const ticks_to_burst = 150

pub type Cloth {
  pub readonly weave: Weave,
  pub readonly strain: Size = 0,
  pub readonly ticks_over: Size = 0,
  // The strain at every tick so far, or up to the burst. Only the proofs keep it.
  history: ProofOnly<List<Int>> = proof_only([]),
}
  claim @ticks_over <= ticks_to_burst and @ticks_over <= @history.size
  claim (@ticks_over > 0) == (@strain > @weave.limit)
  // The count is honest. So a burst cloth really was over its limit for each of its last ticks.
  claim every tick in @history.size - @ticks_over..@history.size { @history[tick] > @weave.limit }

pub fn Cloth.new(weave: Weave) -> Cloth { Cloth { weave } }

pub fn Cloth.is_burst(self) -> Bool {
  claim result == (@ticks_over >= 150)

  @ticks_over == ticks_to_burst
}

// Whether the cloth is whole but over its limit, which is when the page shows it in red.
pub fn Cloth.is_tearing(self) -> Bool {
  claim result == (@strain > @weave.limit and not @is_burst())

  0 < @ticks_over < ticks_to_burst
}

// Puts the cloth under a strain for one tick.
pub fn Cloth.bear(edit self, strain: Size) {
  claim @weave == old @weave
  claim if old @is_burst() {
    identical(self, old self)
  } else {
    @strain == strain
      and @history == old @history + [strain]
      and @ticks_over == (if strain > @weave.limit { old @ticks_over + 1 } else { 0 })
  }

  if @is_burst() { return }
  @strain = strain
  @ticks_over = if strain > @weave.limit { @ticks_over + 1 } else { 0 }
  @history = proof_only(@history + [strain])
}
