// The player's best result at each market.
import json { Json }
import ./market { Plan }
import ./round { Stars }

pub data Best { stars: Stars, ticks: Size }
Best is Json

// The key is the market's name.
pub data Records { best: Map<Text, Best> = Map() }
Records is Json

pub fn Records.stars_at(self, name: Str) -> Stars { @best.get(name)?.stars else 0 }

// Keeps a result if it has more stars than the best so far, or as many in less time.
pub fn Records.add(edit self, name: Str, new: Best) {
  claim @stars_at(name) == max(old @stars_at(name), new.stars)
  claim if new.stars > old @stars_at(name) { @best.get(name) == new }
  claim if (old @best).get(name) is some(kept) and kept.stars >= new.stars {
    is_quicker = kept.stars > 0 and kept.stars == new.stars and new.ticks < kept.ticks
    @best.get(name) == (if is_quicker { new } else { kept })
  }

  claim every other, kept in old @best { other == name or @best.get(other) == kept }

  if new.stars == 0 { return }
  if @best.get(name) is some(kept) and (kept.stars, new.ticks) >= (new.stars, kept.ticks) { return }
  @best[name] = new
}

// Where a returning player picks up: the first market that has no star, or else the last one.
pub fn Records.place_in(self, plans: [Plan]) -> Size {
  plans.find_where(plan => @stars_at(plan.name) == 0) else max(plans.size - 1, 0)
}
