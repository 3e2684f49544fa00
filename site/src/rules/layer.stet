// One layer of the stack, which is pulp wrapped in a cloth.
import ./apples { Apple }
import ./cloth { Cloth, Weave, ticks_to_burst }
import ./level { Level, full, percent, share }
import ./pulp { Pulp, flowed_downhill, resting_pressure }

// What a layer is made of.
pub data Recipe { apple: Apple, weave: Weave = :new }

pub type Layer { pub readonly pulp: Pulp, pub readonly cloth: Cloth }

pub fn Layer.new(recipe: Recipe) -> Layer {
  Layer { pulp: Pulp(recipe.apple), cloth: Cloth(recipe.weave) }
}

// The pressure that juice has to beat to get out. A whole cloth holds in what isn't squeezed.
pub fn Layer.outside_pressure(self) -> Size {
  if @cloth.is_burst() { 0 } else { resting_pressure }
}

// How hard pulp pushes on its cloth. It's worst when a sealed rim has a lot of juice behind it.
pub fn strain_from(pulp: Pulp, load: Level) -> Size {
  claim if load == 0 { result == 0 }

  trapped = share(at_least_two_fifths(pulp.wetness()), at_least_two_fifths(pulp.seal()))
  percent(share(load, trapped), pulp.apple.swells)
}

fn at_least_two_fifths(level: Int) -> Int { percent(full, 40) + percent(level, 60) }

// What one tick under a load may do to a layer. These are the game's rules about flow and bursts.
pub spec fn follows_the_rules(before: Layer, after: Layer, load: Level) -> Bool {
  is_over_limit = strain_from(after.pulp, load) > before.cloth.weave.limit

  flowed_downhill(before.pulp, after.pulp, load, before.outside_pressure())
    and after.cloth.weave == before.cloth.weave
    and after.cloth.ticks_over
      == (if before.cloth.is_burst() {
        ticks_to_burst
      } else if is_over_limit {
        before.cloth.ticks_over + 1
      } else {
        0
      })
}

// Keeps a load on the layer for one tick, and returns the drops that come out.
pub fn Layer.squeeze(edit self, load: Level) -> Size {
  claim @pulp.drops() + result == old @pulp.drops()
  claim follows_the_rules(old self, self, load)

  // A whole cloth that nothing is squeezing loses no juice, and is under no strain.
  claim if load == 0 and not old @cloth.is_burst() { result == 0 and @cloth.strain == 0 }

  escaped = @pulp.seep(load, @outside_pressure())

  // With no cloth to push against, pulp can't pack, and so its juice runs away freely.
  @pulp.settle(if @cloth.is_burst() { 0 } else { load })
  @cloth.bear(strain_from(@pulp, load))
  escaped
}
