// The whole press: a stack of layers under one load, the cart of fresh ones, and everywhere that
// their juice can go.
import ./bottles { Row, drops_per_bottle }
import ./layer { Layer, Recipe, follows_the_rules }
import ./level { Level, full, ticks_per_second }
import ./pulp { ring_count }

// How far the load moves in a tick.
const tightening = 28
const slackening = 70

pub const ticks_to_change = 2 * ticks_per_second

// A change that has been under way for `ticks`. The fresh layer already has its position in the
// stack, and `spent` is the old one as it came out, whose drops already count as spilled.
pub data Change { position: Size, spent: Layer, ticks: Size = 0 }

pub type Press {
  // From the top of the stack to the bottom.
  pub readonly layers: List<Layer>,
  // From the front of the cart to the back.
  pub readonly cart: List<Recipe> = [],
  // The position of the layer that's to be changed next.
  pub readonly mark: Size? = none,
  pub readonly change: Change? = none,
  pub readonly load: Level = 0,
  pub readonly row: Row,
  pub readonly spilled: Size = 0,
  pub readonly starting_drops: Int,
}
  // Every drop is in the stack, in the cart, in a bottle or on the floor.
  claim @layers.sum(layer => layer.pulp.drops()) + @cart.sum(fresh_drops) + @row.drops() + @spilled
    == @starting_drops
  // A mark can always be carried out.
  claim if @mark is some(mark) {
    mark < @layers.size and not @cart.is_empty() and @change?.position != mark
  }
  // There's no load during a change, and so the fresh cloth comes out of it with nothing against
  // it.
  claim if @change is some(change) {
    @load == 0
      and change.ticks < 200
      and change.position < @layers.size
      and @layers[change.position].cloth.ticks_over == 0
  }

pub fn Press.new(stack: [Recipe], bottle_count: Size, cart: [Recipe] = []) -> Press {
  claim result.row.drops() == 0 and result.spilled == 0
  claim every layer in result.layers { layer.cloth.ticks_over == 0 }
  claim result.starting_drops
    == stack.sum(recipe => 5 * recipe.apple.juice) + cart.sum(recipe => 5 * recipe.apple.juice)
  claim result.cart == cart and result.mark is none and result.change is none

  layers = stack.map(recipe => Layer(recipe))
  starting_drops = layers.sum(layer => layer.pulp.drops()) + cart.sum(fresh_drops)
  Press { starting_drops, layers, cart, row: Row(bottle_count) }
}

fn fresh_drops(recipe: Recipe) -> Int { ring_count * recipe.apple.juice }

pub fn Press.drops_in_pulp(self) -> Int {
  claim result + @row.drops() + @spilled == @starting_drops

  @layers.sum(layer => layer.pulp.drops()) + @cart.sum(fresh_drops)
}

pub fn Press.is_tearing(self) -> Bool {
  claim result == any layer in @layers { layer.cloth.is_tearing() }

  is_any_tearing(@layers)
}

// This takes only the layers, so that a tick can ask before its drops add up again.
fn is_any_tearing(layers: [Layer]) -> Bool { layers.any(layer => layer.cloth.is_tearing()) }

pub fn Press.burst_count(self) -> Size { @layers.count(layer => layer.cloth.is_burst()) }

// Claims say this for `is_order_in_reach`, since a spec function's sums can't overflow.
pub spec fn Press.holds_enough(self) -> Bool {
  @row.drops() + @layers.sum(usable_drops) + @cart.sum(fresh_drops) >= @row.bottles.size * 10_000
}

// Whether the bottles, the whole cloths and the cart hold enough for the order.
pub fn Press.is_order_in_reach(self) -> Bool {
  claim result == @holds_enough()
  claim if @row.is_full() { result }

  // It's counted here from the other side: all the drops, less those on the floor or bound for it.
  spec doomed = @layers.sum(layer => if layer.cloth.is_burst() { layer.pulp.drops() } else { 0 })
  claim result == (@starting_drops - @spilled - doomed >= @row.bottles.size * 10_000)

  @row.drops() + @layers.sum(usable_drops) + @cart.sum(fresh_drops)
    >= @row.bottles.size * drops_per_bottle
}

// What's in a burst layer can only end on the floor, however long it takes to get there.
fn usable_drops(layer: Layer) -> Int {
  if layer.cloth.is_burst() { 0 } else { layer.pulp.drops() }
}

pub fn Press.is_changing(self, position: Size) -> Bool { @change?.position == position }

pub fn Press.can_mark(self, position: Size) -> Bool {
  position < @layers.size and not @cart.is_empty() and not @is_changing(position)
}

// Moves the mark to a layer, or clears it if it's there already.
pub fn Press.toggle_mark(edit self, position: Size) {
  claim identical(self, Press { ..old self, mark: @mark })
  claim if position >= @layers.size or @cart.is_empty() or @change?.position == position {
    @mark == old @mark
  } else {
    @mark == (if old @mark == position { none } else { position })
  }

  if @can_mark(position) {
    @mark = if @mark == position { none } else { position }
  }
}

// Begins to change the marked layer if the press is ready for that, and returns whether it did.
// Call it before each tick, so that a pedal that's held can't put the change off.
pub fn Press.begin_change(edit self) -> Bool {
  claim result == old (@mark is not none and @load == 0 and @change is none)
  claim result or identical(self, old self)
  claim identical(@row, old @row) and @load == old @load and @starting_drops == old @starting_drops

  // No layer is touched but the marked one.
  claim @layers.size == old @layers.size
  claim every i, layer in old @layers { old @mark == i or identical(@layers[i], layer) }

  // All its juice is spilled, and the cart's front layer takes its place, as good as new.
  claim if result and old @mark is some(marked) {
    (fresh, front) = (@layers[marked], (old @cart)[0])

    @spilled == old @spilled + (old @layers)[marked].pulp.drops()
      and @cart == (old @cart)[1..]
      and fresh.pulp.apple == front.apple
      and fresh.cloth.weave == front.weave
      and fresh.cloth.strain == 0
      and fresh.cloth.ticks_over == 0
      and (every ring in fresh.pulp.rings { ring.drops == front.apple.juice and ring.packing == 0 })
      and @mark is none
      and @change?.position == marked
      and @change?.ticks == 0
  }

  // Changing a layer can't bring a lost order back.
  claim if not old @holds_enough() { not @holds_enough() }

  position = @mark else return false
  if @load > 0 or @change is not none { return false }

  spent = replace(edit @layers[position], Layer(@cart.remove(0)))
  @spilled += spent.pulp.drops()
  @mark = none
  @change = Change { position, spent }
  true
}

// Whether every cloth that was whole is still whole.
spec fn bursts_none(before: [Layer], after: [Layer]) -> Bool {
  before.size == after.size
    and every i in 0..before.size { after[i].cloth.is_burst() == before[i].cloth.is_burst() }
}

// Runs the press for one tick.
pub fn Press.tick(edit self, is_pedaling: Bool) {
  claim @starting_drops == old @starting_drops and @layers.size == old @layers.size
  claim every i in 0..@layers.size { follows_the_rules((old @layers)[i], @layers[i], @load) }

  // Nothing is taken back out of a bottle, and no juice is wasted without a reason.
  claim @row.drops() >= old @row.drops() and @spilled >= old @spilled
  claim @spilled == old @spilled or @row.is_full() or @layers.any(layer => layer.cloth.is_burst())

  // One burst cloth costs no juice from the others. What leaves a whole one goes into a bottle.
  claim if bursts_none(old @layers, @layers) and not @row.is_full() {
    @row.drops() + @layers.sum(usable_drops) == old (@row.drops() + @layers.sum(usable_drops))
  }

  // A speck falls in the bottle that's being filled while any cloth is red, and at no other time.
  claim every i, bottle in old @row.bottles {
    is_specked = @is_tearing() and old @row.current() == i
    @row.bottles[i].specks == bottle.specks + (if is_specked { 1 } else { 0 })
  }

  // Letting go never tightens the press.
  claim is_pedaling or @load == 0 or @load < old @load

  // A change lasts for 200 ticks, with no load in any of them. Only a change holds the pedal back.
  claim @cart == old @cart and @mark == old @mark
  claim if old @change is some(change) {
    @load == 0
      and @change?.ticks == (if change.ticks < 199 { change.ticks + 1 } else { none })
      and (@change is none or @change?.position == change.position)
  } else {
    @change is none and (not is_pedaling or @load == full or @load > old @load)
  }

  // An order that's out of reach stays so. Giving up on it can't cost anyone a full row.
  claim @row.bottles.size == old @row.bottles.size
  claim if not old @holds_enough() { not @holds_enough() }

  if edit @change is some(change) {
    change.ticks += 1
    if change.ticks == ticks_to_change { @change = none }
  } else {
    @load = (@load + (if is_pedaling { tightening } else { -slackening })).clamp(0, full)
  }

  (strained, leaked) = squeeze_all(edit @layers, @load)

  // A cloth that's over its limit lets pulp through with the juice.
  if is_any_tearing(@layers) { @row.add_speck() }
  @spilled += leaked + @row.pour(strained)

  // This is why a lost order stays lost: the drops that could still fill it never grow.
  prove @row.drops() + @layers.sum(usable_drops) <= old (@row.drops() + @layers.sum(usable_drops))
}

// Returns the drops that came through whole cloths, and those that leaked from burst ones.
fn squeeze_all(edit layers: List<Layer>, load: Level) -> (Size, Size) {
  claim layers.size == old layers.size
  claim layers.sum(layer => layer.pulp.drops()) + result.0 + result.1
    == old layers.sum(layer => layer.pulp.drops())
  claim every i in 0..layers.size { follows_the_rules((old layers)[i], layers[i], load) }
  claim result.1 == 0 or layers.any(layer => layer.cloth.is_burst())
  claim layers.sum(usable_drops) + result.0 <= old layers.sum(usable_drops)
  claim if bursts_none(old layers, layers) {
    layers.sum(usable_drops) + result.0 == old layers.sum(usable_drops)
  }

  var strained: Size = 0, leaked: Size = 0
  for edit layer in layers {
    escaped = layer.squeeze(load)
    if layer.cloth.is_burst() { leaked += escaped } else { strained += escaped }
  }

  (strained, leaked)
}
