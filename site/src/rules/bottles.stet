// The row of bottles, which fill one at a time.

// That's half a liter, at twenty drops to the milliliter.
pub const drops_per_bottle = 10_000

// A bottle with this many specks of pulp in it is cloudy.
pub const specks_to_cloud = 50

pub data Bottle { drops: Int where 0 <= it <= drops_per_bottle = 0, specks: Size = 0 }

pub fn Bottle.is_full(self) -> Bool { @drops == drops_per_bottle }

pub fn Bottle.is_clear(self) -> Bool { @specks < specks_to_cloud }

pub type Row { pub readonly bottles: List<Bottle> }

pub fn Row.new(count: Size) -> Row {
  claim result.drops() == 0

  Row { bottles: List.filled(count, Bottle {}) }
}

pub fn Row.drops(self) -> Int { @bottles.sum(bottle => bottle.drops) }

pub fn Row.is_full(self) -> Bool { @bottles.all(bottle => bottle.is_full()) }

pub fn Row.full_count(self) -> Size { @bottles.count(bottle => bottle.is_full()) }

// How many bottles are both full and clear.
pub fn Row.clear_count(self) -> Size {
  @bottles.count(bottle => bottle.is_full() and bottle.is_clear())
}

// The position of the bottle that's being filled, or none when they're all full.
pub fn Row.current(self) -> Size? { @bottles.find_where(bottle => not bottle.is_full()) }

// Pours juice into the first bottles that have room, and returns the drops that overflow.
pub fn Row.pour(edit self, drops: Size) -> Size {
  claim @drops() + result == old @drops() + drops
  claim result <= drops
  claim result == 0 or @is_full()

  var left = drops
  for edit bottle in @bottles {
    poured = min(left, drops_per_bottle - bottle.drops)
    bottle.drops += poured
    left -= poured
  }

  left
}

// Drops a speck of pulp into the bottle that's being filled.
pub fn Row.add_speck(edit self) {
  claim @drops() == old @drops()

  if @current() is some(position) { @bottles[position].specks += 1 }
}
