// The rules use whole numbers only, so that no drop is lost to rounding and every game replays
// exactly. Time passes in ticks, and a Level stands for a fraction.

pub const tick_ms = 10
pub const ticks_per_second = 1000 / tick_ms

pub const full = 10_000

// Anything from none at all, which is 0, to `full`.
pub type Level = Int where 0 <= it <= full

// Returns that fraction of an amount, rounded toward zero.
pub fn share(amount: Int, level: Int) -> Int { amount * level / full }

pub fn percent(amount: Int, hundredths: Int) -> Int { amount * hundredths / 100 }
