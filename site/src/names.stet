// What the page calls things.
import ./rules/apples { Apple }
import ./rules/level { ticks_per_second }
import ./rules/round { Outcome }

pub table apple(kind: Apple) -> Str {
  :pippin   => "Pippin"
  :russet   => "Russet"
  :bramley  => "Bramley"
  :mcintosh => "McIntosh"
  :windfall => "Windfall"
  :crab     => "Crab"
}

pub table outcome(how: Outcome) -> Str {
  :filled           => "The row is full!"
  :too_late         => "The market opened without you"
  :spilled_too_much => "Too much on the floor"
}

// A time in ticks, to the hundredth of a second so that a close finish never looks like a tie.
pub fn time(ticks: Size) -> Text { "{(F64(ticks) / F64(ticks_per_second)).to_fixed(2)} s" }
