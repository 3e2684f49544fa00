// What the page calls things.
import ./rules/apples { Apple }

pub table apple(kind: Apple) -> Str {
  :pippin   => "Pippin"
  :russet   => "Russet"
  :bramley  => "Bramley"
  :mcintosh => "McIntosh"
  :windfall => "Windfall"
  :crab     => "Crab"
}
