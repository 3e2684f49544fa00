test "bottles fill in order, and what's left after the last one overflows" {
  var row = Row(3)
  expect row.pour(14_000) == 0
  expect row.bottles.map(bottle => bottle.drops) == [10_000, 4000, 0]
  expect row.full_count() == 1 and row.current() == 1 and not row.is_full()
  expect row.pour(16_007) == 7
  expect row.full_count() == 3 and row.current() is none and row.is_full()
}

test "the fiftieth speck clouds the bottle that's being filled, and no other" {
  var row = Row(3)
  _ = row.pour(10_000)
  for _ in 0..49 { row.add_speck() }
  expect row.bottles[1].is_clear()
  row.add_speck()
  expect row.bottles.map(bottle => bottle.is_clear()) == [true, false, true]
  _ = row.pour(19_999)
  expect row.clear_count() == 1 and row.full_count() == 2
}
