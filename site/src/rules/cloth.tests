fn bear_for(edit cloth: Cloth, strain: Size, ticks: Int) {
  for _ in 0..ticks { cloth.bear(strain) }
}

test "a cloth holds for ever at exactly its limit" (weave: Weave) {
  var cloth = Cloth(weave)
  bear_for(edit cloth, weave.limit, 1000)
  expect not cloth.is_tearing() and not cloth.is_burst()
}

test "however great the strain, a cloth lasts a second and a half" (weave: Weave, extra: u32) {
  var cloth = Cloth(weave)
  bear_for(edit cloth, weave.limit + 1 + Int(extra), 149)
  expect cloth.is_tearing() and not cloth.is_burst()
  cloth.bear(weave.limit + 1)
  expect cloth.is_burst() and not cloth.is_tearing()
}

test "one tick under the limit starts the count again" {
  var cloth = Cloth(:new)
  bear_for(edit cloth, 9000, 149)
  cloth.bear(4700)
  bear_for(edit cloth, 9000, 149)
  expect not cloth.is_burst()
}

test "a burst cloth stays burst" {
  var cloth = Cloth(:patched)
  bear_for(edit cloth, 3701, 150)
  bear_for(edit cloth, 0, 500)
  expect cloth.is_burst()
}
