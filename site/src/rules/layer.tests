fn squeeze_for(edit layer: Layer, load: Level, ticks: Int) -> Int {
  var escaped = 0
  for _ in 0..ticks { escaped += layer.squeeze(load) }
  escaped
}

test "fresh, open pulp puts two fifths of the load on its cloth" {
  expect strain_from(Pulp(:pippin), 5000) == 2000
  expect strain_from(Pulp(:bramley), 5000) == 2500
}

test "under a steady load, the strain grows as the rim seals" {
  var layer = Layer(Recipe { apple: :pippin })
  _ = squeeze_for(edit layer, 5000, 10)
  early = layer.cloth.strain
  _ = squeeze_for(edit layer, 5000, 400)
  expect layer.cloth.strain > early + 1000
}

test "a patched cloth bursts under a load that a new one holds" {
  var sound = Layer(Recipe { apple: :pippin })
  var patched = Layer(Recipe { apple: :pippin, weave: :patched })
  _ = squeeze_for(edit sound, 4700, 1000) + squeeze_for(edit patched, 4700, 1000)
  expect patched.cloth.is_burst() and not sound.cloth.is_burst()
}

test "a burst layer goes on losing juice with no load on it" {
  var layer = Layer(Recipe { apple: :pippin })
  _ = squeeze_for(edit layer, full, 300)
  expect layer.cloth.is_burst()
  expect squeeze_for(edit layer, 0, 500) > 1000
}
