const two_pippins: List<Recipe> = [Recipe { apple: :pippin }, Recipe { apple: :pippin }]

fn run(edit press: Press, is_pedaling: Bool, ticks: Int) {
  for _ in 0..ticks { press.tick(is_pedaling) }
}

test "pedaling raises the load, and resting lets it down faster" {
  var press = Press(two_pippins, 2)
  run(edit press, true, 200)
  expect press.load == 5600
  run(edit press, false, 50)
  expect press.load == 2100
  run(edit press, false, 50)
  expect press.load == 0
}

test "a gentle stroke bottles clear juice, and spills none" {
  var press = Press(two_pippins, 2)
  expect press.starting_drops == 50_000
  run(edit press, true, 200)
  expect press.row.drops() > 5000 and press.spilled == 0
  expect press.row.bottles[0].specks == 0
}

test "only the layer that's over its own limit bursts, and its juice goes on the floor" {
  var press = Press([Recipe { apple: :crab }, Recipe { apple: :mcintosh, weave: :patched }], 2)
  run(edit press, true, 350)
  run(edit press, false, 300)
  expect press.layers.map(layer => layer.cloth.is_burst()) == [false, true]
  expect press.spilled > 1000
  expect not press.row.bottles[0].is_clear()
}

test "juice that comes after the last bottle is full is spilled" {
  var press = Press(two_pippins, 0)
  run(edit press, true, 200)
  expect press.spilled == 50_000 - press.drops_in_pulp() and press.spilled > 5000
}

test "letting go within a third of a second of the warning always saves a cloth" (
  recipe: Recipe,
  strokes: List<(u8, u8)>,
) {
  var press = Press([recipe], 3)
  for (pedaling, resting) in strokes {
    for _ in 0..Int(pedaling) * 3 {
      if press.layers[0].cloth.ticks_over >= 33 { break }
      press.tick(true)
    }

    while press.is_tearing() { press.tick(false) }
    run(edit press, false, resting)
  }

  expect press.burst_count() == 0
}

test "exactly enough is within reach and a drop less isn't, whatever a burst layer still holds" {
  var burst = Layer(Recipe { apple: :pippin })
  while not burst.cloth.is_burst() { _ = burst.squeeze(full) }
  expect burst.pulp.drops() > 10_000

  // The whole layer has 25,000 of the order's 30,000 drops.
  layers: List<Layer> = [burst, Layer(Recipe { apple: :pippin })]
  for (bottled, is_in_reach) in [(5000, true), (4999, false)] {
    var row = Row(3)
    _ = row.pour(bottled)
    press = Press { layers, row, starting_drops: burst.pulp.drops() + 25_000 + bottled }
    expect press.is_order_in_reach() == is_in_reach
  }
}
