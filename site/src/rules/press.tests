const two_pippins: List<Recipe> = [Recipe { apple: :pippin }, Recipe { apple: :pippin }]

fn run(edit press: Press, is_pedaling: Bool, ticks: Int) {
  for _ in 0..ticks { press.tick(is_pedaling) }
}

test "pedaling raises the load, and resting lets it down faster" {
  var press = Press(two_pippins, 2)
  run(edit press, true, 200)
  expect press.load == 5600
  run(edit press, false, 50)
  expect press.load == 2100
  run(edit press, false, 50)
  expect press.load == 0
}

test "a gentle stroke bottles clear juice, and spills none" {
  var press = Press(two_pippins, 2)
  expect press.starting_drops == 50_000
  run(edit press, true, 200)
  expect press.row.drops() > 5000 and press.spilled == 0
  expect press.row.bottles[0].specks == 0
}

test "only the layer that's over its own limit bursts, and its juice goes on the floor" {
  var press = Press([Recipe { apple: :crab }, Recipe { apple: :mcintosh, weave: :patched }], 2)
  run(edit press, true, 350)
  run(edit press, false, 300)
  expect press.layers.map(layer => layer.cloth.is_burst()) == [false, true]
  expect press.spilled > 1000
  expect not press.row.bottles[0].is_clear()
}

test "juice that comes after the last bottle is full is spilled" {
  var press = Press(two_pippins, 0)
  run(edit press, true, 200)
  expect press.spilled == 50_000 - press.drops_in_pulp() and press.spilled > 5000
}

test "letting go within a third of a second of the warning always saves a cloth" (
  recipe: Recipe,
  strokes: List<(u8, u8)>,
) {
  var press = Press([recipe], 3)
  for (pedaling, resting) in strokes {
    for _ in 0..Int(pedaling) * 3 {
      if press.layers[0].cloth.ticks_over >= 33 { break }
      press.tick(true)
    }

    while press.is_tearing() { press.tick(false) }
    run(edit press, false, resting)
  }

  expect press.burst_count() == 0
}

test "exactly enough is within reach and a drop less isn't, whatever a burst layer still holds" {
  var burst = Layer(Recipe { apple: :pippin })
  while not burst.cloth.is_burst() { _ = burst.squeeze(full) }
  expect burst.pulp.drops() > 10_000

  // The whole layer has 25,000 of the order's 30,000 drops.
  layers: List<Layer> = [burst, Layer(Recipe { apple: :pippin })]
  for (bottled, is_in_reach) in [(5000, true), (4999, false)] {
    var row = Row(3)
    _ = row.pour(bottled)
    press = Press { layers, row, starting_drops: burst.pulp.drops() + 25_000 + bottled }
    expect press.is_order_in_reach() == is_in_reach
  }
}

const patched_crab = Recipe { apple: :crab, weave: :patched }
const russet = Recipe { apple: :russet }

fn press_with_cart() -> Press { Press(two_pippins, 8, cart: [patched_crab, russet]) }

test "the cart's juice counts as pulp, and toward the order" {
  press = press_with_cart()
  expect press.starting_drops == 92_000 and press.drops_in_pulp() == 92_000
  expect press.is_order_in_reach() and not Press(two_pippins, 8).is_order_in_reach()
}

test "there's one mark, which another layer moves and the same one clears" {
  var press = press_with_cart()
  for (position, mark) in [(0, some(0)), (1, some(1)), (2, some(1)), (1, none)] {
    press.toggle_mark(position)
    expect press.mark == mark
  }

  expect not press.begin_change()
}

test "a change waits for the load to go, spills the old layer and brings the cart's front one" {
  var press = press_with_cart()
  press.toggle_mark(1)
  run(edit press, true, 200)
  run(edit press, false, 79)
  expect not press.begin_change() and press.mark == 1
  press.tick(false)

  left = press.layers[1].pulp.drops()
  expect press.begin_change()
  expect press.spilled == left and press.layers[1].pulp == Layer(patched_crab).pulp
  expect press.layers[1].cloth.weave == :patched and press.layers[1].cloth.strain == 0
  expect press.cart == [russet] and press.mark is none
}

test "the pedal does nothing for the two seconds of a change, and then takes hold at once" {
  var press = press_with_cart()
  press.toggle_mark(0)
  expect press.begin_change()
  run(edit press, true, 199)
  expect press.is_changing(0)
  press.tick(true)
  expect press.load == 0 and press.change is none
  press.tick(true)
  expect press.load == 28
}

test "the layer that's being changed can't be marked, and nor can any once the cart is empty" {
  var press = press_with_cart()
  press.toggle_mark(0)
  expect press.begin_change()
  for position in [1, 0] { press.toggle_mark(position) }
  expect press.mark == 1 and not press.begin_change()
  run(edit press, true, 200)
  expect press.begin_change()
  press.toggle_mark(0)
  expect press.mark is none and press.cart.is_empty()
}

test "a cloth that replaces a burst one has its own second and a half in the red" {
  var press = press_with_cart()
  while press.burst_count() < 2 { press.tick(true) }
  press.toggle_mark(0)
  while not press.begin_change() { press.tick(false) }

  var red_ticks = 0
  while not press.layers[0].cloth.is_burst() {
    press.tick(true)
    if press.layers[0].cloth.strain > 3700 { red_ticks += 1 }
  }

  expect red_ticks == 150
}
