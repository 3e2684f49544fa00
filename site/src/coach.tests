import ./rules/layer { Recipe }

// Pedals without a pause, and returns each different remark.
fn remarks_on(stack: [Recipe], ticks: Int, bottle_count: Size = 2) -> List<Text> {
  var press = Press(stack, bottle_count), said = List<Text>()
  for _ in 0..ticks {
    press.tick(true)
    if said.last() != remark(press, true) { said.push(remark(press, true)) }
  }

  said
}

test "soft pulp is said to be sealed before it's near its pegs" {
  expect remarks_on([Recipe { apple: :mcintosh }], 200)[..2]
    == ["Squeezing. Watch the bulge.", "The edges are packed tight, and the juice is trapped."]
}

test "the warning names the layer that's in trouble" {
  said = remarks_on([Recipe { apple: :crab }, Recipe { apple: :bramley }], 300)
  expect said.last() == "Let go! The Bramley cloth is over its limit."
}

// The McIntosh bursts first, and leaves the Crab's 19,000 drops and what has been bottled.
const weak_and_strong = [Recipe { apple: :mcintosh, weave: :patched }, Recipe { apple: :crab }]

test "once the order is out of reach the coach says so, unless another cloth is over its limit" {
  expect remarks_on(weak_and_strong, 1000, bottle_count: 4)[2..] == [
    "Let go! The McIntosh cloth is over its limit.",
    "Too little is left to fill the row.",
    "Let go! The Crab cloth is over its limit.",
    "Too little is left to fill the row.",
  ]
}

test "a burst that leaves the order within reach gets the usual advice" {
  expect remarks_on(weak_and_strong, 1000, bottle_count: 2)[2..4]
    == ["Let go! The McIntosh cloth is over its limit.", "Squeezing. Watch the bulge."]
}

test "the coach tells of a mark and a change, but a red cloth comes first" {
  stack = List.filled(2, Recipe { apple: :pippin })
  var press = Press(stack, 2, cart: [Recipe { apple: :russet }, Recipe { apple: :crab }])
  press.toggle_mark(1)
  expect remark(press, true) == "Layer 2 is marked. Rest, and it will be changed."
  while not press.is_tearing() { press.tick(true) }
  expect remark(press, true) == "Let go! The Pippin cloth is over its limit."
  while not press.begin_change() { press.tick(false) }
  expect remark(press, false) == "Changing layer 2 for a fresh Russet."
  press.toggle_mark(0)
  expect remark(press, false) == "Changing layer 2. Layer 1 is marked to go next."
}

test "with every cloth burst, a mark and then a change still come first" {
  var press = Press([Recipe { apple: :pippin }], 2, cart: [Recipe { apple: :russet }])
  while press.burst_count() == 0 { press.tick(true) }
  expect remark(press, each(true, false)).starts_with("Every cloth has burst.")
  press.toggle_mark(0)
  expect remark(press, true) == "Layer 1 is marked. Rest, and it will be changed."
  while not press.begin_change() { press.tick(false) }
  expect remark(press, true) == "Changing layer 1 for a fresh Russet."
}
