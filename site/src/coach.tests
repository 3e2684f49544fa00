import ./rules/layer { Recipe }

// Pedals without a pause, and returns each different remark.
fn remarks_on(stack: [Recipe], ticks: Int) -> List<Text> {
  var press = Press(stack, 8), said = List<Text>()
  for _ in 0..ticks {
    press.tick(true)
    if said.last() != remark(press, true) { said.push(remark(press, true)) }
  }

  said
}

test "soft pulp is said to be sealed before it's near its pegs" {
  expect remarks_on([Recipe { apple: :mcintosh }], 200)[..2]
    == ["Squeezing. Watch the bulge.", "The edges are packed tight, and the juice is trapped."]
}

test "the warning names the layer that's in trouble" {
  said = remarks_on([Recipe { apple: :crab }, Recipe { apple: :bramley }], 300)
  expect said.last() == "Let go! The Bramley cloth is over its limit."
}
