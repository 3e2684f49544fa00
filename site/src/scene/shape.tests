import ../rules/layer { Recipe }
import ../rules/season

test "the pegs are 58 pixels out for a new cloth, and 46 for a patched one" {
  press = Press([Recipe { apple: :crab }, Recipe { apple: :crab, weave: :patched }], 1)
  expect shapes_of(press).map(shape => shape.peg) == [58.0, 46.0]
}

test "the layers lie in order, with a rack under each, and sink under a load" {
  var press = Press(List.filled(5, Recipe { apple: :pippin }), 5)
  expect shapes_of(press).map(shape => shape.top) == [-458.0, -402.0, -346.0, -290.0, -234.0]
  for _ in 0..200 { press.tick(true) }

  // The load alone would bring the top down to -430.6, and the lost juice takes it further.
  expect shapes_of(press)[0].top > -430.0
}

test "each layer bulges by its own strain" {
  var press = Press([Recipe { apple: :crab }, Recipe { apple: :bramley }], 5)
  for _ in 0..280 { press.tick(true) }
  expect shapes_of(press).map(shape => shape.bulge > shape.peg) == [false, true]
}

// The beam's underside is at -502, the posts are 202 from the middle, and a tag is 20 high.
test "every layer of every mix stays inside the frame, with room for its tag" (seed: u32) {
  for plan in [season.plans[seed % 12], season.surprise(seed)] {
    var press = Press(plan.stack, 8)
    for tick in 0..700 {
      press.tick(true)
      if tick % 50 > 0 { continue }
      expect shapes_of(press).all(it => it.top > -502.0 and it.reach() < 202.0 and it.height > 20.0)
    }
  }
}
