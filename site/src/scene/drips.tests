import ../rules/layer { Recipe }

fn run(edit press: Press, edit drips: Drips, is_pedaling: Bool, ticks: Int) {
  for _ in 0..ticks {
    press.tick(is_pedaling)
    drips.follow(press, 0.01)
  }
}

test "there's a drip for every 22 drops that leave, and they all land" {
  var press = Press([Recipe { apple: :pippin }], 3)
  var drips = Drips(press)
  run(edit press, edit drips, true, 200)
  expect not drips.falling.is_empty() and drips.falling.all(drip => drip.kind == :clear)
  run(edit press, edit drips, false, 200)
  expect (drips.made - press.row.drops() / 22).abs() <= 1
  expect drips.falling.is_empty()
}

test "a burst throws up a spray" {
  var press = Press([Recipe { apple: :pippin }], 3)
  var drips = Drips(press)
  while press.burst_count() == 0 { run(edit press, edit drips, true, 1) }
  expect drips.falling.count(drip => drip.kind == :spilled) >= 70
}

test "a change of layer makes no drips, whichever of the two holds more" {
  (crab, bramley) = (Recipe { apple: :crab }, Recipe { apple: :bramley })
  var press = Press([bramley], 3, cart: [crab, bramley])
  var drips = Drips(press)
  for _ in 0..2 {
    press.toggle_mark(0)
    expect press.begin_change()
    run(edit press, edit drips, false, 200)
  }

  expect drips.made == 0
  run(edit press, edit drips, true, 200)
  expect (drips.made - press.row.drops() / 22).abs() <= 1
}
