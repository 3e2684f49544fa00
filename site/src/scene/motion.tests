import ../rules/layer { Recipe }

test "the pedals turn while the rider works, and come to rest afterward" {
  press = Press([Recipe { apple: :pippin }], 1)
  var motion = Motion(press)
  for _ in 0..10 { motion.follow(press, true, 0.1) }
  expect motion.crank > 6.0
  for _ in 0..10 { motion.follow(press, false, 0.1) }
  stopped_at = motion.crank
  for _ in 0..10 { motion.follow(press, false, 0.1) }
  expect motion.crank - stopped_at < 0.01
}

test "only a full row is celebrated" {
  for (bottles, triumph) in [(1, 0.0), (0, 1.0)] {
    press = Press([Recipe { apple: :pippin }], bottles)
    var motion = Motion(press)
    for _ in 0..30 { motion.follow(press, false, 0.1) }
    expect motion.triumph == triumph
  }
}
