test "a joint is a bone's length from both ends of its limb" {
  knee = joint(at(0.0, 0.0), at(0.0, 80.0), 50.0, -1.0)
  expect knee.x.is_near(30.0, 0.001) and knee.y.is_near(40.0, 0.001)
}

test "a limb that can't reach is held straight" {
  expect joint(at(0.0, 0.0), at(500.0, 0.0), 50.0, 1.0) == at(50.0, 0.0)
}
