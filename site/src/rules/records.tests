import ./season

test "more stars beat a better time, and a better time breaks a tie" {
  var records = Records {}
  records.add("Fair", Best { stars: 1, ticks: 2000 })
  records.add("Fair", Best { stars: 2, ticks: 3000 })
  records.add("Fair", Best { stars: 1, ticks: 1000 })
  records.add("Fair", Best { stars: 2, ticks: 3100 })
  expect records.best.get("Fair") == Best { stars: 2, ticks: 3000 }
  records.add("Fair", Best { stars: 2, ticks: 2900 })
  expect records.best.get("Fair") == Best { stars: 2, ticks: 2900 }
}

test "a failed round leaves no record" {
  var records = Records {}
  records.add("Fair", Best { stars: 0, ticks: 700 })
  expect records.best.is_empty()
}

test "a player picks up at the first market without a star, or at the last" {
  var records = Records {}
  for name in ["First Pressing", "Russet Fair", "Soft Saturday"] {
    records.add(name, Best { stars: 1, ticks: 1 })
  }

  expect records.place_in(season.plans) == 2
  for plan in season.plans { records.add(plan.name, Best { stars: 1, ticks: 1 }) }
  expect records.place_in(season.plans) == 11
}

test "no two markets share a name, since that's what a record is kept under" {
  expect Set.of(season.plans.map(plan => plan.name)).size == season.plans.size
}
