import ./level { ticks_per_second }

// Keeps a steady load on the pulp, and returns the drops that come out.
fn hold(edit pulp: Pulp, load: Level, seconds: Int) -> Int {
  var escaped = 0
  for _ in 0..seconds * ticks_per_second {
    escaped += pulp.seep(load, resting_pressure)
    pulp.settle(load)
  }

  escaped
}

test "pressure rises with the juice in a ring and the load on it" {
  var pulp = Pulp(:pippin)
  expect pulp.pressure(0, 0) == 1600 and pulp.pressure(0, 4000) == 5600
  pulp.rings[0].drops = 2500
  expect pulp.pressure(0, 0) == 800 and pulp.pressure(0, 4000) == 2800
}

test "fresh pulp keeps its juice until it's squeezed" (apple: Apple) {
  var pulp = Pulp(apple)
  expect hold(edit pulp, 0, 5) == 0
  expect pulp == Pulp(apple)
}

test "a squeeze drains and packs the outer rings first" (apple: Apple) {
  var pulp = Pulp(apple)
  expect hold(edit pulp, 6000, 2) > 1000
  for ring in 0..rim {
    expect pulp.rings[ring].drops > pulp.rings[ring + 1].drops
    expect pulp.rings[ring].packing < pulp.rings[ring + 1].packing
  }
}

test "a long hard squeeze seals most of the juice in" {
  var pulp = Pulp(:pippin)
  _ = hold(edit pulp, full, 4)
  expect hold(edit pulp, full, 10) < 20
  expect pulp.wetness() > 8000
}

test "a pause loosens the rim, and lets juice seep out to it" (apple: Apple) {
  var pulp = Pulp(apple)
  _ = hold(edit pulp, 7000, 3)
  squeezed = pulp
  expect hold(edit pulp, 0, 15) == 0
  expect pulp.seal() == 0
  expect pulp.rings[rim].drops > squeezed.rings[rim].drops
  expect pulp.rings[0].drops < squeezed.rings[0].drops
}

test "squeezing with pauses gets more juice than squeezing all the time" {
  var patient = Pulp(:pippin), greedy = Pulp(:pippin)
  for _ in 0..5 {
    _ = hold(edit patient, 6000, 2) + hold(edit patient, 0, 2)
    _ = hold(edit greedy, 6000, 4)
  }

  expect full - patient.wetness() > 2 * (full - greedy.wetness())
}

test "a ring that's one drop wetter than the next keeps that drop" {
  var pulp = Pulp(:mcintosh)
  _ = hold(edit pulp, 1, 1) + hold(edit pulp, 0, 1)
  for ring in 0..rim { expect pulp.rings[ring].drops >= pulp.rings[ring + 1].drops }
}

test "juice never overshoots, leaving a ring drier than the one outside it" (
  apple: Apple,
  loads: List<Level>,
) {
  var pulp = Pulp(apple)
  for load in loads {
    _ = hold(edit pulp, load, 1)
    for ring in 0..rim { expect pulp.rings[ring].drops >= pulp.rings[ring + 1].drops }
  }
}
