import ./season

fn first_market() -> Market { Market(season.plans[0]) }

// Plays to the end, pedaling for `on` tenths of a second and then resting for `off`.
fn played(on: Int, off: Int) -> Round {
  var round = Round(first_market(), :player)
  while round.outcome() is none { round.advance(100, round.ticks / 10 % (on + off) < on) }
  round
}

test "the game runs at the same speed on a fast screen and a slow one" {
  var fast = Round(first_market(), :player), slow = Round(first_market(), :player)
  for _ in 0..300 { fast.advance(7, true) }
  for _ in 0..60 { slow.advance(35, true) }
  expect fast.ticks == 210 and slow.ticks == 210
  expect fast.press.row == slow.press.row
}

test "a frame that comes a minute late moves the press by a tenth of a second" {
  var round = Round(first_market(), :player)
  round.advance(60_000, true)
  expect round.ticks == 10
}

test "however the frames are spaced, a cloth is red in at least 14 of them before it bursts" (
  gaps: List<u16>,
) {
  var round = Round(first_market(), :player), frame = 0, red_frames = 0
  while round.press.burst_count() == 0 {
    round.advance(gaps.get(frame) else 5000, true)
    frame += 1
    if round.press.layers[0].cloth.is_tearing() { red_frames += 1 }
  }

  expect red_frames >= 14
}

test "someone who never pedals is too late" {
  round = played(0, 1)
  expect round.outcome() == :too_late and round.seconds_left() == 0 and round.stars() == 0
}

test "someone who never rests spills too much, and needn't wait for the market to hear it" {
  round = played(1, 0)
  expect round.outcome() == :spilled_too_much and round.stars() == 0
  expect round.press.spilled > 45_000 and round.ticks < 1500
}

test "the stars are for a full row, a clear one and a quick one" {
  expect played(34, 25).stars() == 1
  expect played(20, 35).stars() == 2
  expect played(25, 20).stars() == 3
}

test "Gran ignores the button, and takes just as long as she did in her rehearsal" {
  var round = Round(first_market(), :gran)
  while round.outcome() is none { round.advance(16, true) }
  expect round.outcome() == :filled and round.ticks == round.market.gran_ticks
}
