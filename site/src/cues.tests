import ./rules/playing { market_named }

// Plays the first market in a rhythm, which is given in ticks, and returns every cue.
fn cues_for(on: Int, off: Int) -> List<Cue> {
  var round = Round(market_named("First Pressing"), :player), cues = List<Cue>()
  while round.outcome() is none {
    before = tally(round)
    round.advance(20, round.ticks % (on + off) < on)
    cues.append(since(before, round))
  }

  cues
}

test "a clean win has a cork for each bottle, no alarm and one fanfare" {
  cues = cues_for(230, 200)
  expect cues.count(cue => cue == :cork) == 3 and not cues.has(:alarm)
  expect cues.count(cue => cue == :fanfare) == 1 and cues.last() == :fanfare
}

test "a cloth creaks, and then sounds the alarm, before it bursts" {
  cues = cues_for(1, 0)
  places = [Cue.creak, Cue.alarm, Cue.burst, Cue.bell].filter_map(cue => cues.find(cue))
  expect places.size == 4 and places == places.sorted()
}

test "an idle press is silent until the bell" { expect cues_for(0, 1) == [Cue.bell] }

test "each change is heard as it begins and as it ends, even if another follows straight on" {
  var round = Round(market_named("Second Helpings"), :player), sounds = List<(Int, Cue)>()
  for frame in 0..100 {
    if frame < 2 { round.toggle_mark(frame) }
    before = tally(round)
    round.advance(70, false)
    for cue in since(before, round) { sounds.push((round.ticks, cue)) }
  }

  expect sounds == [(7, :layer_out), (203, :layer_in), (203, :layer_out), (406, :layer_in)]
}
