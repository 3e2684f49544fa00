import test_tabs { wait }
import ./cues
import ./helpers { open_small_game, pedal, pick }
import ./rules/playing { market_named }
import ./rules/round { Round }

type FakeSpeaker {}

FakeSpeaker is Speaker {
  fn play(self, _note: Note) {}
}

with test_tabs, Speaker = FakeSpeaker {}

fn notes_played() -> List<Note> { Speaker.play.calls.map(call => call.args.note) }

test "a muted game plays no note, and M brings them back" {
  set_time_limit(2m)
  tab = open_small_game()
  tab.click("Mute")
  pedal(tab, 4300ms)
  wait(2s)
  expect tab.is_visible("Too much on the floor")
  expect Speaker.play never called
  tab.press("m")
  tab.press("r")
  pedal(tab, 2s)
  expect Speaker.play called
}

test "the alarm sounds from when the cloths go red until they burst" {
  set_time_limit(2m)
  alarm = Note { from: 190.0, to: 300.0, seconds: 0.13, volume: 0.08, is_rough: true }
  tab = open_small_game()
  tab.key_down("space")

  // They're red from 2.63 seconds to 4.12, and the alarm repeats every 0.16.
  for (delay, count) in [(2600ms, 0), (200ms, 1), (1300ms, 9), (200ms, 9)] {
    wait(delay)
    expect notes_played().count(note => note == alarm) == count
  }
}

// A plip's pitch is partly random.
fn without_pitch(note: Note) -> Note { Note { ..note, from: 0.0, to: 0.0 } }

test "through a win and a loss, each frame plays just the notes that its cues call for" {
  set_time_limit(3m)
  tab = open_small_game()
  (on, off, last_cue) = each((220, 150, Cue.fanfare), (430, 200, Cue.bell))
  var round = Round(market_named("First Pressing"), :player), called_for = List<Cue>()
  while round.outcome() is none {
    beat = round.ticks % (on + off)
    if beat == 0 { tab.key_down("space") }
    if beat == on { tab.key_up("space") }
    wait(100ms)

    before = cues.tally(round)
    round.advance(100, beat < on)
    called_for.append(cues.since(before, round))
    expect notes_played().map(without_pitch) == called_for.flat_map(notes_of).map(without_pitch)
  }

  expect called_for.last() == last_cue
}

test "a change of layer is heard, unless the game is muted" {
  set_time_limit(2m)
  tab = open_small_game()
  pick(tab, "Second Helpings")
  is_silent = each(false, true)
  if is_silent { tab.press("m") }
  for key in ["space", "1"] { tab.press(key) }
  wait(2500ms)
  expect notes_played() == (if is_silent { [] } else { notes_of(:layer_out) + notes_of(:layer_in) })
}

test "a hurried change of layer has the same notes, at the same pitch" {
  set_time_limit(2m)
  tab = open_small_game()
  pick(tab, "Second Helpings")
  for key in ["h", "space", "1"] { tab.press(key) }
  wait(1s)
  expect notes_played() == notes_of(:layer_out) + notes_of(:layer_in)
}
