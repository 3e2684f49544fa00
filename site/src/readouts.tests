import test_tabs { BrowserTab, css, wait }
import ./helpers {
  clock, coach_says, color_in_scene, drops, is_cider, ledger, open_game, open_small_game, pedal,
  play_round, progress,
}

with test_tabs

test "three layers of Pippin start with 75,000 drops, all in the pulp" {
  tab = open_game()
  expect tab.texts(css(".ledger dt")) == ["In the pulp", "Bottled", "Spilled", "All drops"]
  expect tab.texts(css(".ledger dd")) == ["75,000", "0", "0", "75,000"]
}

test "the ledger adds up all the way through a squeeze and a burst" {
  set_time_limit(2m)
  tab = open_game()
  tab.key_down("space")
  for halves in 1..=14 {
    wait(500ms)
    expect drops(tab).sum() == 75_000 and ledger(tab)[3] == 75_000
    expect (coach_says(tab) == "Too little is left to fill the row.") == (9 <= halves <= 12)
  }

  expect ledger(tab) == [49_017, 11_913, 14_070, 75_000]
  expect coach_says(tab) == "0 of 3 stars."
}

test "the bottled figure agrees with the level in the bottle" {
  tab = open_game()
  pedal(tab, 1500ms)
  wait(2s)
  level = -8.0 - 76.0 * F64(ledger(tab)[1]) / 10_000.0
  expect is_cider(color_in_scene(tab, -60.0, level + 3.0))
  expect not is_cider(color_in_scene(tab, -60.0, level - 3.0))
  expect ledger(tab)[2] == 0
}

test "the clock waits for the first push, and a bottle counts only when it's full" {
  tab = open_game()
  wait(3s)
  expect progress(tab) == ["0 of 3", "37 s"]
  pedal(tab, 1500ms)
  wait(3s)
  expect progress(tab) == ["0 of 3", "33 s"]
  pedal(tab, 2s)
  expect progress(tab) == ["1 of 3", "31 s"]
}

test "the coach follows a stroke that goes on too long, and the rest after it" {
  set_time_limit(2m)
  tab = open_game()
  var said: List<Text> = [coach_says(tab)]
  tab.key_down("space")
  for tenth in 0..80 {
    if tenth == 33 { tab.key_up("space") }
    wait(100ms)
    if said.last() != coach_says(tab) { said.push(coach_says(tab)) }
  }

  expect said == [
    "Hold Space or the button to pedal. Let go to rest.",
    "Squeezing. Watch the bulge.",
    "Easy now. That's nearly at the pegs.",
    "Let go! The Pippin cloth is over its limit.",
    "Resting. Juice is seeping to the edges.",
    "The pulp has opened up. Pedal!",
  ]
}

test "the bar under the ledger is split in the same proportions as its figures" {
  set_time_limit(2m)
  tab = open_game()
  pedal(tab, 5500ms)
  whole = tab.bounding_box(css(".shares")).width
  for i, part in tab.bounding_boxes(css(".shares span")) {
    expect part.width.is_near(whole * F64(ledger(tab)[i]) / 75_000.0, 1.0)
  }

  expect tab.count(css(".shares span")) == 3
}

fn is_clock_urgent(tab: BrowserTab) -> Bool { tab.count(css(".progress .urgent")) == 1 }

test "the clock is shown as urgent from ten seconds before the market opens" {
  set_time_limit(2m)
  tab = open_small_game()
  pedal(tab, 1s)
  wait(25_900ms)
  expect clock(tab) == "11 s" and not is_clock_urgent(tab)
  wait(100ms)
  expect clock(tab) == "10 s" and is_clock_urgent(tab) and tab.is_visible("Market opens in")
}

test "time to spare isn't shown as urgent, however little there is" {
  set_time_limit(2m)
  tab = open_small_game()
  play_round(tab, 2s, 3500ms)
  expect tab.is_visible("Time to spare") and clock(tab) == "9 s" and not is_clock_urgent(tab)
}
