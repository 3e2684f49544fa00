import test_tabs { BrowserTab, css, role, wait }
import ./helpers {
  best_at, has_result, ledger, open_small_game, pedal, pick, play_round, progress, stars_won,
}

with test_tabs

fn times(tab: BrowserTab) -> List<Text> { tab.texts(css(".tile small")) }

test "a win is kept over a reload, and the player picks up at the next market" {
  set_time_limit(2m)
  tab = open_small_game()
  play_round(tab, 2500ms, 2s)
  time = tab.texts(css(".results li strong"))[2]
  expect tab.texts(role(:alert)) == []
  tab.reload()
  expect tab.is_visible("Market 2 of 12")
  tab.click("Markets")
  expect times(tab)[..2] == [time, "Not filled yet"] and tab.is_visible("3 of 36 stars")
}

test "a win is kept even if the player starts over before another frame is drawn" {
  set_time_limit(2m)
  tab = open_small_game()
  var frame = 0
  while not has_result(tab) {
    if frame % 45 == 0 { tab.key_down("space") }
    if frame % 45 == 25 { tab.key_up("space") }
    wait(100ms)
    frame += 1
  }

  tab.press("r")
  tab.click("Markets")
  expect tab.is_visible("3 of 36 stars")
}

test "Gran's cider earns the player nothing" {
  set_time_limit(2m)
  tab = open_small_game()
  tab.click("Watch Gran do it")
  wait(23s)
  expect tab.is_visible("Now you try.")
  tab.click("Markets")
  expect tab.is_visible("0 of 36 stars")
}

test "each market shows its own stars and time" {
  tab = open_small_game()
  saved =
    `{"best":{"Russet Fair":{"stars":2,"ticks":3105},"Harvest Home":{"stars":3,"ticks":4700}}}`
  tab.store(:local, "records", saved)
  tab.click("Markets")
  expect times(tab).filter(time => time != "Not filled yet") == ["31.05 s", "47.00 s"]
  expect best_at(tab, "Russet Fair") == (2, "31.05 s")
  expect best_at(tab, "Harvest Home") == (3, "47.00 s")
  expect tab.is_visible("5 of 36 stars")
}

test "a damaged record doesn't stop the game" {
  tab = open_small_game()
  tab.store(:local, "records", `{"best":{"First Pressing":{"stars":9,"ticks":-1}}}`)
  tab.reload()
  expect tab.is_visible("Market 1 of 12")
}

test "picking a market in the middle of a round sets up its stack" {
  tab = open_small_game()
  pedal(tab, 1s)
  pick(tab, "Harvest Home")
  wait(300ms)

  // That's five rings each of 4600, 5200, 3800, 5600 and 6200 drops.
  expect ledger(tab) == [127_000, 0, 0, 127_000] and progress(tab) == ["0 of 7", "57 s"]
}

test "nothing moves behind the list, even if Space is pressed" {
  tab = open_small_game()
  pedal(tab, 1500ms)
  tab.click("Markets")
  stopped = ledger(tab)
  tab.focus("Close")
  tab.key_down("space")
  wait(3s)
  expect tab.count(role(:dialog)) == 1 and ledger(tab) == stopped
}

test "a surprise mix is new each time, but starting over keeps it" {
  tab = open_small_game()
  var totals = Set<Int>()
  for _ in 0..3 {
    tab.click("Markets")
    tab.click("Surprise mix")
    total = ledger(tab)[3]
    tab.click("Start over")
    expect ledger(tab)[3] == total and tab.is_visible("Out of season")
    totals.add(total)
  }

  expect totals.size == 3
}

test "a win at a surprise mix isn't kept" {
  set_time_limit(3m)
  tab = open_small_game()
  tab.click("Markets")
  tab.click("Surprise mix")
  play_round(tab, 2200ms, 2s)
  expect tab.is_visible("The row is full!") and tab.stored(:local, "records") is none
}

test "Space presses a button in the list, as it would on any page" {
  tab = open_small_game()
  tab.click("Markets")
  tab.press_in("Close", "space")
  expect tab.count(role(:dialog)) == 0 and tab.is_visible("Watch Gran do it")
}

test "a win still shows, and the game goes on, when there's no room to save it" {
  set_time_limit(2m)
  tab = open_small_game()
  tab.set_storage_full(true)
  play_round(tab, 2500ms, 2s)
  expect tab.texts(role(:alert)) == ["This result couldn't be saved on this device."]
  tab.click("Next market")
  expect tab.is_visible("Market 2 of 12")
  pedal(tab, 1500ms)
  expect ledger(tab)[1] > 0
}

test "a win doesn't erase what another tab saved during the round" {
  set_time_limit(2m)
  tab = open_small_game()
  pedal(tab, 100ms)
  tab.store(:local, "records", `{"best":{"Russet Fair":{"stars":2,"ticks":3105}}}`, is_heard: false)
  play_round(tab, 2500ms, 2s)
  tab.click("Markets")
  expect tab.is_visible("5 of 36 stars")
}

test "letting go of Space after opening the list doesn't throw the round away" {
  tab = open_small_game()
  tab.key_down("space")
  wait(2s)
  tab.click("Markets")
  stopped = ledger(tab)
  tab.key_repeat("space")
  tab.key_up("space")
  expect ledger(tab) == stopped and stopped[1] > 0
  expect tab.is_visible("The season")
}

test "Next market leads from Harvest Home to Second Helpings" {
  set_time_limit(3m)
  tab = open_small_game()
  pick(tab, "Harvest Home")
  play_round(tab, 2500ms, 2300ms)
  wait(1s)
  tab.click("Next market")
  expect tab.is_visible("Market 9 of 12") and tab.is_visible("Second Helpings")
  expect tab.is_visible("Fill 8 bottles with clear cider in 82 seconds.")
  tab.click("Markets")
  expect tab.texts(css(".tile strong"))[7..]
    == ["Harvest Home", "Second Helpings", "Barrow Fair", "First Frost", "Wassail"]
}

test "a surprise mix comes after Wassail" {
  set_time_limit(3m)
  tab = open_small_game()
  pick(tab, "Wassail")
  for stroke in 0..12 {
    pedal(tab, 2300ms)
    if 3 <= stroke < 7 { tab.press(["2", "3", "4", "1"][stroke - 3]) }
    wait(2200ms)
  }

  expect tab.is_visible("The row is full!") and not tab.is_visible("Next market")
  tab.click("Surprise mix")
  expect tab.is_visible("Out of season")
}

// A high-contrast theme takes the colors away, so this reads only the stars' shapes.
fn tile_stars(tab: BrowserTab) -> List<Text> { tab.texts(css(".tile .stars")) }

test "a market's stars are hollow until they're won, whether or not it's the current one" {
  set_time_limit(2m)
  tab = open_small_game()
  tab.click("Markets")
  expect tile_stars(tab) == List.filled(12, "☆☆☆")
  tab.click("Close")
  wait(600ms)
  play_round(tab, 2500ms, 2s)
  for current in ["First Pressing", "Russet Fair"] {
    pick(tab, current)
    wait(600ms)
    tab.click("Markets")
    expect tile_stars(tab)[0] == "★★★" and tile_stars(tab)[1..] == List.filled(11, "☆☆☆")
    tab.click("Close")
  }
}

test "a faster win with fewer stars leaves the best result, and one with as many replaces it" {
  set_time_limit(5m)
  tab = open_small_game()
  for (on, off, stars, time, best_time) in [
    (2s, 3500ms, 2, "28.54 s", "28.54 s"),
    (3400ms, 2500ms, 1, "25.50 s", "28.54 s"),
    (2s, 3s, 2, "26.24 s", "26.24 s"),
  ] {
    play_round(tab, on, off)
    expect stars_won(tab) == stars and tab.is_visible(time)
    expect tab.is_visible("Clear as a bell. Now find where the seconds went.") == (stars == 2)
    tab.click("Markets")
    expect best_at(tab, "First Pressing") == (2, best_time)
    tab.press("escape")
    wait(1s)
    tab.click("Try again")
  }
}
