import test_tabs { BrowserTab, css, role, wait }
import ./helpers {
  clock, drops, heading, ledger, open_game, open_small_game, pedal, pick, play_round, progress,
  stars_won,
}
import ./rules/playing { press_at }

with test_tabs

// What the result's card shows beside each of its three goals.
fn goal_figures(tab: BrowserTab) -> List<Text> { tab.texts(css(".results li strong")) }

test "the order is shown until the first push" {
  tab = open_small_game()
  expect heading(tab) == ["First Pressing"] and tab.is_visible("Market 1 of 12")
  expect tab.is_visible("Fill 3 bottles with clear cider in 37 seconds.")
  pedal(tab, 200ms)
  expect heading(tab).is_empty()
}

test "a good rhythm wins three stars, and Enter goes on to the next market" {
  set_time_limit(2m)
  tab = open_small_game()
  play_round(tab, 2500ms, 2s)

  var press = press_at("First Pressing"), ticks = 0
  while not press.row.is_full() {
    press.tick(ticks % 450 < 250)
    ticks += 1
  }

  expect heading(tab) == ["The row is full!"] and stars_won(tab) == 3
  expect goal_figures(tab) == ["3 of 3", "3 of 3", "{ticks / 100}.{(ticks % 100).zero_pad(2)} s"]
  expect tab.is_visible("And beat Gran's 21.77 s") and tab.is_visible("Time to spare")

  // Someone who's still pedaling doesn't lose the result.
  tab.press("space")
  expect stars_won(tab) == 3

  tab.press("enter")
  expect heading(tab) == ["Russet Fair"] and ledger(tab) == [92_000, 0, 0, 92_000]
}

test "strokes that go into the red fill the row, but cloud it" {
  set_time_limit(2m)
  tab = open_small_game()
  play_round(tab, 3400ms, 2500ms)
  expect stars_won(tab) == 1 and goal_figures(tab)[..2] == ["3 of 3", "1 of 3"]
  expect tab.has_text(css(".lesson"), "lets pulp into the bottle")
}

test "never letting go ends on the floor, and trying again brings fresh pulp" {
  set_time_limit(2m)
  tab = open_small_game()
  pedal(tab, 15s)
  expect heading(tab) == ["Too much on the floor"] and stars_won(tab) == 0
  expect goal_figures(tab) == ["1 of 3", "1 of 3", "unfinished"]
  expect not tab.is_visible("Next market")
  tab.click("Try again")
  expect heading(tab) == ["First Pressing"] and ledger(tab) == [75_000, 0, 0, 75_000]
}

fn expect_lost_to_the_floor(tab: BrowserTab, time_left: Str, at_end: [Int]) {
  expect heading(tab) == ["Too much on the floor"] and stars_won(tab) == 0
  expect clock(tab) == time_left and drops(tab) == at_end
}

test "after bursting every cloth, the player is told so and gets the result two seconds later" {
  set_time_limit(2m)
  tab = open_small_game()
  pedal(tab, 4300ms)
  wait(700ms)
  expect heading(tab).is_empty() and tab.is_visible("Too little is left to fill the row.")
  wait(1100ms)
  expect heading(tab).is_empty()
  wait(100ms)
  expect_lost_to_the_floor(tab, "31 s", [56_985, 11_913, 6102])
}

test "the coach doesn't urge on a player whose whole cloths hold too little" {
  set_time_limit(2m)
  tab = open_small_game()
  pick(tab, "Harvest Home")
  pedal(tab, 4100ms)
  wait(1900ms)
  expect heading(tab).is_empty() and tab.is_visible("Too little is left to fill the row.")
  wait(100ms)
  expect_lost_to_the_floor(tab, "51 s", [97_179, 20_472, 9349])
}

test "a pause holds back the last two seconds of a lost round" {
  set_time_limit(2m)
  tab = open_small_game()
  pedal(tab, 4300ms)
  wait(700ms)
  tab.click("Pause")
  wait(1m)
  expect heading(tab) == ["Paused"]
  tab.click("Carry on")
  wait(1100ms)
  expect heading(tab).is_empty()
  wait(100ms)
  expect_lost_to_the_floor(tab, "31 s", [56_985, 11_913, 6102])
}

test "the market opens on time, and nothing more can be bottled" {
  set_time_limit(2m)
  tab = open_small_game()
  pedal(tab, 1s)
  wait(35s)
  expect heading(tab).is_empty()
  wait(1200ms)
  expect heading(tab) == ["The market opened without you"] and progress(tab) == ["0 of 3", "0 s"]
  at_opening = ledger(tab)
  pedal(tab, 2s)
  expect ledger(tab) == at_opening
}

test "starting over in the middle of a stroke waits for a new push" {
  tab = open_small_game()
  tab.key_down("space")
  wait(1s)
  tab.press("r")
  tab.key_repeat("space")
  wait(2s)
  expect progress(tab) == ["0 of 3", "37 s"] and ledger(tab)[1] == 0
}

test "Space pedals, even after a button has been clicked" {
  tab = open_small_game()
  tab.click("Start over")
  pedal(tab, 1s)
  wait(200ms)
  expect ledger(tab)[1] > 0
}

test "an Enter that's still down from pedaling doesn't dismiss the result" {
  set_time_limit(2m)
  tab = open_small_game()
  tab.focus("Hold to pedal")
  tab.key_down("enter")
  wait(15s)
  expect tab.is_focused("Try again")
  tab.key_repeat("enter")
  expect heading(tab) == ["Too much on the floor"]
}

test "a double click on Watch Gran shows Gran, and doesn't take the bicycle from her" {
  tab = open_game()
  tab.double_click("Watch Gran do it")
  wait(1s)
  expect heading(tab) == ["“Push…”"]
}

test "Second Helpings' card and the help both explain the cart" {
  tab = open_small_game()
  pick(tab, "Second Helpings")
  expect tab.has_text(css(".note"), "The cart has fresh layers. Mark a tired one")
  tab.click("How to play")
  expect tab.has_text(css("dialog"), "it's changed for the next in the cart")
}

test "a player who throws out two full layers and loses is told to press them drier" {
  set_time_limit(3m)
  tab = open_small_game()
  pick(tab, "Second Helpings")
  pedal(tab, 100ms)
  for (delay, key) in [(400ms, "1"), (2500ms, "2")] {
    wait(delay)
    tab.press(key)
  }

  wait(2s)
  play_round(tab, 2300ms, 2s)
  expect ledger(tab)[1..3] == [67_636, 49_966]
  expect tab.texts(css(".lesson"))
    == ["What's left in a layer is spilled when it's changed. Press it drier first."]
}
