// The second for which a result's buttons take no press.
import test_tabs { BrowserTab, becomes_true, css, role, wait }
import ./helpers {
  Hand, best_at, clock, has_result, heading, ledger, open_on_phone, open_small_game, pedal,
  stars_won,
}

with test_tabs

// The ways to press a button. Space never does, since it always means the pedal.
const hands = [Hand.enter, Hand.mouse, Hand.finger]

// Returns at the moment that the result appears.
fn wait_for_result(tab: BrowserTab) {
  expect not has_result(tab)
  expect becomes_true(5s, () => has_result(tab))
}

fn burst_the_cloths(tab: BrowserTab) {
  pedal(tab, 4300ms)
  wait_for_result(tab)
}

// The row fills during the sixth push, so Enter is still down afterward.
fn win_with_enter(tab: BrowserTab) {
  tab.focus("Hold to pedal")
  for _ in 0..5 {
    tab.key_down("enter")
    wait(2200ms)
    tab.key_up("enter")
    wait(1500ms)
  }

  tab.key_down("enter")
  wait_for_result(tab)
}

test "the next push on Enter leaves a win on the screen, and a later one goes on" {
  set_time_limit(2m)
  tab = open_small_game()
  win_with_enter(tab)
  wait(160ms)
  tab.key_up("enter")
  tab.press("enter")
  expect heading(tab) == ["The row is full!"]
  expect stars_won(tab) == 3 and tab.is_visible("20.54 s")
  wait(2s)
  tab.press("enter")
  expect heading(tab) == ["Russet Fair"]
}

test "a long push by a thumb that lands on Try again leaves the result, and the next tap counts" {
  set_time_limit(2m)
  tab = open_on_phone()
  tab.finger_down(css("canvas"), 60.0, 100.0)
  wait(4300ms)
  tab.finger_up()
  wait_for_result(tab)
  wait(200ms)
  tab.finger_down("Try again", 10.0, 10.0)
  wait(2200ms)
  tab.finger_up()
  expect heading(tab) == ["Too much on the floor"]
  expect ledger(tab) == [56_985, 11_913, 6102, 75_000]
  tab.tap("Try again")
  expect ledger(tab) == [75_000, 0, 0, 75_000]
}

test "each result in turn ignores a click at 0.8 seconds, and takes one at 1.2" {
  set_time_limit(2m)
  tab = open_small_game()
  for is_hasty in [true, true, false] {
    burst_the_cloths(tab)
    wait(800ms)
    if is_hasty { tab.click("Try again") }
    wait(400ms)
    expect heading(tab) == ["Too much on the floor"]
    tab.click("Try again")
    expect ledger(tab) == [75_000, 0, 0, 75_000]
  }
}

test "R starts over at once after a win, which has been saved" {
  set_time_limit(2m)
  tab = open_small_game()
  win_with_enter(tab)
  expect tab.stored(:local, "records") is not none
  wait(160ms)
  tab.key_up("enter")
  wait(40ms)
  tab.press("r")
  expect heading(tab) == ["First Pressing"] and ledger(tab) == [75_000, 0, 0, 75_000]
  tab.click("Markets")
  expect best_at(tab, "First Pressing") == (3, "20.54 s")
}

test "however a round ends, no button takes a press for a second, and then Enter takes the main one" {
  set_time_limit(5m)
  tab = open_small_game()
  ending = each("The row is full!", "Too much on the floor", "The market opened without you")
  is_won = ending == "The row is full!"
  if is_won {
    win_with_enter(tab)
    tab.key_up("enter")
  } else if ending == "Too much on the floor" {
    burst_the_cloths(tab)
  } else {
    pedal(tab, 1s)
    wait(35s)
    wait_for_result(tab)
  }

  buttons: List<Text> = if is_won { ["Next market", "Try again"] } else { ["Try again"] }
  (card, at_end) = (tab.texts(css(".results")), ledger(tab))
  expect heading(tab) == [ending]

  // These are the first and the last millisecond of the wait.
  for delay in [0ms, 999ms] {
    wait(delay)
    for button in buttons {
      for hand in hands {
        hand.press(tab, button)
        expect tab.texts(css(".results")) == card and ledger(tab) == at_end
        expect tab.is_focused(buttons[0])
      }
    }
  }

  wait(1ms)
  tab.press("enter")
  expect heading(tab) == [if is_won { "Russet Fair" } else { "First Pressing" }]
}

test "whatever a press is made with, it counts by when it began and not by when it ended" {
  set_time_limit(5m)
  tab = open_on_phone()
  hand = each(Hand.enter, :mouse, :finger)
  for (start, length) in [(0ms, 1s), (999ms, 1ms), (500ms, 3s)] {
    burst_the_cloths(tab)
    wait(start)
    hand.go_down(tab, "Try again")
    wait(length)
    hand.come_up(tab)
    expect has_result(tab)
    hand.press(tab, "Try again")
    expect ledger(tab) == [75_000, 0, 0, 75_000]
  }
}

test "a push that began before the result doesn't press the button that appears under it" {
  set_time_limit(5m)
  tab = open_on_phone()
  burst_the_cloths(tab)
  (button, canvas) = (tab.bounding_box("Try again"), tab.bounding_box(css("canvas")))
  for hand in hands {
    tab.press("r")
    pedal(tab, 6s)
    tab.focus("Hold to pedal")
    hand.go_down(tab, css("canvas"), x: button.x + 10.0, y: button.y + 10.0 - canvas.y)
    wait_for_result(tab)
    wait(1s)
    hand.come_up(tab)
    expect has_result(tab)
  }
}

test "an early press doesn't count because a later one has begun beside it" {
  set_time_limit(2m)
  tab = open_on_phone()
  for (early, late) in [(Hand.mouse, Hand.finger), (Hand.finger, Hand.mouse)] {
    burst_the_cloths(tab)
    early.go_down(tab, "Try again")
    wait(1s)
    late.go_down(tab, "Try again")
    early.come_up(tab)
    expect has_result(tab)
    late.come_up(tab)
    tab.press("r")
  }
}

test "a key that's held through the wait does nothing, even with a modifier" {
  set_time_limit(3m)
  tab = open_small_game()
  for modifier in ["shift", "ctrl", "alt", "meta"] {
    tab.focus("Hold to pedal")
    tab.key_down("enter")
    wait(6s)
    wait_for_result(tab)
    for key in [modifier, "space"] { tab.key_down(key) }
    wait(1s)
    for key in ["space", "enter"] {
      tab.key_repeat(key)
      tab.key_up(key)
    }

    tab.key_up(modifier)
    expect has_result(tab)
    tab.press("r")
  }
}

test "the buttons look unready for a second, and then nothing on the card moves" {
  set_time_limit(2m)
  tab = open_small_game()
  win_with_enter(tab)
  places = tab.bounding_boxes(css(".results, .results button"))
  for (delay, unready_count) in [(0ms, 2), (999ms, 2), (1ms, 0)] {
    wait(delay)
    expect tab.count(css(".results button[aria-disabled=true]")) == unready_count
    expect tab.bounding_boxes(css(".results, .results button")) == places
  }
}

test "the second passes behind a dialog and in a hidden tab" {
  set_time_limit(2m)
  tab = open_small_game()
  burst_the_cloths(tab)
  tab.click("How to play")
  wait(500ms)
  tab.press("escape")
  tab.hide()
  wait(500ms)
  tab.show()
  tab.click("Try again")
  expect ledger(tab) == [75_000, 0, 0, 75_000]
}

test "the buttons along the top, and those on every other card, work at once" {
  set_time_limit(2m)
  tab = open_small_game()
  burst_the_cloths(tab)
  tab.click("Mute")
  expect tab.attribute("Mute", "aria-pressed") == "true"
  for opener in ["Markets", "How to play"] {
    tab.click(opener)
    expect tab.count(role(:dialog)) == 1
    tab.press("escape")
  }

  tab.click("Start over")
  tab.click("Watch Gran do it")
  tab.click("Pause")
  expect heading(tab) == ["Paused"]
  tab.press("enter")
  expect becomes_true(22s, () => heading(tab) == ["“There. Easy.”"])
  tab.press("enter")
  expect heading(tab) == ["First Pressing"]
}

test "a second finger's press also counts by when it began" {
  set_time_limit(2m)
  tab = open_on_phone()
  burst_the_cloths(tab)
  tab.finger_down("Hold to pedal", 20.0, 20.0, finger: 2)
  wait(999ms)
  Hand.finger.go_down(tab, "Try again")
  wait(1s)
  Hand.finger.come_up(tab)
  expect has_result(tab)
  Hand.finger.press(tab, "Try again")
  expect heading(tab) == ["First Pressing"]
}
