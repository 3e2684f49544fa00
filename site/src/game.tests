import test_tabs { css, wait }
import ./helpers { clock, drops, heading, is_pedal_down, ledger, open_small_game, pedal, progress }

with test_tabs

test "a pause stops the press and the clock, and carrying on doesn't pedal" {
  tab = open_small_game()
  pedal(tab, 1500ms)
  tab.click("Pause")
  stopped = ledger(tab)
  wait(3s)
  expect ledger(tab) == stopped and progress(tab) == ["0 of 3", "36 s"]
  tab.click("Carry on")
  wait(3s)
  expect progress(tab) == ["0 of 3", "33 s"]
  expect tab.is_visible("The pulp has opened up. Pedal!")
}

test "P pauses and carries on, and so does a push on the pedal" {
  tab = open_small_game()
  tab.press("p")
  expect not tab.is_visible("Carry on")
  pedal(tab, 500ms)
  for key in ["p", "space"] {
    tab.press("p")
    expect tab.is_visible("Carry on")
    tab.press(key)
    expect not tab.is_visible("Carry on")
  }
}

test "a cloth can't burst while the tab is hidden, and the key that was down is let go" {
  tab = open_small_game()
  tab.key_down("space")
  wait(3300ms)
  expect tab.is_visible("Let go! The Pippin cloth is over its limit.")
  tab.hide()
  wait(1m)
  tab.show()
  wait(2s)
  tab.click("Carry on")
  wait(3s)
  expect ledger(tab)[2] == 0 and not is_pedal_down(tab)
}

test "Gran fills the row in her own time, and then hands over fresh pulp" {
  set_time_limit(2m)
  tab = open_small_game()
  tab.click("Watch Gran do it")
  wait(1s)
  expect tab.is_visible("“Push…”") and is_pedal_down(tab)
  wait(2s)
  expect tab.is_visible("“…and let it breathe.”") and not is_pedal_down(tab)
  wait(19s)
  expect tab.has_text(css(".note"), "Gran filled the row in 21.77 s, without hurrying.")
  tab.click("My turn")
  expect ledger(tab) == [75_000, 0, 0, 75_000] and tab.is_visible("Watch Gran do it")
}

test "pedaling takes over from Gran, but keeps none of her cider" {
  tab = open_small_game()
  tab.click("Watch Gran do it")
  wait(2s)
  expect ledger(tab)[1] > 5000
  tab.key_down("space")
  expect ledger(tab)[1] == 0 and tab.count(css(".note")) == 0
  wait(1s)
  expect ledger(tab)[1] > 0
}

test "a push starts the player's own round at once, whether Gran is paused or has finished" {
  set_time_limit(2m)
  tab = open_small_game()
  tab.click("Watch Gran do it")
  if each(true, false) {
    wait(2s)
    tab.press("p")
    expect heading(tab) == ["Paused"]
  } else {
    wait(21_800ms)
    expect heading(tab) == ["“There. Easy.”"]
  }

  tab.key_down("space")
  expect drops(tab) == [75_000, 0, 0] and heading(tab).is_empty()
  wait(1s)
  tab.key_up("space")
  wait(3s)
  expect drops(tab) == [71_046, 3954, 0] and clock(tab) == "33 s"
}

test "Gran carries on after a pause that came before her first frame" {
  tab = open_small_game()
  tab.click("Watch Gran do it")
  tab.press("p")
  wait(1s)
  tab.press("p")
  wait(1s)
  expect ledger(tab)[1] > 0
}

test "whoever is riding, and however and whenever the game is stopped, it can be carried on" {
  set_time_limit(3m)
  tab = open_small_game()
  is_gran = each(true, false)
  for delay in [0ms, 100ms] {
    for way in ["P", "Pause", "hiding", "a dialog"] {
      tab.press("r")
      if is_gran { tab.click("Watch Gran do it") } else { tab.press("space") }
      wait(delay)
      match way {
        "P" => tab.press("p")
        "Pause" => tab.click("Pause")
        "hiding" => {
          tab.hide()
          tab.show()
        }
        else => {
          tab.click("Markets")
          tab.press("escape")
        }
      }

      wait(1s)
      expect tab.is_visible("Carry on") and clock(tab) == "37 s"
      tab.press("p")
      wait(1200ms)
      expect clock(tab) == "36 s"
    }
  }
}
