// The Hurry switch, as the player uses it. The waits here are in real time.
import test_tabs { BrowserTab, TestColor, css, role, wait }
import ./helpers {
  best_at, clock, color_in_scene, drops, has_result, is_hurried, is_pedal_down, open_on_phone,
  open_small_game, pedal, pick, stars_won,
}

with test_tabs

fn open_hurried() -> BrowserTab {
  tab = open_small_game()
  tab.press("h")
  tab
}

test "H doesn't start the clock, which then runs at twice the speed" {
  set_time_limit(2m)
  tab = open_hurried()
  tab.set_frame_rate(each(10, 20, 50))
  wait(1700ms)
  expect is_hurried(tab) and clock(tab) == "37 s" and tab.is_visible("Watch Gran do it")
  pedal(tab, 1s)
  wait(1s)
  expect clock(tab) == "33 s" and drops(tab) == [65_334, 9666, 0]
}

test "H takes effect at once in the middle of a round, and the clock doesn't jump" {
  set_time_limit(2m)
  tab = open_small_game()
  pedal(tab, 2s)
  for (at_press, later) in [("35 s", "31 s"), ("31 s", "29 s")] {
    tab.press("h")
    expect clock(tab) == at_press
    wait(2s)
    expect clock(tab) == later
  }

  expect drops(tab) == [65_334, 9666, 0]
}

test "a hurried change of layer keeps pace with the clock" {
  set_time_limit(2m)
  tab = open_hurried()
  pick(tab, "Second Helpings")
  tab.key_down("space")
  wait(500ms)
  tab.press("2")
  wait(500ms)
  tab.key_up("space")

  // The change runs from 1.4 to 2.4 seconds.
  for tenth in 11..=34 {
    wait(100ms)
    if tenth == 18 { tab.key_down("space") }
    if tenth == 20 { expect drops(tab) == [140_334, 12_888, 21_778] }
    expect tab.is_visible("Changing layer 2 for a fresh Pippin.") == (14 < tenth < 24)
  }

  tab.key_up("space")
  wait(600ms)
  expect drops(tab) == [130_851, 22_371, 21_778] and clock(tab) == "74 s"
}

test "Gran is hurried too, her time is by the round's clock, and Hurry outlasts the round" {
  set_time_limit(3m)
  tab = open_hurried()
  pick(tab, "Barrow Fair")
  tab.click("Watch Gran do it")
  wait(34_200ms)
  expect not tab.is_visible("Now you try.")
  wait(100ms)
  expect tab.is_visible("Now you try.") and drops(tab) == [43_952, 80_000, 34_048]
  expect tab.has_text(css(".note"), "Gran filled the row in 68.60 s")

  tab.click("My turn")
  pedal(tab, 1s)
  expect is_hurried(tab) and clock(tab) == "81 s"
  tab.press("r")
  pedal(tab, 1s)
  expect is_hurried(tab) and clock(tab) == "81 s"
  pick(tab, "First Pressing")
  pedal(tab, 1s)
  expect is_hurried(tab) and clock(tab) == "35 s"
}

test "a hurried win earns its stars and is kept over a reload, but Hurry isn't" {
  set_time_limit(2m)
  tab = open_hurried()
  for _ in 0..5 {
    pedal(tab, 1100ms)
    wait(700ms)
  }

  pedal(tab, 1100ms)
  expect not has_result(tab)
  wait(100ms)
  expect stars_won(tab) == 3 and tab.is_visible("20.36 s")
  expect drops(tab) == [44_991, 30_000, 9]
  tab.reload()
  expect tab.attribute("Hurry", "aria-pressed") == "false"
  tab.click("Markets")
  expect best_at(tab, "First Pressing") == (3, "20.36 s") and tab.is_visible("3 of 36 stars")
}

test "H doesn't end a pause" {
  set_time_limit(2m)
  tab = open_hurried()
  pedal(tab, 500ms)
  wait(500ms)
  for key in ["p", "h", "h"] { tab.press(key) }
  wait(10s)
  expect tab.is_visible("Carry on") and clock(tab) == "35 s"
  tab.press("p")
  wait(17_400ms)
  expect not has_result(tab)
  wait(100ms)
  expect has_result(tab) and clock(tab) == "0 s" and drops(tab)[1] == 3954
}

test "in a hurry the warning still lasts a real second and a half" {
  set_time_limit(2m)
  tab = open_hurried()
  tab.set_frame_rate(20)
  tab.key_down("space")

  // The cloths go red at 2.63 seconds by the round's clock.
  for frame in 1..=58 {
    wait(50ms)
    expect tab.is_visible("Let go! The Pippin cloth is over its limit.") == (27 <= frame < 57)
  }
}

// The colors round the bicycle's crank, where the rider's feet go.
fn pedals(tab: BrowserTab) -> List<TestColor> {
  [-470.0, -458.0, -446.0, -434.0, -422.0].flat_map(
    x => [-76.0, -64.0, -52.0, -40.0, -28.0].map(y => color_in_scene(tab, x, y))
  )
}

test "a hurried rider's feet are where they'd usually be at that time by the round's clock" {
  set_time_limit(2m)
  tab = open_small_game()
  pedal(tab, 500ms)
  at_half = pedals(tab)
  pedal(tab, 500ms)
  at_one = pedals(tab)

  // With frames twice as often, each one has as much of the round in it as before.
  for key in ["r", "h"] { tab.press(key) }
  tab.set_frame_rate(20)
  pedal(tab, 500ms)
  expect pedals(tab) == at_one and at_one != at_half
}

test "in a hurry, a result's buttons still wait for a real second" {
  set_time_limit(2m)
  tab = open_hurried()
  pedal(tab, 3s)
  expect test_tabs.becomes_true(2s, () => has_result(tab))
  for (delay, is_shown) in [(900ms, true), (200ms, false)] {
    wait(delay)
    tab.press("enter")
    expect tab.is_visible("Too much on the floor") == is_shown
  }
}

test "on a phone, a tap on Hurry turns it on, and neither pedals nor starts the clock" {
  set_time_limit(2m)
  (width, height) = each((320, 568), (390, 760), (568, 320))
  tab = open_on_phone(width: width, height: height)
  tab.finger_down("Hurry", 10.0, 10.0)
  wait(300ms)
  expect not is_pedal_down(tab)
  tab.finger_up()
  wait(2s)
  expect is_hurried(tab) and clock(tab) == "37 s" and drops(tab) == [75_000, 0, 0]
  expect tab.is_visible("Watch Gran do it")
  tab.tap("Hurry")
  expect not is_hurried(tab)
}

test "the key and the button work wherever Mute's do, and change nothing else" {
  set_time_limit(3m)
  tab = open_small_game()
  place = each("ready", "riding", "paused", "Gran's turn", "result", "dialog")
  match place {
    "riding" => tab.key_down("space")
    "paused" => {
      pedal(tab, 500ms)
      tab.press("p")
    }
    "Gran's turn" => tab.click("Watch Gran do it")
    "result" => pedal(tab, 8s)
    "dialog" => tab.click("How to play")
    else => {}
  }

  wait(600ms)
  shown = tab.texts(css(".note, .coach, dd, .held, dialog h2"))
  for key in ["h", "m"] { tab.press(key) }
  expect tab.count(css(".tools [aria-pressed=true]")) == (if place == "dialog" { 0 } else { 2 })
  if place != "dialog" {
    tab.click("Hurry")
    expect not is_hurried(tab)
  }

  expect tab.texts(css(".note, .coach, dd, .held, dialog h2")) == shown
}

test "the help tells of Hurry, even on a phone, which has no list of keys" {
  set_time_limit(2m)
  has_keys = each(true, false)
  tab = if has_keys { open_small_game() } else { open_on_phone() }
  tab.click("How to play")
  expect tab.has_text(css("dialog"), "Hurry, along the top, plays a round at twice the speed")
  expect tab.is_visible("H") == has_keys
}
