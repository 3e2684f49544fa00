import test_tabs { BrowserTab, css, wait }
import ./helpers {
  Hand, clock, drops, heading, is_hurried, is_pedal_down, ledger, open_game, open_on_phone,
  open_small_game, pedal, tile,
}

with test_tabs

test "the pedal is down for as long as Space is" {
  tab = open_game()
  expect not is_pedal_down(tab)
  tab.key_down("space")
  expect is_pedal_down(tab)
  tab.key_up("space")
  expect not is_pedal_down(tab)
}

test "Enter holds the pedal while its button has the focus" {
  tab = open_game()
  tab.focus("Hold to pedal")
  tab.key_down("enter")
  expect is_pedal_down(tab)
  tab.key_up("enter")
  expect not is_pedal_down(tab)
}

test "the pedal comes up when the pointer is let go somewhere else" {
  tab = open_game()
  for target in ["Hold to pedal", css("canvas")] {
    tab.point_at(target, 20.0, 20.0)
    tab.pointer_down()
    tab.point_at(css("h1"), 5.0, 5.0)
    expect is_pedal_down(tab)
    tab.pointer_up()
    expect not is_pedal_down(tab)
  }
}

test "with two fingers on it, the pedal stays down until both are gone" {
  set_time_limit(2m)
  tab = open_on_phone()
  tab.finger_down("Hold to pedal", 20.0, 20.0, finger: 1)
  tab.finger_down("Hold to pedal", 90.0, 20.0, finger: 2)
  tab.finger_up(finger: 1)
  expect is_pedal_down(tab)
  tab.cancel_touch()
  expect not is_pedal_down(tab)
}

test "Space and the mouse make one push when they overlap, whichever comes first" {
  set_time_limit(2m)
  tab = open_small_game()
  (first, second) = each((Hand.space, Hand.mouse), (Hand.mouse, Hand.space))
  first.go_down(tab, css("canvas"), x: 700.0, y: 100.0)
  wait(500ms)
  second.go_down(tab, css("canvas"), x: 700.0, y: 100.0)
  wait(500ms)
  first.come_up(tab)
  wait(1s)
  second.come_up(tab)
  wait(2s)
  expect drops(tab) == [65_334, 9666, 0]
}

test "with Ctrl, Alt or Meta down, no key does anything" {
  set_time_limit(2m)
  tab = open_small_game()
  pedal(tab, 1s)
  wait(1s)
  tab.key_down(each("ctrl", "alt", "meta"))
  for key in ["h", "m", "p"] { tab.press(key) }
  pedal(tab, 2s)
  expect not is_hurried(tab) and tab.attribute("Mute", "aria-pressed") == "false"
  expect heading(tab).is_empty() and clock(tab) == "33 s" and drops(tab)[1] == 3954
}

test "muting is remembered, and M undoes it" {
  tab = open_game()
  expect tab.attribute("Mute", "aria-pressed") == "false"
  tab.click("Mute")
  tab.reload()
  expect tab.attribute("Mute", "aria-pressed") == "true"
  tab.press("m")
  expect tab.attribute("Mute", "aria-pressed") == "false"
}

test "a button's tooltip is back once the player stops riding" {
  tab = open_game()
  pedal(tab, 500ms)
  tab.press("p")
  tab.hover("Mute")
  wait(1s)
  expect tab.has_text(test_tabs.role(:tooltip), "Mute")
}

test "the help pauses the game, and closes again" {
  tab = open_game()
  pedal(tab, 500ms)
  tab.click("How to play")
  expect tab.is_visible("Reading the stack")
  tab.click("Got it")
  expect not tab.is_visible("Reading the stack") and tab.is_visible("Carry on")
}

test "no key sets the press going behind a dialog" {
  set_time_limit(2m)
  tab = open_small_game()
  tab.focus("Hold to pedal")
  tab.key_down("enter")
  tab.key_down("space")
  wait(1s)
  tab.click(each("Markets", "How to play"))
  stopped = ledger(tab)

  // The keys that were pedaling are still down.
  for key in ["enter", "space"] { tab.key_repeat(key) }
  for key in ["p", "r"] {
    tab.press(key)
    wait(500ms)
    expect ledger(tab) == stopped and stopped[1] > 0
  }
}

test "whatever was holding the pedal when a dialog opened, letting it go changes nothing" {
  set_time_limit(3m)
  tab = open_small_game()
  tab.focus("Hold to pedal")
  hand = each("space", "enter", "pointer")
  if hand == "pointer" {
    tab.hover("Hold to pedal")
    tab.pointer_down()
  } else {
    tab.key_down(hand)
  }

  wait(1s)
  opener = each("Markets", "How to play")
  if hand == "pointer" { tab.press_in(opener, "enter") } else { tab.click(opener) }
  wait(1s)
  shown = tab.screen()
  if hand == "pointer" {
    tab.pointer_up()
  } else {
    for _ in 0..each(0, 3) { tab.key_repeat(hand) }
    tab.key_up(hand)
  }

  wait(1s)
  expect tab.screen() == shown
  expect tab.count(css("dialog")) == 1 and ledger(tab)[1] > 0
}

// Clicks once in one tab and twice in the other, and expects them to show the same.
fn click_in_both(once: BrowserTab, twice: BrowserTab, targets: [Text]) {
  for target in targets {
    once.click(target)
    twice.double_click(target)
    wait(600ms)
    expect twice.screen() == once.screen()
  }
}

test "a double click on a card or in a dialog does just what one click does" {
  set_time_limit(3m)
  (once, twice) = (open_game(), open_game())
  (width, height) = each((760, 460), (390, 760))
  for tab in [once, twice] { tab.resize(width, height) }
  click_in_both(once, twice, ["Watch Gran do it", "Pause", "Carry on", "My turn"])
  click_in_both(once, twice, ["How to play", "Got it", "Markets", "Close"])
  click_in_both(once, twice, ["Markets", tile("Rag Market")])
  click_in_both(once, twice, ["Markets", tile("First Pressing")])
  for tab in [once, twice] { tab.key_down("space") }
  wait(8s)
  for tab in [once, twice] { tab.key_up("space") }
  click_in_both(once, twice, ["Try again"])
  expect once.is_visible("Watch Gran do it")
}

test "a push that's meant for the pedal counts, however soon it follows a click or another push" {
  tab = open_game()
  for (target, delay) in [("Hold to pedal", 0ms), (css("canvas"), 600ms)] {
    tab.click("Start over")
    (button, canvas) = (tab.bounding_box("Watch Gran do it"), tab.bounding_box(css("canvas")))
    tab.click("Watch Gran do it")
    wait(delay)

    // On the picture, this is the very spot that was clicked.
    if target == "Hold to pedal" {
      tab.hover(target)
    } else {
      tab.point_at(target, button.x + button.width / 2.0, button.y + button.height / 2.0 - canvas.y)
    }

    for _ in 0..3 {
      tab.pointer_down()
      expect is_pedal_down(tab) and tab.count(css(".note")) == 0
      tab.pointer_up()
    }
  }
}

test "on a phone, held either way, the page fits and the pedal is on the screen" {
  tab = open_game()
  for (width, height) in [(320, 568), (390, 760), (667, 375), (844, 390)] {
    tab.resize(width, height)
    pedal = tab.bounding_box("Hold to pedal")
    expect not tab.overflows_horizontally(css("html"))
    expect pedal.y + pedal.height <= F64(height) and tab.bounding_box(css("canvas")).height > 250.0
  }
}

test "clicking and typing at random breaks nothing" {
  set_time_limit(3m)
  tab = open_small_game()
  tab.run_random_steps(40)
}
