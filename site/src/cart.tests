// Changing a layer, as the player does it.
import test_tabs { BrowserTab, css, role, wait }
import ./helpers {
  Hand, best_at, clock, coach_says, drops, heading, is_hurried, is_pedal_down, open_on_phone,
  open_small_game, pedal, pick, progress, stars_won,
}

with test_tabs

fn open_at(market: Str) -> BrowserTab {
  tab = open_small_game()
  pick(tab, market)
  tab
}

fn buttons(tab: BrowserTab) -> List<Text> { tab.texts(css(".layer-buttons button")) }

fn button(number: Int) -> Text { css(".layer-buttons button:nth-child({number})") }

// The numbers of the buttons that show a mark.
fn marked(tab: BrowserTab) -> List<Text> { tab.texts(css("button[aria-pressed=true] strong")) }

fn cart(tab: BrowserTab) -> List<Text> { tab.texts(css(".cart li")) }

fn press_after(tab: BrowserTab, delay: Duration, key: Str) {
  wait(delay)
  tab.press(key)
}

test "a marked layer is changed once the load has gone, and the pedal waits for that" {
  set_time_limit(2m)
  tab = open_at("Second Helpings")
  tab.key_down("space")
  press_after(tab, 1s, "2")
  wait(1s)
  expect coach_says(tab) == "Layer 2 is marked. Rest, and it will be changed."
  tab.key_up("space")
  wait(1500ms)
  tab.key_down("space")
  wait(500ms)
  expect drops(tab) == [140_334, 12_888, 21_778]
  expect coach_says(tab) == "Changing layer 2 for a fresh Pippin."
  expect buttons(tab) == ["1 Pippin 87%", "2 Pippin 100%", "3 Pippin 87%", "4 Pippin 87%"]
  expect cart(tab) == ["Pippin", "Pippin"] and marked(tab) == []
  wait(2800ms)
  tab.key_up("space")
  wait(1200ms)
  expect drops(tab) == [130_851, 22_371, 21_778]
}

test "a key before the first push marks nothing, and nor does a mark that's moved and cleared" {
  set_time_limit(2m)
  tab = open_at("Second Helpings")
  tab.press("1")
  wait(1500ms)
  expect progress(tab) == ["0 of 8", "82 s"] and tab.is_visible("Watch Gran do it")
  expect marked(tab) == []
  tab.key_down("space")
  for key in ["1", "3"] {
    press_after(tab, 500ms, key)
    expect marked(tab) == [key]
  }

  press_after(tab, 500ms, "3")
  wait(500ms)
  tab.key_up("space")
  wait(3s)
  expect drops(tab) == [162_112, 12_888, 0]
}

test "at a market with no cart, the number keys do nothing" {
  set_time_limit(2m)
  tab = open_small_game()
  pedal(tab, 1s)
  wait(1s)
  for key in ["1", "2", "3", "4"] {
    before = tab.screen()
    tab.press(key)
    expect tab.screen() == before
    wait(100ms)
  }

  expect drops(tab)[2] == 0 and tab.count(css(".cart-panel")) == 0
}

test "two changes follow each other under a held pedal, a pause holds them, and R undoes them" {
  set_time_limit(2m)
  tab = open_at("First Frost")
  tab.key_down("space")
  press_after(tab, 1s, "3")
  wait(500ms)
  tab.key_up("space")
  press_after(tab, 1500ms, "1")
  tab.key_down("space")
  wait(2s)
  if each(false, true) {
    tab.press("p")
    tab.key_up("space")
    wait(10s)
    tab.key_down("space")
  }

  wait(1s)
  expect drops(tab) == [128_166, 8716, 46_118] and clock(tab) == "65 s"
  expect coach_says(tab) == "Changing layer 1 for a fresh Russet."
  wait(100ms)
  expect coach_says(tab) == "The pulp has opened up. Pedal!"
  wait(100ms)
  expect coach_says(tab) == "Squeezing. Watch the bulge."
  tab.press("r")
  expect drops(tab) == [183_000, 0, 0] and cart(tab) == ["Windfall", "Russet", "Bramley"]
  expect buttons(tab) == ["1 Pippin 100%", "2 Crab 100%", "3 McIntosh 100%", "4 Bramley 100%"]
}

test "a pause keeps the mark, and no key moves it until the ride goes on" {
  set_time_limit(2m)
  tab = open_at("Second Helpings")
  pedal(tab, 1s)
  for key in ["4", "p", "4", "2"] { tab.press(key) }
  wait(1s)
  expect tab.is_visible("Carry on") and drops(tab)[2] == 0 and marked(tab) == ["4"]
  tab.press("p")
  wait(500ms)
  expect coach_says(tab) == "Changing layer 4 for a fresh Pippin."
}

test "the cart saves a round whose cloths all burst, until a full layer is thrown out" {
  set_time_limit(2m)
  tab = open_at("Second Helpings")
  tab.key_down("space")
  press_after(tab, 1s, "1")
  wait(3300ms)
  tab.key_up("space")
  wait(3700ms)
  expect drops(tab) == [128_895, 15_884, 30_221]
  press_after(tab, 1s, "1")
  wait(1900ms)
  expect coach_says(tab) == "Too little is left to fill the row."
  wait(100ms)
  expect tab.is_visible("Too much on the floor")
}

test "three changes win three stars at Second Helpings, which are kept over a reload" {
  set_time_limit(3m)
  tab = open_at("Second Helpings")

  // A stroke begins every 3.7 seconds, so the keys come at 19, 23, 27 and 30.
  presses = [(5, 500ms, "1"), (6, 800ms, "2"), (7, 1100ms, "3"), (8, 400ms, "4")]
  for stroke in 0..15 {
    tab.key_down("space")
    if presses.first_where(press => press.0 == stroke) is some((_, delay, key)) {
      press_after(tab, delay, key)
      wait(2200ms - delay)
    } else {
      wait(2200ms)
    }

    tab.key_up("space")
    wait(1500ms)
  }

  expect stars_won(tab) == 3 and tab.is_visible("53.98 s")
  expect drops(tab) == [51_900, 80_000, 43_100]
  expect marked(tab) == [] and cart(tab) == [] and tab.is_visible("Empty cart")
  tab.reload()
  tab.click("Markets")
  expect best_at(tab, "Second Helpings") == (3, "53.98 s") and tab.is_visible("3 of 36 stars")
}

test "the cart shows what's coming, in order and with its patches" {
  tab = open_at("Wassail")
  expect cart(tab) == ["patched Bramley", "McIntosh", "Russet", "Pippin"]
  tab.press("space")
  tab.press("3")
  wait(100ms)
  expect cart(tab) == ["McIntosh", "Russet", "Pippin"] and buttons(tab)[2] == "3 Bramley 100%"
  expect tab.texts(css("button[aria-disabled=true] strong")) == ["3"]
}

test "on a phone held either way, one finger marks a layer while another pedals" {
  set_time_limit(3m)
  (width, height) = each((390, 760), (568, 320))
  tab = open_on_phone(width: width, height: height)
  pick(tab, "Second Helpings")
  wait(600ms)
  tab.finger_down("Hold to pedal", 20.0, 20.0, finger: 1)
  wait(1s)
  tab.finger_down(button(2), 20.0, 20.0, finger: 2)
  tab.finger_up(finger: 2)
  wait(1s)
  tab.finger_up(finger: 1)
  wait(1500ms)
  tab.finger_down("Hold to pedal", 20.0, 20.0, finger: 1)
  wait(500ms)
  expect drops(tab) == [140_334, 12_888, 21_778]
  wait(2800ms)
  tab.finger_up(finger: 1)
  wait(1200ms)
  expect drops(tab) == [130_851, 22_371, 21_778]

  // That leaves time for the change, and then for a second of pedaling.
  tab.finger_down(button(1), 20.0, 20.0)
  wait(3s)
  expect drops(tab)[1] == 22_371 and not is_pedal_down(tab)
}

test "a layer's button neither starts a round nor ends a pause or Gran's turn" {
  set_time_limit(2m)
  tab = open_on_phone()
  pick(tab, "Second Helpings")
  for (step, title) in [
    ("", "Second Helpings"), ("Watch Gran do it", "“Push…”"), ("Pause", "Paused"),
  ] {
    if step != "" { tab.click(step) }
    wait(600ms)
    tab.finger_down(button(1), 20.0, 20.0)
    tab.press("2")
    wait(500ms)
    tab.finger_up()
    expect heading(tab) == [title] and marked(tab) == []
  }
}

test "a click, a tap and Enter each mark just once, and a pointer leaves the focus on the pedal" {
  set_time_limit(2m)
  tab = open_on_phone()
  pick(tab, "Second Helpings")
  wait(600ms)
  tab.focus("Hold to pedal")
  tab.key_down("space")
  wait(500ms)
  tab.click(button(1))
  expect marked(tab) == ["1"]
  tab.tap(button(2))
  expect marked(tab) == ["2"] and tab.is_focused("Hold to pedal")
  tab.tap(button(2))
  expect marked(tab) == []
  tab.press_in(button(3), "enter")
  expect marked(tab) == ["3"]

  // Space is still the pedal, though that button has the focus.
  tab.key_up("space")
  tab.press("space")
  expect marked(tab) == ["3"]
}

test "a layer's button acts as the mouse goes down on it, and Hurry only as it's let go there" {
  set_time_limit(2m)
  tab = open_at("Second Helpings")
  tab.key_down("space")
  wait(600ms)
  for (target, let_go_over) in [(button(2), css("h1")), ("Hurry", css("h1")), ("Hurry", "Hurry")] {
    Hand.mouse.go_down(tab, target)
    expect marked(tab) == ["2"] and not is_hurried(tab) and is_pedal_down(tab)
    tab.point_at(let_go_over, 10.0, 10.0)
    tab.pointer_up()
    expect marked(tab) == ["2"] and is_hurried(tab) == (let_go_over == "Hurry")
    expect is_pedal_down(tab)
  }
}

// A screen reader's click has no count, and nor does Enter's.
test "a click with no count doesn't undo the mark of a pointer that came just before it" {
  set_time_limit(2m)
  tab = open_at("Second Helpings")
  tab.key_down("space")
  wait(600ms)
  tab.focus(button(2))
  tab.click(button(2))
  wait(49ms)
  tab.press("enter")
  expect marked(tab) == ["2"]
  wait(1ms)
  tab.press("enter")
  expect marked(tab) == []
}

test "Gran marks and changes a layer in her demonstration" {
  set_time_limit(3m)
  tab = open_at("Barrow Fair")
  tab.click("Watch Gran do it")
  wait(35_700ms)
  expect marked(tab) == ["3"] and drops(tab)[2] == 0
  wait(100ms)
  expect coach_says(tab) == "Changing layer 3 for a fresh Russet."
    and cart(tab) == ["Crab", "Russet"]
}

test "with every cloth burst, the coach asks for a change until there's a whole one again" {
  set_time_limit(2m)
  tab = open_at("Second Helpings")
  pedal(tab, 4300ms)
  wait(3s)
  expect coach_says(tab) == "Every cloth has burst. Change a layer for a fresh one."
  tab.key_down("space")
  wait(2s)
  expect coach_says(tab) == "Every cloth has burst. Change a layer for a fresh one."
  expect drops(tab)[1..] == [15_884, 21_280]
  tab.key_up("space")
  press_after(tab, 1700ms, "1")
  wait(500ms)
  expect coach_says(tab) == "Changing layer 1 for a fresh Pippin."
  wait(2500ms)
  expect coach_says(tab) == "The pulp has opened up. Pedal!" and drops(tab)[2] == 43_874

  // With no cart, there's nothing to change a layer for.
  pick(tab, "First Pressing")
  pedal(tab, 4300ms)
  wait(200ms)
  expect coach_says(tab) == "Too little is left to fill the row."
}
