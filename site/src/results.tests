// The second for which a result's buttons take no press.
import test_tabs { BrowserTab, becomes_true, css, role, wait }
import ./helpers { ledger, open_small_game, pedal }

with test_tabs

fn heading(tab: BrowserTab) -> List<Text> { tab.texts(css(".note h2")) }

fn has_result(tab: BrowserTab) -> Bool { tab.count(css(".results")) == 1 }

// Returns at the moment that the result appears.
fn wait_for_result(tab: BrowserTab) {
  expect not has_result(tab)
  expect becomes_true(5s, () => has_result(tab))
}

fn burst_the_cloths(tab: BrowserTab) {
  pedal(tab, 4300ms)
  wait_for_result(tab)
}

// The row fills during the sixth push, so Enter is still down afterward.
fn win_with_enter(tab: BrowserTab) {
  tab.focus("Hold to pedal")
  for _ in 0..5 {
    tab.key_down("enter")
    wait(2200ms)
    tab.key_up("enter")
    wait(1500ms)
  }

  tab.key_down("enter")
  wait_for_result(tab)
}

// Unlike `tab.click`, this doesn't wait for the button to be ready.
fn click_now(tab: BrowserTab, target: Str) {
  tab.point_at(target, 10.0, 10.0)
  tab.pointer_down()
  tab.pointer_up()
}

fn open_on_phone() -> BrowserTab {
  tab = test_tabs.open_blank_tab()
  tab.add_touch_screen()
  tab.resize(390, 760)
  tab.visit("/")
  tab.set_frame_rate(10)
  wait(300ms)
  tab
}

test "the next push on Enter leaves a win on the screen, and a later one goes on" {
  set_time_limit(2m)
  tab = open_small_game()
  win_with_enter(tab)
  wait(160ms)
  tab.key_up("enter")
  tab.press("enter")
  expect heading(tab) == ["The row is full!"]
  expect tab.count(role(:img, "Star won")) == 3 and tab.is_visible("20.54 s")
  wait(2s)
  tab.press("enter")
  expect heading(tab) == ["Russet Fair"]
}

test "a long push by a thumb that lands on Try again leaves the result, and the next tap counts" {
  set_time_limit(2m)
  tab = open_on_phone()
  tab.finger_down(css("canvas"), 60.0, 100.0)
  wait(4300ms)
  tab.finger_up()
  wait_for_result(tab)
  wait(200ms)
  tab.finger_down("Try again", 10.0, 10.0)
  wait(2200ms)
  tab.finger_up()
  expect heading(tab) == ["Too much on the floor"]
  expect ledger(tab) == [56_985, 11_913, 6102, 75_000]
  tab.tap("Try again")
  expect ledger(tab) == [75_000, 0, 0, 75_000]
}

test "each result in turn ignores a click at 0.8 seconds, and takes one at 1.2" {
  set_time_limit(2m)
  tab = open_small_game()
  for is_hasty in [true, true, false] {
    burst_the_cloths(tab)
    wait(800ms)
    if is_hasty { click_now(tab, "Try again") }
    wait(400ms)
    expect heading(tab) == ["Too much on the floor"]
    click_now(tab, "Try again")
    expect ledger(tab) == [75_000, 0, 0, 75_000]
  }
}

test "R starts over at once after a win, which has been saved" {
  set_time_limit(2m)
  tab = open_small_game()
  win_with_enter(tab)
  expect tab.stored(:local, "records") is not none
  wait(160ms)
  tab.key_up("enter")
  wait(40ms)
  tab.press("r")
  expect heading(tab) == ["First Pressing"] and ledger(tab) == [75_000, 0, 0, 75_000]
  tab.click("Markets")
  expect tab.count(css("li:nth-child(1) .won")) == 3
  expect tab.texts(css(".tile small"))[0] == "20.54 s"
}
