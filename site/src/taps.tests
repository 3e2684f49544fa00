// A tap by one finger while another is down, for which a browser sends no click.
import test_tabs { BrowserTab, css, wait }
import ./helpers { ledger, open_on_phone, progress }

with test_tabs

const thumb = 1
const finger = 2

fn tap_with_finger(tab: BrowserTab, target: Str) {
  tab.finger_down(target, 10.0, 10.0, finger: finger)
  tab.finger_up(finger: finger)
}

// Returns after a second of pedaling, with the thumb still down.
fn open_with_thumb_down() -> BrowserTab {
  tab = open_on_phone()
  tab.finger_down("Hold to pedal", 20.0, 20.0, finger: thumb)
  wait(1s)
  tab
}

fn is_hurried(tab: BrowserTab) -> Bool { tab.attribute("Hurry", "aria-pressed") == "true" }

test "a second finger turns Hurry on, and the push goes on" {
  set_time_limit(2m)
  tab = open_with_thumb_down()
  tap_with_finger(tab, "Hurry")
  wait(500ms)
  tab.finger_up(finger: thumb)
  expect is_hurried(tab)
  wait(2s)
  expect is_hurried(tab) and progress(tab)[1] == "31 s" and ledger(tab)[..2] == [65_334, 9666]
  tab.tap("Hurry")
  expect not is_hurried(tab)
}

test "a second finger pauses the game, which stays paused when the thumb lifts" {
  set_time_limit(2m)
  tab = open_with_thumb_down()
  tap_with_finger(tab, "Pause")
  expect tab.is_visible("Carry on") and ledger(tab)[1] == 3123
  wait(500ms)
  tab.finger_up(finger: thumb)
  wait(1s)
  expect tab.is_visible("Carry on") and ledger(tab)[1] == 3123
}

test "a second finger starts over, and the thumb that's still down doesn't start the clock" {
  set_time_limit(2m)
  tab = open_with_thumb_down()
  tap_with_finger(tab, "Start over")
  wait(2s)
  expect tab.texts(css(".note h2")) == ["First Pressing"]
  expect ledger(tab)[0] == 75_000 and progress(tab)[1] == "37 s"
}
