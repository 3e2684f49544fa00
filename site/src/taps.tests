// A tap by one finger while another is down, for which a browser sends no click.
import test_tabs { BoundingBox, BrowserTab, css, wait }
import ./helpers {
  clock, drops, heading, is_hurried, is_pedal_down, ledger, open_on_phone, pedal, pick, tile,
}

with test_tabs

const thumb = 1
const finger = 2

fn tap_with_finger(tab: BrowserTab, target: Str) {
  tab.finger_down(target, 10.0, 10.0, finger: finger)
  tab.finger_up(finger: finger)
}

// Returns after a second of pedaling, with the thumb still down.
fn open_with_thumb_down() -> BrowserTab {
  tab = open_with_sound()
  tab.finger_down("Hold to pedal", 20.0, 20.0, finger: thumb)
  wait(1s)
  tab
}

test "a second finger turns Hurry on, and the push goes on" {
  set_time_limit(2m)
  tab = open_with_thumb_down()
  tap_with_finger(tab, "Hurry")
  wait(500ms)
  tab.finger_up(finger: thumb)
  expect is_hurried(tab)
  wait(2s)
  expect is_hurried(tab) and clock(tab) == "31 s" and ledger(tab)[..2] == [65_334, 9666]
  tab.tap("Hurry")
  expect not is_hurried(tab)
}

test "a second finger's two quick taps turn Hurry on and then off" {
  set_time_limit(2m)
  tab = open_with_thumb_down()
  tap_with_finger(tab, "Hurry")
  expect is_hurried(tab)
  wait(200ms)
  tap_with_finger(tab, "Hurry")
  expect not is_hurried(tab)
  wait(600ms)
  tab.finger_up(finger: thumb)
  wait(2s)
  expect clock(tab) == "33 s" and drops(tab)[1] == 9666
}

test "a second finger pauses the game, which stays paused when the thumb lifts" {
  set_time_limit(2m)
  tab = open_with_thumb_down()
  tap_with_finger(tab, "Pause")
  expect tab.is_visible("Carry on") and ledger(tab)[1] == 3123
  wait(500ms)
  tab.finger_up(finger: thumb)
  wait(1s)
  expect tab.is_visible("Carry on") and ledger(tab)[1] == 3123
}

test "a second finger starts over, and the thumb that's still down doesn't start the clock" {
  set_time_limit(2m)
  tab = open_with_thumb_down()
  tap_with_finger(tab, "Start over")
  wait(2s)
  expect heading(tab) == ["First Pressing"]
  expect ledger(tab)[0] == 75_000 and clock(tab) == "37 s"
}

const tools = ["Hurry", "Mute", "Pause", "Start over", "Markets", "How to play"]

// Whether the thumb goes down before the finger, and whether it comes up before it.
table Overlap | is_thumb_down_first: Bool | is_thumb_up_first: Bool {
  around      | true                      | false
  before      | true                      | true
  after       | false                     | false
  within      | false                     | true
}

// Until a key has allowed sound, a test waits five real seconds for it at each push.
fn open_with_sound() -> BrowserTab {
  tab = open_on_phone()
  tab.press("r")
  tab
}

// Presses each button along the top in a push of its own, and returns all that was shown. With no
// place for a thumb, that's done by the mouse and Space.
fn press_each_tool(overlap: Overlap, place: Str?) -> List<Text> {
  tab = open_with_sound()
  var screens = List<Text>()
  for tool in tools {
    if place is some(spot) {
      if overlap.is_thumb_down_first { tab.finger_down(spot, 20.0, 20.0, finger: thumb) }
      tab.finger_down(tool, 10.0, 10.0, finger: finger)
      if not overlap.is_thumb_down_first { tab.finger_down(spot, 20.0, 20.0, finger: thumb) }
    } else {
      tab.key_down("space")
    }

    for is_push_ending in [overlap.is_thumb_up_first, not overlap.is_thumb_up_first] {
      wait(200ms)
      if place is not none {
        tab.finger_up(finger: if is_push_ending { thumb } else { finger })
      } else if is_push_ending {
        tab.key_up("space")
      } else {
        tab.click(tool)
      }

      screens.push(tab.screen())
    }

    tab.press("escape")
    wait(600ms)
  }

  tab.press("m")
  tab.close()
  screens
}

test "however it overlaps a push, a tap along the top does just what a click does beside Space" {
  set_time_limit(5m)
  overlap = each(Overlap.around, :before, :after, :within)
  by_mouse = press_each_tool(overlap, none)
  for place in ["Hold to pedal", css("canvas")] {
    expect press_each_tool(overlap, place) == by_mouse
  }
}

// Taps twice on the spot, whatever the first tap has put there.
fn double_tap(tab: BrowserTab, target: Str) {
  tab.finger_down(target, 10.0, 10.0, finger: finger)
  box = tab.bounding_box(target)
  tab.finger_up(finger: finger)
  tab.finger_down(css("main"), box.x + 10.0, box.y + 10.0, finger: finger)
  tab.finger_up(finger: finger)
}

test "under a thumb, each button on a card or in a dialog takes a tap, and a double tap as one" {
  set_time_limit(3m)
  tab = open_with_sound()
  is_double = each(false, true)
  tab.finger_down(css("canvas"), 20.0, 20.0, finger: thumb)
  wait(8s)
  for (tool, target, title) in [
    ("", "Try again", "First Pressing"),
    ("", "Watch Gran do it", "“Push…”"),
    ("Pause", "Carry on", "“Push…”"),
    ("", "My turn", "First Pressing"),
    ("How to play", "Got it", "First Pressing"),
    ("Markets", "Close", "First Pressing"),
    ("Markets", tile("Russet Fair"), "Russet Fair"),
    ("Markets", "Surprise mix", "Surprise Mix"),
  ] {
    if tool != "" { tap_with_finger(tab, tool) }
    wait(300ms)
    if is_double { double_tap(tab, target) } else { tap_with_finger(tab, target) }
    wait(600ms)
    expect tab.texts(css(".note h2, dialog h2")) == [title]
  }
}

test "a thumb that stays down after a win lets a finger go on, and doesn't start the next round" {
  set_time_limit(5m)
  tab = open_with_sound()
  for push in 1..=6 {
    tab.finger_down("Hold to pedal", 20.0, 20.0, finger: thumb)
    wait(2200ms)
    if push == 6 { break }
    tab.finger_up(finger: thumb)
    wait(1500ms)
  }

  // That was 20.7 seconds. The second tap counts even if it's quick enough to make a double one.
  (too_soon, late_enough) = each((21_100ms, 22s), (21_400ms, 21_700ms))
  wait(too_soon - 20_700ms)
  tap_with_finger(tab, "Next market")
  expect heading(tab) == ["The row is full!"] and tab.is_visible("20.54 s")
  wait(late_enough - too_soon)
  tap_with_finger(tab, "Next market")
  expect heading(tab) == ["Russet Fair"]
  wait(2s)
  expect heading(tab) == ["Russet Fair"] and drops(tab) == [92_000, 0, 0] and clock(tab) == "57 s"
}

test "once the thumb has gone, a lone tap works in the dialog that a second finger opened" {
  set_time_limit(2m)
  tab = open_with_thumb_down()
  tap_with_finger(tab, "Markets")
  tab.finger_up(finger: thumb)
  wait(600ms)
  tab.tap(tile("Russet Fair"))
  wait(600ms)
  expect tab.texts(css(".note h2, dialog h2")) == ["Russet Fair"]
}

test "a second finger's tap on Pause doesn't end a pause, since that button is disabled" {
  set_time_limit(2m)
  tab = open_with_thumb_down()
  double_tap(tab, "Pause")
  expect tab.is_visible("Carry on")
}

test "a second finger that wobbles on its button still presses it" {
  set_time_limit(2m)
  tab = open_with_thumb_down()
  tab.finger_down("Hurry", 5.0, 5.0, finger: finger)
  tab.finger_move("Hurry", 30.0, 35.0, finger: finger)
  tab.finger_up(finger: finger)
  expect is_hurried(tab) and is_pedal_down(tab)
}

test "a finger that slides off a button, slides onto one or is interrupted presses nothing" {
  set_time_limit(2m)
  tab = open_with_thumb_down()
  for (from, to) in [("Hurry", "Mute"), (css("h1"), "Hurry")] {
    tab.finger_down(from, 10.0, 10.0, finger: finger)
    tab.finger_move(to, 10.0, 10.0, finger: finger)
    tab.finger_up(finger: finger)
  }

  tab.finger_down("Hurry", 10.0, 10.0, finger: finger)
  tab.cancel_touch()
  expect tab.count(css(".tools [aria-pressed=true]")) == 0
}

test "a finger that was on Carry on doesn't set the press going behind a dialog" {
  set_time_limit(2m)
  tab = open_on_phone()
  pedal(tab, 500ms)
  tab.press("p")
  tab.finger_down("Carry on", 10.0, 10.0, finger: thumb)
  tap_with_finger(tab, "How to play")
  wait(600ms)
  tab.finger_up(finger: thumb)
  expect tab.is_visible("Reading the stack") and tab.count(css(".note h2", text: "Paused")) == 1
}

test "a second finger's double tap on Markets doesn't pick the market that appears under it" {
  set_time_limit(2m)
  tab = open_with_sound()
  pick(tab, "Wassail")
  wait(600ms)
  tab.finger_down("Hold to pedal", 20.0, 20.0, finger: thumb)
  wait(1s)
  button = tab.bounding_box("Markets")
  tab.finger_down("Markets", 5.0, 40.0, finger: finger)
  tab.finger_up(finger: finger)

  spot = BoundingBox { x: button.x + 5.0, y: button.y + 40.0, width: 1.0, height: 1.0 }
  expect tab.bounding_boxes(css(".tile")).any(box => box.overlaps(spot))
  dialog = tab.bounding_box(css("dialog"))
  tab.finger_down(css("dialog"), spot.x - dialog.x, spot.y - dialog.y, finger: finger)
  tab.finger_up(finger: finger)
  expect tab.texts(css(".note h2, dialog h2")) == ["Paused", "The season"]
}

test "after two fingers have been down, the mouse and Enter still press a button" {
  set_time_limit(2m)
  tab = open_with_thumb_down()
  tap_with_finger(tab, "Hurry")
  tab.click("Hurry")
  expect not is_hurried(tab)
  tab.press_in("Hurry", "enter")
  expect is_hurried(tab)
}
