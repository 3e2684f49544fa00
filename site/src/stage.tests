// These tests read the canvas back, a pixel at a time.
import test_tabs { BrowserTab, TestColor, css, wait }
import ./helpers {
  color_in_scene, drops, is_cider, layout_of, ledger, open_game, open_small_game, pedal, pick,
}
import ./rules/cloth { Cloth }
import ./rules/playing { press_at }
import ./rules/press { Press }
import ./scene/paint { at }
import ./scene/shape

with test_tabs

// Whether each of the first market's three bottles has clear cider at a height above its base.
fn cider_at(tab: BrowserTab, height: F64) -> List<Bool> {
  [-66.0, 0.0, 66.0].map(x => is_cider(color_in_scene(tab, x + 7.0, -8.0 - height)))
}

fn is_alarm(color: TestColor) -> Bool { (color.r, color.g, color.b) == (0xe0, 0x23, 0x1c) }

// How many pixels are in the alarm's red, down a line through the right half of the stack.
fn red_pixels(tab: BrowserTab) -> Int {
  var count = 0
  for y in -440..-180 by 3 {
    if is_alarm(color_in_scene(tab, 75.0, F64(y))) { count += 1 }
  }

  count
}

test "the bottles fill from the left" {
  set_time_limit(2m)
  tab = open_game()
  expect cider_at(tab, 8.0) == [false, false, false]
  for _ in 0..2 {
    pedal(tab, 2s)
    wait(2s)
  }

  expect cider_at(tab, 8.0) == [true, true, false]
  expect cider_at(tab, 60.0) == [true, false, false]
}

test "a cloth is drawn in red while it's over its limit, and not before or after" {
  set_time_limit(2m)
  tab = open_game()
  tab.key_down("space")
  wait(2500ms)
  expect red_pixels(tab) == 0
  wait(800ms)
  expect red_pixels(tab) > 0
  tab.key_up("space")
  wait(1s)
  expect red_pixels(tab) == 0
}

test "the rim darkens in a squeeze, and fades in a pause" {
  tab = open_game()
  pedal(tab, 2500ms)
  squeezed = color_in_scene(tab, 140.0, -216.0)
  wait(4s)
  rested = color_in_scene(tab, 110.0, -220.0)
  expect squeezed.r < 140 and rested.r > 200
}

test "the stall's clock shows the share of the time that has gone" {
  set_time_limit(2m)
  tab = open_game()
  pedal(tab, 1s)

  // That's 14 of the 37 seconds, so the hand is between a quarter past and half past.
  wait(13s)
  is_red = [(10.0, -10.0), (14.0, 4.0), (-6.0, 14.0), (-10.0, -10.0)].map(
    ((x, y)) => color_in_scene(tab, 350.0 + x, -222.0 + y).g < 150
  )
  expect is_red == [true, true, false, false]
}

test "a puddle appears only once juice has been spilled" {
  tab = open_game()
  tab.key_down("space")
  wait(4s)
  expect not is_cider(color_in_scene(tab, 295.0, 14.0))
  wait(2500ms)
  expect is_cider(color_in_scene(tab, 295.0, 14.0))
}

test "only the layer that's over its own limit turns red, and it's drawn past its peg" {
  tab = open_game()
  pick(tab, "Rag Market")
  tab.key_down("space")
  wait(2600ms)

  var press = press_at("Rag Market")
  for _ in 0..260 { press.tick(true) }

  // The third cloth is the patched one, whose peg is 162 from the middle.
  middles = shape.shapes_of(press).map(it => it.middle())
  expect middles.map(y => is_alarm(color_in_scene(tab, -46.0, y + 7.0)))
    == [false, false, true, false]
  expect color_in_scene(tab, 162.0, middles[2] - 6.0).r > 200
}

test "a new cloth's peg has its tip 174 from the middle" {
  tab = open_game()
  is_white = [-182.0, -170.0, 170.0, 182.0].map(x => color_in_scene(tab, x, -224.0).b == 255)
  expect is_white == [true, false, false, true]
}

test "a tearing layer's tag fills as its time runs out" {
  tab = open_game()
  tab.key_down("space")
  wait(3500ms)

  var press = press_at("First Pressing")
  for _ in 0..350 { press.tick(true) }
  edge = -50.0 + 100.0 * F64(press.layers[0].cloth.ticks_over) / 150.0
  y = shape.shapes_of(press)[0].middle() + 8.0
  expect is_alarm(color_in_scene(tab, edge - 4.0, y))
    and color_in_scene(tab, edge + 4.0, y).r == 0x33
}

test "the gauge points straight up at half load" {
  tab = open_game()
  expect not is_alarm(color_in_scene(tab, 0.0, -539.0))
  pedal(tab, 1800ms)
  expect is_alarm(color_in_scene(tab, 0.0, -539.0))
}

test "the bottle that was filling while a cloth was red turns muddy, and the one before stays clear" {
  tab = open_game()
  pedal(tab, 3600ms)
  expect cider_at(tab, 8.0) == [true, false, false]

  // The bottle is still shallow, so many of its pixels are specks.
  expect [-9.0, -6.0, -3.0, 3.0, 6.0, 9.0, 12.0, 15.0].any(
    x => color_in_scene(tab, x, -18.0).g == 0x83
  )
}

// The least blue near the rim of the bottom layer. Taking the least leaves out the beads.
fn paleness(tab: BrowserTab) -> Int {
  [-200.0, -206.0, -212.0, -218.0].map(y => color_in_scene(tab, 100.0, y).b).min() else 0
}

test "pulp grows paler as it dries" {
  set_time_limit(2m)
  tab = open_game()
  expect paleness(tab) < 30
  for _ in 0..2 {
    pedal(tab, 2400ms)
    wait(3s)
  }

  expect paleness(tab) > 70
}

// What someone can tell of a cloth from its color. `missing` is the dark boards behind the stack.
type Look = whole | red | burst | missing

fn look_of(color: TestColor) -> Look {
  if color.r > 150 and color.g < 70 { return :red }
  if color.r > 180 and color.g > 115 { return :whole }
  if color.r > 110 and color.r - color.b < 55 { :burst } else { :missing }
}

fn due_look(cloth: Cloth) -> Look {
  if cloth.ticks_over == 150 { return :burst }
  if cloth.strain > cloth.weave.limit { :red } else { :whole }
}

// Reads the top edge of each cloth. The press only says where to look.
fn looks_on(tab: BrowserTab, layout: Layout, press: Press) -> List<Look> {
  shape.shapes_of(press).map(outline => {
    point = layout.on_canvas(at(30.0, outline.top + 2.5))
    look_of(tab.color_at(css("canvas"), point.x, point.y))
  })
}

// Holds the pedal down at Harvest Home until all five cloths have burst. Each frame has to show a
// press that has run ten beats more than the last, and each cloth has to be red before it bursts.
fn watch_five_bursts(tab: BrowserTab, frames_a_second: Int, is_hurried: Bool = false) {
  if is_hurried { tab.press("h") }
  pick(tab, "Harvest Home")

  // A tab draws at the end of any wait too. The page is 300 ms old, and starting on a whole second
  // makes that the same frame as the one that's due.
  tab.set_frame_rate(frames_a_second)
  wait(700ms)
  tab.key_down("space")

  layout = layout_of(tab)
  var press = press_at("Harvest Home"), red_frames = [0; 5]
  while press.burst_count() < 5 {
    wait(1s / frames_a_second)
    for _ in 0..10 {
      press.tick(true)
      if is_hurried and not press.is_tearing() { press.tick(true) }
    }

    expect drops(tab) == [press.drops_in_pulp(), press.row.drops(), press.spilled]

    looks = looks_on(tab, layout, press)
    expect looks == press.layers.map(layer => due_look(layer.cloth))
    for i, look in looks {
      match look {
        :red => red_frames[i] += 1
        :burst => expect red_frames[i] >= 14
        else => red_frames[i] = 0
      }
    }
  }
}

test "each of five cloths is seen in red before it bursts, on a screen of any shape" {
  set_time_limit(3m)
  (width, height) = each((1280, 800), (390, 760), (844, 390))
  tab = open_game()
  tab.resize(width, height)
  watch_five_bursts(tab, 10)
}

test "however late the frames are, a cloth is seen in red in 14 of them before it bursts" {
  set_time_limit(3m)
  watch_five_bursts(open_small_game(), each(5, 1))
}

test "in a hurry too, each of five cloths is seen in red in 14 frames before it bursts" {
  set_time_limit(3m)
  watch_five_bursts(open_small_game(), each(10, 1), is_hurried: true)
}

test "in any window, the tearing cloths are on the screen with nothing over them" {
  set_time_limit(3m)
  tab = open_small_game()
  pick(tab, "Harvest Home")
  tab.key_down("space")
  wait(3500ms)
  var press = press_at("Harvest Home")
  for _ in 0..350 { press.tick(true) }

  // The last two are a laptop's window when it's zoomed to 300% and 400%.
  for (width, height, pixel_ratio) in [
    (1280, 800, 1.0), (768, 1024, 2.0), (390, 760, 3.0), (320, 568, 2.0), (844, 390, 3.0),
    (568, 320, 2.0), (427, 230, 3.0), (320, 170, 4.0),
  ] {
    tab.resize(width, height, pixel_ratio: pixel_ratio)
    canvas = tab.bounding_box(css("canvas"))
    expect canvas.height >= 80.0 and canvas.y >= 0.0 and canvas.y + canvas.height <= F64(height)
    expect canvas.x >= 0.0 and canvas.x + canvas.width <= F64(width)

    wait(100ms)
    for _ in 0..10 { press.tick(true) }
    layout = layout_of(tab)
    for i, outline in shape.shapes_of(press) {
      cloth = press.layers[i].cloth
      if not cloth.is_tearing() { continue }

      // Pointing fails if something else is in the way.
      for x in [-outline.reach(), 0.0, outline.reach()] {
        point = layout.on_canvas(at(x, outline.middle()))
        tab.point_at(css("canvas"), point.x, point.y)
      }

      edge = layout.on_canvas(at(30.0, outline.top + 2.5))
      expect look_of(tab.color_at(css("canvas"), edge.x, edge.y)) == :red
    }

    expect press.is_tearing()
  }
}

test "on an upright phone, each of five layers has its own pegs and its own countdown" {
  set_time_limit(2m)
  tab = open_game()
  tab.resize(390, 760)
  pick(tab, "Harvest Home")
  var press = press_at("Harvest Home")

  // The third cloth is the patched one.
  for i, tip in [174.0, 174.0, 162.0, 174.0, 174.0] {
    wait(100ms)
    y = shape.shapes_of(press)[i].middle()
    is_white =
      [-tip - 8.0, -tip + 4.0, tip - 4.0, tip + 8.0].map(x => color_in_scene(tab, x, y).b == 255)
    expect is_white == [true, false, false, true]
  }

  tab.key_down("space")
  wait(3700ms)
  for _ in 0..370 { press.tick(true) }
  for i, outline in shape.shapes_of(press) {
    edge = -50.0 + 100.0 * F64(press.layers[i].cloth.ticks_over) / 150.0
    is_red = [edge - 4.0, edge + 4.0].map(
      x => look_of(color_in_scene(tab, x, outline.middle() + 8.0)) == :red
    )
    expect is_red == [true, false]
  }
}

test "a fast screen doesn't hurry the press, and so doesn't shorten a warning" {
  set_time_limit(2m)
  tab = open_small_game()
  tab.set_frame_rate(each(50, 125))
  wait(700ms)
  pedal(tab, 1s)

  var press = press_at("First Pressing")
  for _ in 0..100 { press.tick(true) }
  expect ledger(tab)[1] == press.row.drops()
}

fn is_mark(color: TestColor) -> Bool { (color.r, color.g, color.b) == (0x16, 0x67, 0xc9) }

test "the mark shows on its own layer, and hides neither a red cloth nor its pegs" {
  set_time_limit(2m)
  tab = open_game()
  (width, height) = each((1280, 800), (390, 760))
  tab.resize(width, height)
  pick(tab, "Second Helpings")
  tab.key_down("space")
  wait(1s)
  tab.press("3")

  var press = press_at("Second Helpings")
  for _ in 0..100 { press.tick(true) }
  for (ticks, look) in [(100, Look.whole), (70, :red)] {
    wait(10ms * ticks)
    for _ in 0..ticks { press.tick(true) }
    middles = shape.shapes_of(press).map(outline => outline.middle())
    expect middles.map(y => is_mark(color_in_scene(tab, -195.0, y + 14.0)))
      == [false, false, true, false]
    expect looks_on(tab, layout_of(tab), press) == [look, look, look, look]
    expect [-184.0, 184.0].all(x => color_in_scene(tab, x, middles[2]).r == 255)
  }
}

test "in a change the old layer goes out to the left, and the fresh one comes in from the right" {
  set_time_limit(2m)
  tab = open_game()
  pick(tab, "Second Helpings")
  for key in ["space", "2"] { tab.press(key) }

  // Whether there's pulp at the left of that layer's place, near its middle and at its right.
  y = shape.shapes_of(press_at("Second Helpings"))[1].middle() + 16.0
  for (delay, has_pulp) in [
    (600ms, [true, true, false]),
    (400ms, [true, false, true]),
    (400ms, [false, true, true]),
    (600ms, [false, true, false]),
  ] {
    wait(delay)
    expect [-160.0, 0.0, 160.0].map(x => color_in_scene(tab, x, y).r > 150) == has_pulp
  }
}
