// How the page fits windows of every size.
import test_tabs { BoundingBox, BrowserTab, css, wait }
import ./helpers {
  has_result, heading, layout_of, open_game, open_on_phone, open_small_game, pedal, pick,
  play_round,
}
import ./rules/season
import ./scene/paint { Point, at }

with test_tabs

// These include both sides of each size at which the styles change.
const widths = [320, 360, 427, 480, 568, 607, 608, 609, 667, 844, 895, 897, 1280]
const heights = [100, 140, 170, 200, 230, 270, 319, 321, 375, 447, 449, 511, 512, 513, 568, 800]

// This allows for the fractions of a pixel that a browser rounds away.
fn is_inside(part: BoundingBox, whole: BoundingBox) -> Bool {
  part.x > whole.x - 1.0
    and part.x + part.width < whole.x + whole.width + 1.0
    and part.y > whole.y - 1.0
    and part.y + part.height < whole.y + whole.height + 1.0
}

// Whether everything that matches is inside the window, and clear of all the rest.
fn are_laid_out(tab: BrowserTab, selector: Str, width: Int, height: Int) -> Bool {
  window = BoundingBox { x: 0.0, y: 0.0, width: F64(width), height: F64(height) }
  parts = tab.bounding_boxes(css(selector))
  parts.all(part => is_inside(part, window) and parts.count(other => other.overlaps(part)) == 1)
}

// Whether the picture has two fifths of the height, and is laid out with the buttons along the top,
// the footer and some other parts. Under 200 pixels, the footer may have to be scrolled.
fn page_fits(tab: BrowserTab, others: Str, width: Int, height: Int) -> Bool {
  footer = if height >= 200 { ", .pedal, .coach, .ledger dt, .ledger dd" } else { "" }
  tab.bounding_box(css("canvas")).height >= 0.4 * F64(height)
    and are_laid_out(tab, "canvas, .tools button, {others}{footer}", width, height)
}

// Tries each width with each height, and returns the windows in which something doesn't fit.
fn misfits(
  tab: BrowserTab,
  across: [Int],
  down: [Int],
  fits: fn(Int, Int) -> Bool,
) -> List<(Int, Int)> {
  var found = List<(Int, Int)>()
  for width in across {
    for height in down {
      tab.resize(width, height)
      if not fits(width, height) { found.push((width, height)) }
    }
  }

  found
}

test "on a small phone on its side, the press is big enough to read" {
  tab = open_game()
  tab.resize(568, 320)
  expect tab.bounding_box(css("canvas")).height >= 200.0
}

test "in any window the picture has two fifths of the height, and nothing is cut off or overlaps" {
  set_time_limit(5m)
  tab = open_game()

  // Five layers have the longest figures.
  pick(tab, "Harvest Home")
  found = misfits(tab, widths, heights, (width, height) => {
    page_fits(tab, ".progress dt, .progress dd", width, height)
  })

  expect found == []
}

// A touch screen has larger buttons than a mouse does.
test "in any touch window, all six buttons along the top are inside it, and cover nothing" {
  set_time_limit(5m)
  tab = open_on_phone()
  pick(tab, "Harvest Home")
  (across, down) = (widths[..] + [390, 641, 767, 768], [170, 320, 447, 449, 511, 513, 568, 760])
  found = misfits(tab, across, down, (width, height) => {
    tools = tab.bounding_boxes(css(".tools button"))
    title = if width <= 608 and height <= 448 { "" } else { ", h1" }
    parts = "canvas, .tools button, .progress dt, .progress dd{title}"
    tools.size == 6
      and tools.all(tool => tool.x + tool.width <= F64(width) and tool.width >= 24.0)
      and are_laid_out(tab, parts, width, height)
  })

  expect found == []
}

// Whether all the parts can be seen without scrolling their card or dialog.
fn shows(tab: BrowserTab, frame: Str, parts: Str) -> Bool {
  whole = tab.bounding_box(css(frame))
  tab.bounding_boxes(css("{frame} :is({parts})")).all(part => is_inside(part, whole))
}

test "on a phone on its side, the result and the help open at their headings" {
  set_time_limit(2m)
  tab = open_game()
  tab.resize(667, 300)
  pedal(tab, 7s)
  is_result_seen = shows(tab, ".results", "h2")
  tab.click("How to play")
  wait(500ms)
  expect (is_result_seen, shows(tab, "dialog", "h2")) == (true, true)
}

type Card = order | paused | gran_finished | win | unsaved_win | too_late | spilled

fn bring_up(tab: BrowserTab, card: Card) {
  match card {
    :order => pick(tab, "Second Helpings")
    :paused => {
      pedal(tab, 1s)
      tab.click("Pause")
    }
    :gran_finished => {
      tab.click("Watch Gran do it")
      wait(23s)
    }
    :win => play_round(tab, 2500ms, 2s)
    :unsaved_win => {
      tab.set_storage_full(true)
      play_round(tab, 3400ms, 2500ms)
    }
    :too_late => play_round(tab, 100ms, 37s)
    :spilled => pedal(tab, 7s)
  }
}

test "from 270 pixels high, a card's heading, stars and buttons are seen without scrolling" {
  set_time_limit(5m)
  tab = open_small_game()
  bring_up(tab, each(Card.win, :too_late, :spilled, :paused, :gran_finished))
  (across, down) = ([320, 427, 568, 667, 1280], [270, 321, 375, 449, 513, 568])
  expect misfits(tab, across, down, (_, _) => shows(tab, ".note", "h2, li, button")) == []
}

fn open_with(is_touch: Bool, width: Int, height: Int) -> BrowserTab {
  tab = if is_touch { open_on_phone() } else { open_game() }
  tab.resize(width, height)
  tab
}

test "in windows of ordinary height, a lost round's card opens with all of it in sight" {
  set_time_limit(3m)
  (is_touch, width, height) = each(
    (false, 683, 657),
    (false, 800, 660),
    (false, 844, 657),
    (true, 568, 667),
    (true, 844, 667),
    (true, 1024, 553),
  )

  // The round is quicker to draw in a small window, which is only enlarged for its last second.
  tab = open_with(is_touch, 320, 320)
  pedal(tab, 1s)
  wait(35s)
  tab.resize(width, height)
  wait(1200ms)
  expect tab.is_visible("The market opened without you")
  expect shows(tab, ".results", "h2, li, .lesson, button")
}

test "on a small touch screen on its side, each order shows its market and Gran's button" {
  set_time_limit(3m)
  tab = open_with(true, 568, 320)
  for plan in season.plans {
    pick(tab, plan.name)
    wait(600ms)
    expect heading(tab) == [plan.name] and shows(tab, ".note", "h2, button")
  }
}

// Whether the wheel moves what's in the card, either way.
fn card_scrolls(tab: BrowserTab) -> Bool {
  places = [-500.0, 500.0].map(turn => {
    tab.scroll_by(css(".note"), 0.0, turn)
    tab.bounding_box(css(".note h2"))
  })

  places[0] != places[1]
}

test "from 320 by 320 up, each card shows its heading and buttons, and a result doesn't scroll" {
  set_time_limit(10m)
  tab = open_with(each(false, true), 320, 320)

  // These have the longest words of their kinds.
  bring_up(tab, each(Card.too_late, :unsaved_win, :order, :paused, :gran_finished))

  // Most of these heights leave the picture just tall enough for a roomier style of card.
  down = [320, 414, 429, 449, 511, 512, 554, 569, 650, 665, 714, 729, 778, 793]
  is_result = has_result(tab)
  found = misfits(tab, [320, 427, 568, 609, 844, 897, 1280], down, (_, _) => {
    shows(tab, ".stage", ".note")
      and shows(tab, ".note", "h2, li, .lesson, figure, button")
      and not (is_result and card_scrolls(tab))
  })

  expect found == []
}

test "a dialog opens at its heading, even if it has to be scrolled" {
  set_time_limit(2m)
  tab = open_game()
  for (width, height) in [(320, 568), (390, 660), (568, 320), (844, 340), (1280, 800)] {
    tab.resize(width, height)
    for opener in ["How to play", "Markets"] {
      tab.click(opener)
      wait(600ms)
      expect shows(tab, "dialog", "h2")
      tab.press("escape")
    }
  }
}

// Where a rectangle of the scene is in the window.
fn in_window(tab: BrowserTab, corner: Point, width: F64, height: F64) -> BoundingBox {
  (canvas, layout) = (tab.bounding_box(css("canvas")), layout_of(tab))
  point = layout.on_canvas(corner)
  BoundingBox {
    x: canvas.x + point.x,
    y: canvas.y + point.y,
    width: width * layout.scale,
    height: height * layout.scale,
  }
}

// The part of the window that has the layers and their pegs.
fn stack_in(tab: BrowserTab) -> BoundingBox { in_window(tab, at(-200.0, -460.0), 400.0, 282.0) }

// How many elements lie across a part of the window, apart from their owner and what it's inside.
fn count_over(tab: BrowserTab, part: BoundingBox, owner: Str) -> Int {
  others = tab.bounding_boxes(css("body :not({owner}, :has({owner}))"))
  others.count(other => other.overlaps(part))
}

fn count_over_stack_and_pedal(tab: BrowserTab) -> List<Int> {
  [
    count_over(tab, stack_in(tab), "canvas"),
    count_over(tab, tab.bounding_box(css(".pedal")), ".pedal"),
  ]
}

test "a save that failed doesn't leave a notice over the pedal or the cloths" {
  set_time_limit(2m)
  tab = open_game()
  tab.set_storage_full(true)
  tab.press("m")
  pedal(tab, 1s)
  on_desktop = count_over_stack_and_pedal(tab)
  tab.resize(320, 140)
  expect on_desktop + count_over_stack_and_pedal(tab) == [0, 0, 0, 0]
}

test "whatever came before, nothing lies over the cloths or the pedal while the player rides" {
  set_time_limit(5m)
  tab = open_small_game()
  tab.set_storage_full(true)
  if each(false, true) { play_round(tab, 2500ms, 2s) }

  var covered = List<(Int, Int, Text)>()
  for (width, height) in [(320, 170), (360, 230), (568, 320), (390, 760)] {
    tab.resize(width, height)
    for tool in ["Start over", "Hurry", "Mute", "Pause"] {
      tab.press("r")
      tab.press("space")
      if tool == "Pause" { tab.hover(tool) } else { tab.click(tool) }
      pedal(tab, 600ms)
      if count_over_stack_and_pedal(tab) != [0, 0] { covered.push((width, height, tool)) }
    }
  }

  expect covered == []
}

test "in any window, the cart and the buttons fit beside the picture, and cover nothing" {
  set_time_limit(5m)
  tab = open_small_game()

  // This has the longest cart, and the longest figures.
  pick(tab, "Wassail")
  pedal(tab, 100ms)
  found = misfits(tab, [320, 427, 568, 609, 897, 1280], heights, (width, height) => {
    page_fits(tab, ".cart, .layer-buttons button", width, height)
  })

  expect found == []
}

test "on a phone held either way, each layer's button suits a thumb and the whole cart shows" {
  set_time_limit(3m)
  tab = open_small_game()
  pick(tab, "Wassail")
  tab.press("space")
  for (width, height) in [
    (320, 460), (320, 568), (375, 553), (390, 660), (390, 760), (568, 270), (568, 300), (568, 320),
    (667, 300), (667, 375), (844, 390), (932, 430), (1280, 433),
  ] {
    tab.resize(width, height)
    boxes = tab.bounding_boxes(css(".layer-buttons button"))
    expect boxes.size == 4 and boxes.all(box => box.width >= 44.0 and box.height >= 44.0)
    expect shows(tab, ".cart ol", "li") and shows(tab, ".layer-buttons button:last-child", "span")
    expect count_over_stack_and_pedal(tab) == [0, 0]
  }
}

// The part of the window that has the rider's head and hat, whether pedaling or at rest.
fn head_in(tab: BrowserTab) -> BoundingBox {
  if layout_of(tab).is_tall {
    in_window(tab, at(-210.0, -15.0), 80.0, 65.0)
  } else {
    in_window(tab, at(-490.0, -300.0), 120.0, 90.0)
  }
}

test "on a desktop, the result's card leaves the rider's head uncovered" {
  set_time_limit(3m)
  tab = open_small_game()
  pick(tab, each("First Pressing", "Barrow Fair"))

  // With a layer thrown out, the cart can't make up for the bursts.
  tab.key_down("space")
  tab.press("1")
  wait(15s)
  for (width, height) in [
    (800, 600), (1024, 768), (1280, 600), (1280, 800), (1366, 657), (1920, 950), (683, 900),
    (960, 950), (1000, 950),
  ] {
    tab.resize(width, height)
    expect not tab.bounding_box(css(".results")).overlaps(head_in(tab))
    expect shows(tab, ".results", "h2, li, button")
  }
}

test "beside a cart, Gran's card hides neither the stack nor a layer's button" {
  set_time_limit(3m)
  tab = open_small_game()
  pick(tab, "Second Helpings")
  tab.click("Watch Gran do it")
  wait(3s)
  expect tab.is_visible("“…and let it breathe.”")
  for (width, height) in [
    (320, 568), (375, 553), (390, 760), (568, 270), (568, 320), (844, 390), (959, 600), (960, 600),
    (1280, 800),
  ] {
    tab.resize(width, height)
    parts = tab.bounding_boxes(css(".layer-buttons button")) + [stack_in(tab)]
    card = tab.bounding_box(css(".note"))
    expect not parts.any(part => part.overlaps(card)) and shows(tab, ".note", "h2, button")
  }
}

test "on a small phone on its side, the card that explains the cart needs no scrolling" {
  tab = open_game()
  pick(tab, "Second Helpings")
  tab.resize(568, 320)
  expect shows(tab, ".note", "h2, p, button")
}
