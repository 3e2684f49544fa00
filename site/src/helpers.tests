// Steps and readings that the page tests share.
import test_tabs { BrowserTab, TestColor, css, open_tab, role, wait }
import ./scene/layout { Layout }
import ./scene/paint { at }

// Ten frames a second is the fewest at which the game keeps to real time.
pub fn open_game() -> BrowserTab {
  tab = open_tab("/")
  tab.set_frame_rate(10)
  wait(300ms)
  tab
}

// Long rounds are much quicker to draw in a small window.
pub fn open_small_game() -> BrowserTab {
  tab = open_game()
  tab.resize(760, 460)
  tab
}

pub fn open_on_phone(width: Int = 390, height: Int = 760) -> BrowserTab {
  tab = test_tabs.open_blank_tab()
  tab.add_touch_screen()
  tab.resize(width, height)
  tab.visit("/")
  tab.set_frame_rate(10)
  wait(300ms)
  tab
}

// A market's button in the list of markets.
pub fn tile(market: Str) -> Text { css(".tile", showing: market) }

pub fn pick(tab: BrowserTab, market: Str) {
  tab.click("Markets")
  tab.click(tile(market))
}

// The stars and the time that the list of markets shows for one of them. The list has to be open.
pub fn best_at(tab: BrowserTab, market: Str) -> (Int, Text) {
  position = tab.texts(css(".tile strong")).find(market) else panic("there's no such market")
  (tab.count(css("li:nth-child({position + 1}) .won")), tab.texts(css(".tile small"))[position])
}

pub fn pedal(tab: BrowserTab, time: Duration) {
  tab.key_down("space")
  wait(time)
  tab.key_up("space")
}

pub type Hand = space | enter | mouse | finger

// A key goes to whatever has the focus, wherever the others are aimed.
pub fn Hand.go_down(self, tab: BrowserTab, target: Str, x: F64 = 10.0, y: F64 = 10.0) {
  match self {
    :space | :enter => tab.key_down(@name)
    :mouse => {
      tab.point_at(target, x, y)
      tab.pointer_down()
    }
    :finger => tab.finger_down(target, x, y)
  }
}

pub fn Hand.come_up(self, tab: BrowserTab) {
  match self {
    :space | :enter => {
      tab.key_repeat(@name)
      tab.key_up(@name)
    }
    :mouse => tab.pointer_up()
    :finger => tab.finger_up()
  }
}

pub fn Hand.press(self, tab: BrowserTab, target: Str) {
  @go_down(tab, target)
  @come_up(tab)
}

pub fn layout_of(tab: BrowserTab) -> Layout {
  canvas = tab.bounding_box(css("canvas"))
  Layout(canvas.width, canvas.height)
}

// The color at a point in the scene, measured from the ground at the middle of the press.
pub fn color_in_scene(tab: BrowserTab, x: F64, y: F64) -> TestColor {
  point = layout_of(tab).on_canvas(at(x, y))
  tab.color_at(css("canvas"), point.x, point.y)
}

pub fn is_cider(color: TestColor) -> Bool { (color.r, color.g, color.b) == (0xf7, 0xab, 0x1b) }

// The drops in the pulp, in the bottles, on the floor and in all.
pub fn ledger(tab: BrowserTab) -> List<Int> {
  tab.texts(css(".ledger dd"))
    .map(text => text.replace(",", "").to_int() else panic("not a number"))
}

// The drops in the pulp, bottled and spilled.
pub fn drops(tab: BrowserTab) -> List<Int> { ledger(tab)[..3] }

// The bottles that are full, and the time that's left.
pub fn progress(tab: BrowserTab) -> List<Text> { tab.texts(css(".progress dd")) }

pub fn clock(tab: BrowserTab) -> Text { progress(tab)[1] }

pub fn coach_says(tab: BrowserTab) -> Text { tab.texts(css(".coach")).join("") }

pub fn is_pedal_down(tab: BrowserTab) -> Bool { tab.count(css(".pedal.held")) == 1 }

pub fn is_hurried(tab: BrowserTab) -> Bool { tab.attribute("Hurry", "aria-pressed") == "true" }

// The heading of the card that's showing, if there is one.
pub fn heading(tab: BrowserTab) -> List<Text> { tab.texts(css(".note h2")) }

pub fn has_result(tab: BrowserTab) -> Bool { tab.count(css(".results")) == 1 }

// How many stars the result's card shows as won.
pub fn stars_won(tab: BrowserTab) -> Int { tab.count(role(:img, "Star won")) }

// Keeps up a rhythm until the round is over.
pub fn play_round(tab: BrowserTab, on: Duration, off: Duration) {
  while not has_result(tab) {
    pedal(tab, on)
    wait(off)
  }
}
