import test_tabs { BrowserTab, css, wait }
import ./helpers { ledger, open_small_game, pedal, pick }

with test_tabs

fn last_point(tab: BrowserTab, line: Str) -> Text {
  points = tab.attribute(css("polyline.{line}"), "points") else panic("there's no such line")
  points.cut_last(' ').1 else panic("the line has only one point")
}

test "the chart shows each stroke, and where the player and Gran finished" {
  set_time_limit(2m)
  tab = open_small_game()
  pedal(tab, 2s)
  wait(16500ms)
  pedal(tab, 2s)
  wait(17s)

  // The chart is 360 wide for 37 seconds, and 90 high for 30,000 drops. Gran takes 21.77 seconds.
  expect last_point(tab, "gran") == "211.8,0.0"
  expect last_point(tab, "player") == "360.0,{(90.0 - F64(ledger(tab)[1]) * 0.003).to_fixed(1)}"
  expect tab.count(css("rect.stroke")) == 2
  expect tab.attribute(css("rect.stroke:nth-of-type(2)"), "x") == "180"
  expect tab.count(css(".change")) == 0
}

test "the chart shows when each change ran and which layer it was, and no pedaling in one" {
  set_time_limit(2m)
  tab = open_small_game()
  pick(tab, "Barrow Fair")
  tab.key_down("space")
  tab.press("3")
  wait(1s)
  tab.press("1")
  wait(12s)

  // The small window has no room for the chart.
  tab.resize(1280, 800)

  // The chart is 360 wide for 83 seconds. The changes take the first four, and then the cloths
  // burst.
  bands =
    ["rect.change:nth-of-type(2)", "rect.change:nth-of-type(3)", "rect.stroke"].map(it => css(it))
  expect bands.map(band => seconds_in(tab, band, "x")) == ["0.00", "2.00", "4.00"]
  expect bands[..2].map(band => seconds_in(tab, band, "width")) == ["2.00", "2.00"]
  expect tab.texts(css("figure text")) == ["3", "1"] and tab.count(css("figcaption .change")) == 1
}

fn seconds_in(tab: BrowserTab, band: Str, attribute: Str) -> Text {
  units = tab.attribute(band, attribute)?.to_float() else panic("there's no such number")
  (units * 83.0 / 360.0).to_fixed(2)
}
