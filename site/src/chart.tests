import test_tabs { BrowserTab, css, wait }
import ./helpers { ledger, open_small_game, pedal }

with test_tabs

fn last_point(tab: BrowserTab, line: Str) -> Text {
  points = tab.attribute(css("polyline.{line}"), "points") else panic("there's no such line")
  points.cut_last(' ').1 else panic("the line has only one point")
}

test "the chart shows each stroke, and where the player and Gran finished" {
  set_time_limit(2m)
  tab = open_small_game()
  pedal(tab, 2s)
  wait(16500ms)
  pedal(tab, 2s)
  wait(17s)

  // The chart is 360 wide for 37 seconds, and 90 high for 30,000 drops. Gran takes 21.77 seconds.
  expect last_point(tab, "gran") == "211.8,0.0"
  expect last_point(tab, "player") == "360.0,{(90.0 - F64(ledger(tab)[1]) * 0.003).to_fixed(1)}"
  expect tab.count(css("rect.stroke")) == 2
  expect tab.attribute(css("rect.stroke:nth-of-type(2)"), "x") == "180"
}
