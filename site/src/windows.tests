// How the page fits windows of every size.
import test_tabs { css }
import ./helpers { open_game }

with test_tabs

test "on a small phone on its side, the press is big enough to read" {
  tab = open_game()
  tab.resize(568, 320)
  expect tab.bounding_box(css("canvas")).height >= 200.0
}
