// The posters are the only place that says what mustn't be left, so they have to be readable.
import test_tabs { css, open_tab }
import ./player { choose_river }

with test_tabs

test "a large phone on its side shows the fifth poster's word" {
  tab = open_tab("/")
  tab.resize(932, 430)
  choose_river(tab, 10)
  word = tab.bounding_box(css(".poster b", text: "EEL"))
  expect word.y + word.height <= 430.0
}
