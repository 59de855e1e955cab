// The posters are the only place that says what mustn't be left, so they have to be readable.
import test_tabs { BoundingBox, css, open_tab }
import ./player { choose_river, is_inside, windows }
import ./rivers { Classic }

with test_tabs

test "a large phone on its side shows the fifth poster's word" {
  tab = open_tab("/")
  tab.resize(932, 430)
  choose_river(tab, 10)
  word = tab.bounding_box(css(".poster b", text: "EEL"))
  expect word.y + word.height <= 430.0
}

test "on every river and in every window, each word is on its poster, and each poster is in sight" {
  set_time_limit(120s)
  tab = open_tab("/")
  tab.click("Lookout")
  choose_river(tab, each(1..=Classic.all.size))
  for (width, height) in windows {
    tab.resize(width, height)
    window = BoundingBox { x: 0.0, y: 0.0, width: F64(width), height: F64(height) }
    expect is_inside(tab.bounding_box(css(".posted section")), window)
    words = tab.bounding_boxes(css(".poster b"))
    for i, poster in tab.bounding_boxes(css(".poster")) {
      expect is_inside(words[i], poster) and is_inside(poster, window)
    }
  }
}
