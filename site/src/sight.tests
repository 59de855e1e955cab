// The puzzle is in comparing one bank with the other, so the whole game has to be in sight at once.
import test_tabs { BoundingBox, BrowserTab, css, open_tab, wait }
import ./player { carry, choose_river, is_inside, load, picture, row }

with test_tabs

const small_phones: List<(Int, Int)> = [(844, 390), (667, 375), (375, 553), (320, 568)]

// All that's drawn over the picture.
const panels = "header, .picker, .score, .posted section, .helm, .tools, .logbook, .victory"

// Sets the window's size, and expects all that the player needs to be in it, with nothing over it.
fn expect_in_sight(tab: BrowserTab, size: (Int, Int)) {
  tab.resize(size.0, size.1)
  window = BoundingBox { x: 0.0, y: 0.0, width: F64(size.0), height: F64(size.1) }
  expect not tab.overflows_horizontally(css("html"))

  covers = tab.bounding_boxes(css(panels))
  pieces = tab.bounding_boxes(css(".tile, .boat, .apparition"))
  expect pieces.size >= 13
  for piece in pieces {
    expect is_inside(piece, window)
    expect covers.filter(cover => cover.overlaps(piece)) == []
  }

  // Each of these is on a panel of its own, and under no other. The title shows that nothing has
  // scrolled.
  for label in tab.bounding_boxes(css("h1, .poster b, .helm p, #row, .victory > *")) {
    expect is_inside(label, window)
    expect covers.filter(cover => cover.overlaps(label)).map(it => is_inside(label, it)) == [true]
  }

  if small_phones.has(size) {
    for face in tab.bounding_boxes(css(".tile:not(.fleeing) .face")) { expect face.width >= 22.0 }
  }
}

fn open_at(size: (Int, Int)) -> BrowserTab {
  tab = open_tab("/")
  tab.resize(size.0, size.1)
  tab
}

test "a small phone shows the whole game, before the first crossing and after it" {
  set_time_limit(120s)
  size = small_phones[each(0..small_phones.size)]
  tab = open_at(size)
  expect_in_sight(tab, size)
  load(tab, "FLOWS")
  row(tab)
  wait(2s)
  expect tab.texts(css(".score dd")) == ["1", "7"]
  expect_in_sight(tab, size)
}

test "a phone on its side shows the wolf on the near bank" {
  tab = open_at((844, 390))
  carry(tab, "BAKER")
  expect tab.name_of(css(".apparition")) == "WOLF appears" and tab.is_visible("Try again")
  expect picture(tab) == "|BAKER|TSEWOLF"
  expect_in_sight(tab, (844, 390))
}

test "a phone on its side shows the wolf on the far bank, and the letters on the near one" {
  tab = open_at((667, 375))
  carry(tab, "FLOWS SO BOATS AT")
  expect tab.name_of(css(".apparition")) == "WOLF appears"
  expect picture(tab) == "BSWOLF|AT|ERKE" and tab.texts(css(".score dd")) == ["3", "7"]
  expect_in_sight(tab, (667, 375))
}

test "a small phone shows the busiest river's five posters, with the lookout on" {
  tab = open_tab("/")
  tab.click("Lookout")
  choose_river(tab, 10)
  expect_in_sight(tab, each((667, 375), (320, 568)))
  expect tab.texts(css(".poster b")) == ["WOLF", "FIRE", "CROW", "ICE", "EEL"]
  words = tab.bounding_boxes(css(".poster b"))
  for i, poster in tab.bounding_boxes(css(".poster")) { expect is_inside(words[i], poster) }
}
