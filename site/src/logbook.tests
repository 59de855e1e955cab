import test_tabs { BrowserTab, css, open_tab, wait }
import ./player { carry, choose_river, is_inside, load, log, picture, row, score, windows }

with test_tabs

test "the log lists each crossing, and neither a mishap nor a refusal counts" {
  tab = open_tab("/")
  expect score(tab) == ["0", "7"] and tab.is_disabled("Undo")
  carry(tab, "FLOWS SO BOATS AT")
  tab.click("Try again")
  carry(tab, "TB")
  expect score(tab) == ["3", "7"]
  expect log(tab) == "FLOWS SO BOATS"
  expect tab.texts(css(".logbook .back b")) == ["SO"]
}

test "Undo takes back one crossing at a time, even while the boat is moving" {
  tab = open_tab("/")
  carry(tab, "FLOWS")
  after_one = picture(tab)
  load(tab, "SO")
  row(tab)
  tab.click("Undo")
  wait(2s)
  expect picture(tab) == after_one and log(tab) == "FLOWS"
  tab.click("Undo")
  expect picture(tab) == "||FLOWERBASKET" and tab.is_disabled("Undo")
}

test "Undo after a mishap takes back only the mishap" {
  tab = open_tab("/")
  carry(tab, "FLOWS SO BOATS AT")
  tab.click("Undo")
  expect log(tab) == "FLOWS SO BOATS"
  expect tab.count(css(".apparition")) == 0 and tab.count(css(".aboard")) == 0
}

test "Restart can itself be undone" {
  tab = open_tab("/")
  carry(tab, "FLOWS SO")
  tab.click("Restart")
  expect picture(tab) == "||FLOWERBASKET" and score(tab) == ["0", "7"]
  tab.click("Undo")
  expect log(tab) == "FLOWS SO"
}

test "Undo doesn't wait for a mishap to appear" {
  tab = open_tab("/")
  load(tab, "BAKER")
  row(tab)
  tab.click("Undo")
  carry(tab, "FLOWS")
  expect log(tab) == "FLOWS"
}

test "the first crossing is in sight on a small laptop, where par's eleven lines don't fit" {
  tab = open_tab("/")
  tab.resize(1280, 560)
  choose_river(tab, 11)
  carry(tab, "ABLE")
  expect is_inside(tab.bounding_box(css(".logbook b")), tab.bounding_box(css(".logbook")))
}

test "in every window, the log shows the latest crossing, under par or over it, and after Undo" {
  set_time_limit(120s)
  (width, height) = windows[each(0..windows.size)]
  tab = open_tab("/")
  tab.resize(width, height)
  carry(tab, "OF")
  expect shows_latest(tab)
  carry(tab, "OF ".repeat(8))
  expect shows_latest(tab)
  tab.click("Undo")
  expect shows_latest(tab)
}

fn shows_latest(tab: BrowserTab) -> Bool {
  latest = tab.bounding_boxes(css(".logbook b")).last() else return false
  is_inside(latest, tab.bounding_box(css(".logbook")))
}
