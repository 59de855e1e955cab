// Loading the boat, and rowing it.
import test_tabs { css, open_tab, wait }
import ./player { carry, choose_river, load, picture, place, remark, row }

with test_tabs

test "the cargo starts on the near bank" {
  tab = open_tab("/")
  expect picture(tab) == "||FLOWERBASKET"
  expect remark(tab) == "Tap or type a word of up to 5 letters to load the boat."
}

test "tiles sit in the boat in the order they're tapped, and a second tap puts one back" {
  tab = open_tab("/")
  load(tab, "FLAKE")
  expect picture(tab) == "|FLAKE|OWRBSET"
  expect remark(tab) == "FLAKE is a word. Is what’s left behind safe?"
  tab.click("A in the boat")
  expect picture(tab) == "|FLKE|OWRBASET"
  expect remark(tab) == "FLKE isn’t a word so far."
}

test "a word rides across in the boat, and the bank that's left lines up what it can" {
  tab = open_tab("/")
  (start_y, _) = place(tab, css(".boat"))
  load(tab, "BALK")
  row(tab)
  expect picture(tab) == "|BALK|ERSETWOF"
  expect remark(tab) == "Rowing BALK to the far bank…"
  wait(2s)
  expect picture(tab) == "LBAK||ERSETWOF"
  expect tab.texts(css(".missing")) == ["L"]
  expect place(tab, css(".boat")).0 < start_y
}

test "the boat won't go with something that isn't a word" {
  tab = open_tab("/")
  carry(tab, "FLOER")
  expect remark(tab) == "FLOER isn’t in the ferryman’s word list."
  expect picture(tab) == "|FLOER|WBASKET"
}

test "the boat won't come back empty" {
  tab = open_tab("/")
  carry(tab, "BALK")
  tab.click("Row back")
  expect remark(tab) == "The boat won’t go without a word of at least 2 letters."
  carry(tab, "LAB")
  expect picture(tab) == "K||FLOWERBASET"
}

test "a sixth tile, or one on the other bank, stays where it is" {
  tab = open_tab("/")
  load(tab, "FLOWER")
  expect remark(tab) == "The boat has only 5 seats."
  tab.click("F in the boat")
  tab.click("E in the boat")
  row(tab)
  wait(2s)
  tab.click("K on the near bank")
  expect remark(tab) == "That K is on the other bank."
  expect picture(tab) == "LOW||FERBASKET"
}

test "a double click rows once" {
  tab = open_tab("/")
  load(tab, "BALK")
  tab.double_click("Row across")
  expect remark(tab) == "Rowing BALK to the far bank…"
}

test "loading the next word needn't wait for the boat" {
  tab = open_tab("/")
  load(tab, "BALK")
  row(tab)
  tab.click("L on the far bank")
  load(tab, "AB")
  row(tab)
  wait(2s)
  expect picture(tab) == "K||FLOWERBASET"
}

test "the busiest river fits a small phone, with its tiles and the main button in sight" {
  tab = open_tab("/")
  tab.resize(360, 640)
  choose_river(tab, 10)
  expect not tab.overflows_horizontally(css("html"))
  helm = tab.bounding_box(css(".helm"))
  expect helm.y + helm.height <= 640.0
  for box in tab.bounding_boxes(css(".tile")) + tab.bounding_boxes(css(".poster")) {
    expect box.x >= 0.0 and box.x + box.width <= 360.0 and not box.overlaps(helm)
  }
}

test "muting is remembered" {
  tab = open_tab("/")
  expect tab.attribute("Mute", "aria-pressed") == "false"
  tab.click("Mute")
  tab.reload()
  expect tab.attribute("Mute", "aria-pressed") == "true"
}

test "clicking and reloading at random breaks nothing" {
  set_time_limit(120s)
  tab = open_tab("/")
  carry(tab, "FLOWS SO")
  tab.run_random_steps(120)
  expect tab.count(css(".tile")) == 12
}
