import test_tabs { BrowserTab, css, open_tab, wait }
import ./player { carry, load, picture, place, remark, row }

with test_tabs

// The trouble's feet are at the top edge of the row that has its W, which is tile 3.
fn stands_on_its_word(tab: BrowserTab) -> Bool {
  (y, _) = place(tab, css("#tile-3"))
  tab.attribute(css(".apparition"), "transform") == "translate(300 {y - 28})"
}

test "leaving WOLF's letters behind lines them up, and brings the wolf" {
  tab = open_tab("/")
  expect tab.texts(css(".poster")) == ["WOLF"] and tab.count(css(".apparition")) == 0
  carry(tab, "BAKER")
  expect tab.name_of(css(".apparition")) == "WOLF appears"
  expect remark(tab).starts_with("You left WOLF alone! A wolf gets up")
  expect picture(tab) == "|BAKER|TSEWOLF"
  expect stands_on_its_word(tab)
  expect tab.texts(css(".loose")) == ["WOLF"]
}

test "the far bank makes trouble too, and trying again puts everything back" {
  tab = open_tab("/")
  carry(tab, "FLOWS SO BOATS")
  before_mishap = picture(tab)
  carry(tab, "AT")
  expect tab.name_of(css(".apparition")) == "WOLF appears"
  expect stands_on_its_word(tab)
  tab.click("Try again")
  expect picture(tab) == before_mishap and tab.count(css(".apparition")) == 0
  expect tab.is_visible("Row back")
}

test "a mishap isn't given away early, and a double click doesn't skip it" {
  tab = open_tab("/")
  load(tab, "BAKER")
  row(tab)
  row(tab)
  expect remark(tab) == "Rowing BAKER to the far bank…" and not tab.is_visible("Try again")
  wait(2s)
  expect tab.is_visible("Try again")
  expect tab.count(css(".apparition")) == 1
}

test "tapping a tile ends a mishap, and loads nothing" {
  tab = open_tab("/")
  load(tab, "BAKER")
  row(tab)
  tab.click("W on the near bank")
  wait(2s)
  expect picture(tab) == "||FLOWERBASKET" and tab.count(css(".apparition")) == 0
}

test "when a bank can make several troubles, the first appears and the rest are named" {
  tab = open_tab("/")
  tab.click("Choose a river")
  tab.click(css("#river-10"))
  carry(tab, "BED")
  expect tab.name_of(css(".apparition")) == "WOLF appears"
  expect remark(tab).ends_with("You left FIRE, CROW and ICE there too.")

  // BED took one of the two Es, so there's no EEL.
  expect tab.texts(css(".loose")) == ["WOLF", "FIRE", "CROW", "ICE"]
}
