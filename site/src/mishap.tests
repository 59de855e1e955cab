import test_tabs { css, open_tab, wait }
import ./player { carry, load, picture, remark, row }

with test_tabs

test "leaving WOLF's letters behind lines them up, and brings the wolf" {
  tab = open_tab("/")
  expect tab.texts(css(".poster")) == ["WOLF"] and tab.count(css(".apparition")) == 0
  carry(tab, "BAKER")
  expect tab.name_of(css(".apparition")) == "WOLF appears"
  expect remark(tab).starts_with("You left WOLF alone! A wolf gets up")
  expect picture(tab) == "|BAKER|TSEWOLF"
  expect tab.texts(css(".loose")) == ["WOLF"]
}

test "the far bank makes trouble too, and trying again puts everything back" {
  tab = open_tab("/")
  carry(tab, "FLOWS SO BOATS")
  before_mishap = picture(tab)
  carry(tab, "AT")
  expect tab.name_of(css(".apparition")) == "WOLF appears"
  tab.click("Try again")
  expect picture(tab) == before_mishap and tab.count(css(".apparition")) == 0
  expect tab.is_visible("Row back")
}

test "a double click doesn't skip the mishap" {
  tab = open_tab("/")
  load(tab, "BAKER")
  row(tab)
  row(tab)
  wait(2s)
  expect tab.count(css(".apparition")) == 1
}

test "tapping a tile ends a mishap, and loads nothing" {
  tab = open_tab("/")
  load(tab, "BAKER")
  row(tab)
  tab.click("W on the near bank")
  wait(2s)
  expect picture(tab) == "||FLOWERBASKET" and tab.count(css(".apparition")) == 0
}
