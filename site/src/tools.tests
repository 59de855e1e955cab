// The three kinds of help: hints, the list of words and the lookout.
import test_tabs { css, open_tab, wait }
import ./player { carry, choose_river, log, remark, type_word }
import ./rivers { par_route }

with test_tabs

test "a hint describes a word, and a second one loads it in place of what was aboard" {
  tab = open_tab("/")
  type_word(tab, "WO")
  tab.click("Hint")
  expect remark(tab)
    == "You can finish in 7. Try 5 letters, starting with A, or ask again to load them."
  tab.press("?")
  expect remark(tab).starts_with("ABLER is a word")
}

test "hints count the crossings already made, and finish in as many as they promised" {
  tab = open_tab("/")
  carry(tab, "FLOWS FOWLS")
  for _ in 0..7 {
    tab.click("Hint")
    expect remark(tab).starts_with("You can finish in 9.")
    tab.click("Hint")
    tab.press("enter")
    wait(2s)
  }

  expect tab.is_visible("Across in 9") and tab.is_disabled("Hint")
}

test "the list has just this bank's words, counting those aboard, and loads the one that's picked" {
  tab = open_tab("/")
  carry(tab, "FLOW")
  type_word(tab, "OF")
  tab.click("Words")
  expect tab.texts(css(".words button")) == ["FLOW", "FOWL", "WOLF", "LOW", "OWL", "LO", "OF", "OW"]
  expect tab.texts(css("dialog h3")) == ["4 letters", "3 letters", "2 letters"]
  tab.click("OWL")
  tab.press("enter")
  expect log(tab) == "FLOW OWL"
}

test "the lookout marks what would be left behind, counting repeats, and only when asked to" {
  tab = open_tab("/")
  choose_river(tab, 3)
  expect tab.count(css(".spotted")) == 0 and tab.count(css(".threat")) == 0
  tab.click("Lookout")
  tab.reload()
  expect tab.texts(css(".threat")) == ["GOAT", "BEES"]

  // ORANGE SORBET has two Os and two Es.
  type_word(tab, "ORE")
  expect tab.texts(css(".threat")) == ["GOAT"]
  expect tab.texts(css(".spotted")).join("") == "GOATBES"
}

test "on a return trip, the lookout reads the far bank, and it rests once the game is won" {
  set_time_limit(120s)
  tab = open_tab("/")
  tab.click("Lookout")
  carry(tab, "FLOWS")

  // The near bank has none of WOLF's letters, and the far one has them all.
  expect tab.name_of(css(".threat")) == "WOLF, which would be left behind"
  type_word(tab, "SO")
  expect tab.count(css(".threat")) == 0 and tab.texts(css(".spotted")) == ["W", "L", "F"]
  tab.press("enter")
  wait(2s)
  expect tab.texts(css(".spotted")) == ["O"]

  tab.click("Restart")
  carry(tab, par_route)
  expect tab.is_visible("Across in 7") and tab.count(css(".spotted")) == 0
}

test "a hint ends a mishap, and is for the bank as it was" {
  tab = open_tab("/")
  carry(tab, "BAKER")
  expect tab.count(css(".apparition")) == 1
  tab.click("Hint")
  expect tab.count(css(".apparition")) == 0 and tab.count(css(".aboard")) == 0
  expect remark(tab).starts_with("You can finish in 7.")
}

test "looking at any dialog, and leaving it in any way, changes neither the game nor its Undo" {
  set_time_limit(120s)
  tab = open_tab("/")
  carry(tab, "FLOWS SO")
  tab.click("Restart")
  type_word(tab, "OF")
  before = tab.screen()
  for dialog in ["Choose a river", "Words", "Rules"] {
    // Enter presses whatever the dialog opens on.
    for way_out in ["Close", "escape", "enter"] {
      tab.click(dialog)
      if way_out == "Close" { tab.click(way_out) } else { tab.press(way_out) }
      expect tab.screen() == before
    }
  }

  tab.click("Undo")
  expect log(tab) == "FLOWS SO"
}
