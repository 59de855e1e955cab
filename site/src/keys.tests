import test_tabs { BrowserTab, css, open_tab, role, wait }
import ./player { carry, load, log, remark, type_word }
import ./rivers { par_route_to }

with test_tabs

test "Backspace unloads the last letter, and Escape unloads them all" {
  tab = open_tab("/")
  type_word(tab, "BEEF")
  expect remark(tab).starts_with("BEEF is a word")
  tab.press("backspace")
  expect remark(tab).starts_with("BEE is a word")
  tab.press("escape")
  tab.press("backspace")
  expect tab.count(css(".aboard")) == 0
}

test "a letter that isn't on the bank, or is used up, isn't loaded" {
  tab = open_tab("/")
  type_word(tab, "FOO")
  expect remark(tab) == "There’s no O to load on this bank."
  expect tab.texts(css(".aboard")) == ["F", "O"]
}

test "the browser's own shortcuts load nothing" {
  tab = open_tab("/")
  tab.press("ctrl+f")
  tab.press("alt+b")
  tab.press("shift+w")
  expect tab.texts(css(".aboard")) == ["W"]
}

test "Enter rows a word that was tapped in, or typed after a press of another button" {
  tab = open_tab("/")
  load(tab, "FLOWS")
  tab.press("enter")
  wait(2s)
  carry(tab, "SO")
  tab.click("Undo")
  carry(tab, "OF")
  expect log(tab) == "FLOWS OF"
  tab.press("ctrl+z")
  expect log(tab) == "FLOWS"
}

test "Enter rows after a click on the title" {
  tab = open_tab("/")
  type_word(tab, "FLOWS")
  tab.click(css("h1"))
  tab.press("enter")
  expect log(tab) == "FLOWS"
}

test "Enter on a focused tile moves that tile, and doesn't row" {
  tab = open_tab("/")
  type_word(tab, "FLOW")
  tab.press_in("S on the near bank", "enter")
  expect tab.is_focused("S in the boat") and log(tab) == ""
}

test "a quick typist needn't wait for the boat, or dismiss a mishap" {
  tab = open_tab("/")
  carry(tab, "BAKER")
  for word in ["FLOWS", "SO", "BOATS"] {
    type_word(tab, word)
    tab.press("enter")
  }

  expect log(tab) == "FLOWS SO BOATS"
}

test "keys pressed over the rules don't reach the boat" {
  tab = open_tab("/")
  type_word(tab, "OF")
  tab.click("Rules")
  expect tab.is_visible(role(:dialog, "How to play"))
  tab.press("w")
  tab.press("escape")
  expect tab.count(role(:dialog)) == 0 and tab.texts(css(".aboard")) == ["F", "O"]
  expect tab.is_focused("Row across")
}

test "holding Enter down rows the last word, and doesn't go on past the win" {
  set_time_limit(120s)
  tab = open_tab("/")
  carry(tab, par_route_to(6))
  type_word(tab, "WORKS")
  tab.click(css("h1"))
  hold(tab, "enter")
  expect tab.is_visible("Across in 7")
}

// Holds a key for long enough that a crossing and its mishap would both be over. It repeats an
// odd number of times, so that anything it toggles ends up changed.
fn hold(tab: BrowserTab, key: Str) {
  tab.key_down(key)
  for _ in 0..5 {
    wait(500ms)
    tab.key_repeat(key)
  }

  tab.key_up(key)
}

test "a held Enter or Space does what one press does, wherever the focus is" {
  set_time_limit(120s)
  key = each("enter", "space")
  focused = each("#row", "h1", "#tile-11", ".tool[aria-pressed]")
  (held, pressed) = (open_tab("/"), open_tab("/", browser: "other"))
  for tab in [held, pressed] {
    type_word(tab, "BAKE")
    if focused == "h1" { tab.click(css(focused)) } else { tab.focus(css(focused)) }
  }

  hold(held, key)
  pressed.press(key)
  wait(2s)
  expect held.screen() == pressed.screen()
}
