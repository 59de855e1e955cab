// Adding a word, in one tab.
import test_tabs { BoundingBox, BrowserTab, css, open_tab, wait }
import ./given_saves { saved }
import ./player {
  add_word, carry, choose_river, is_inside, launch, log, my_words, refusal, remark, remove, score,
  spelled_by, submit_word, type_word,
}

with test_tabs

fn news(tab: BrowserTab) -> Text { tab.texts(css("dialog [role=status]")).join("") }

test "a word that's added on the spot is rowed, wins, and stays on its own river" {
  set_time_limit(120s)
  tab = open_tab("/")
  carry(tab, "FLARE RE")
  expect remark(tab) == "RE isn’t in the ferryman’s word list."
  tab.click("Words")
  submit_word(tab, " re ")
  expect news(tab) == "RE is added to this river." and tab.value("Add a word") == ""
  expect tab.texts(css("dialog h3")).last() == "2 letters"
  expect tab.texts(css(".words:not(:has(~ .words)) button")) == ["RE mine"]
  expect tab.texts(css(".words button")).has("FLARE") and tab.count(css(".mine")) == 1
  tab.click("Close")
  expect log(tab) == "FLARE" and spelled_by(tab, "aboard") == "RE"
  expect remark(tab).starts_with("RE is a word")

  tab.click("Row back")
  wait(2s)
  carry(tab, "BEE BE BESOT SO WORKS")
  expect tab.is_visible("Across in 7") and tab.name_of(css(".victory .stars")) == "3 of 3 stars"
  tab.reload()
  expect log(tab) == "FLARE RE BEE BE BESOT SO WORKS"

  tab.click("Restart")
  carry(tab, "RE")
  expect tab.name_of(css(".apparition")) == "WOLF appears"
  choose_river(tab, 2)
  carry(tab, "RE")
  expect remark(tab) == "RE isn’t in the ferryman’s word list."
  tab.click("Words")
  expect tab.texts(css(".words button")).filter(it => it.cut(' ').0 is "OR" | "RE") == ["OR"]
}

test "Hint counts an added word at once, and Undo takes back the crossing but not the word" {
  tab = open_tab("/")
  choose_river(tab, 7)
  carry(tab, "FRET")
  tab.click("Hint")
  expect remark(tab).starts_with("You can finish in 11.")
  add_word(tab, "RE")
  tab.click("Hint")
  expect remark(tab).starts_with("You can finish in 9.")
  tab.click("Hint")
  expect spelled_by(tab, "aboard") == "RE"
  tab.click("Undo")
  expect score(tab) == ["0", "9"] and my_words(tab) == ["RE"] and tab.is_disabled("Undo")
}

test "a word that can't be added says why, stays in the field, and saves nothing" {
  set_time_limit(120s)
  tab = open_tab("/")
  tab.resize(320, 568)
  window = BoundingBox { x: 0.0, y: 0.0, width: 320.0, height: 568.0 }
  tab.click("Words")
  for (typed, reason) in [
    ("R", "That’s too short. A word needs at least 2 letters."),
    ("FLOWER", "That doesn’t fit the boat, which has 5 seats."),
    ("R-E", "“-” isn’t a letter from A to Z."),
    ("ZA", "ZA can’t be spelled from this river’s letters."),
    ("RR", "RR can’t be spelled from this river’s letters."),
    ("flows", "FLOWS is a word on this river already."),
    ("Re", "RE is a word on this river already."),
  ] {
    if typed == "Re" {
      submit_word(tab, "RE")
      expect refusal(tab) == []
    }

    before = saved(tab)
    submit_word(tab, typed)
    expect refusal(tab) == [reason] and news(tab) == "" and tab.value("Add a word") == typed
    expect saved(tab) == before
    parts = tab.bounding_boxes(css("dialog input, dialog form button, dialog [role=alert]"))
    panel = tab.bounding_box(css("dialog"))
    expect parts.size == 3 and parts.all(part => is_inside(part, window) and is_inside(part, panel))
  }
}

test "keys in the field don't reach the boat, and Enter there adds the word" {
  tab = open_tab("/")
  type_word(tab, "FLOW")
  tab.click("Words")
  for key in ["s", "?", "backspace"] { tab.press_in("Add a word", key) }
  tab.type("Add a word", "kola")
  tab.press_in("Add a word", "enter")
  wait(2s)
  expect news(tab) == "KOLA is added to this river." and tab.is_focused("Add a word")
  expect log(tab) == "" and spelled_by(tab, "aboard") == "FLOW"

  words = tab.texts(css(".words button"))
  at = words.find("KOLA mine") else panic("KOLA isn't listed")
  expect words[at - 1] < "KOLA" < words[at + 1] and words[at - 1].size == 4
  tab.click("KOLA mine")
  tab.press("enter")
  expect log(tab) == "KOLA"
}

test "adding a word doesn't end a mishap, or use up the Undo of a restart" {
  tab = open_tab("/")
  carry(tab, "FLOWS SO")
  tab.click("Restart")
  carry(tab, "BAKER")
  before = tab.screen()
  add_word(tab, "RE")
  expect tab.screen() == before and tab.count(css(".apparition")) == 1
  for _ in 0..2 { tab.click("Undo") }
  expect log(tab) == "FLOWS SO" and my_words(tab) == ["RE"]
}

test "a river of my own takes a word wherever its letters stand, and loses it when it's removed" {
  set_time_limit(120s)
  tab = open_tab("/")
  launch(tab, "BRIGHT COMETS", 5, "GHOST ICE STORM")
  carry(tab, "ORC")
  tab.click("Words")
  submit_word(tab, "MECH")
  expect news(tab) == "MECH is added to this river." and tab.count(css(".mine")) == 0
  tab.click("Close")
  tab.click("Undo")
  carry(tab, "MECH")
  expect log(tab) == "MECH"

  // Launching a river that you have just opens it.
  choose_river(tab, 1)
  launch(tab, "COMETS BRIGHT", 5, "GHOST ICE STORM")
  expect log(tab) == "MECH"

  remove(tab, "BRIGHT COMETS", "Remove")
  launch(tab, "BRIGHT COMETS", 5, "GHOST ICE STORM")
  carry(tab, "MECH")
  expect remark(tab) == "MECH isn’t in the ferryman’s word list." and log(tab) == ""
}

test "the rules cover adding a word, and what that does to par" {
  tab = open_tab("/")
  tab.click("Rules")
  for words in ["Add a word", "this river alone", "never changes par", "the same river and par"] {
    expect tab.has_text(css("dialog"), words)
  }
}
