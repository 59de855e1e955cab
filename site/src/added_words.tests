// Keeping added words, in several tabs and from saves that can't be trusted.
import test_tabs { css, open_tab, wait }
import ./given_saves { open_with_old_save, save_in_old_form, save_unheard, saved }
import ./player {
  add_word, card, carry, choose_river, fill_in, launch, log, my_rivers, my_words, open_shown_link,
  remark, river_title, score, spelled_by, submit_word, type_word,
}

with test_tabs

test "two tabs get each other's words, and row them" {
  set_time_limit(120s)
  (first, second) = (open_tab("/"), open_tab("/"))
  for tab in [first, second] { tab.click("Words") }
  second.type("Add a word", "KOLA")
  submit_word(first, "RE")
  second.click("Add")
  for tab in [first, second] {
    expect tab.is_visible("KOLA mine") and tab.is_visible("RE mine")
    tab.click("Close")
  }

  carry(first, "KOLA")
  expect log(second) == "KOLA"
  for tab in [first, second] {
    tab.reload()
    expect log(tab) == "KOLA"
  }

  second.click("Restart")
  for tab in [first, second] { expect my_words(tab) == ["KOLA", "RE"] }
}

test "another tab's word leaves this tab's boat and Undo alone, and changes its par and hint" {
  set_time_limit(120s)
  first = open_tab("/")
  choose_river(first, 11)
  carry(first, "ABLE")
  first.click("Restart")
  type_word(first, "EL")
  first.click("Hint")
  expect remark(first).starts_with("You can finish in 11.")

  // Only an earlier version could add this word.
  save_in_old_form(first, `{"taught":{"honey_mouth":{"words":["EL"],"last_par":9}}}`)
  expect score(first) == ["0", "9"] and spelled_by(first, "aboard") == "EL"
  first.click("Hint")
  expect remark(first).starts_with("You can finish in 9.")
  first.click("Undo")
  expect log(first) == "ABLE" and my_words(first) == ["EL"]
}

// This is written out, so that it goes on being read.
const won_with_el =
  `{"route":["ABLE","BE","BEES","EL"],"best":9,"taught":{"words":["EL"],"last_par":9}}`

test "a tab that missed a word, a game and a best keeps them all when it adds one" {
  set_time_limit(120s)
  tab = open_tab("/")
  choose_river(tab, 11)
  save_unheard(tab, "honey_mouth", won_with_el)
  (word, listed) = each(("EE", "EE EL"), ("EL", "EL"))
  add_word(tab, word)
  for _ in 0..2 {
    expect log(tab) == "ABLE BE BEES EL" and score(tab) == ["4", "9"]
    expect my_words(tab).join(" ") == listed
    tab.click("Choose a river")
    expect card(tab, 11) == "4 seats · par 9 · best 9"
    tab.reload()
  }
}

test "a word that's added and rowed while another tab is launching its river stays in the game" {
  set_time_limit(120s)
  tab = open_tab("/")
  if each(true, false) { choose_river(tab, 11) }
  fill_in(tab, "CHEESE MARBLE", 4, "BEAR BEES EEL")
  save_unheard(tab, "honey_mouth", won_with_el)
  tab.click("Launch")
  wait(1s)
  for _ in 0..2 {
    expect log(tab) == "ABLE BE BEES EL" and score(tab) == ["4", "9"]
    tab.reload()
  }
}

test "my own river's par follows its saved words, on its card too, but its link doesn't carry them" {
  set_time_limit(120s)
  tab = open_with_old_save(`{"taught":{"CEEEELRRSTTT/4/EEL":{"words":["RE"],"last_par":11}}}`)
  launch(tab, "SECRET LETTER", 4, "EEL")
  tab.reload()
  expect score(tab) == ["0", "11"] and my_rivers(tab) == ["SECRET LETTER: 4 seats · par 11"]
  tab.click("Copy link")
  (again, friend) = (open_shown_link(tab, "tab"), open_shown_link(tab, "friend"))
  expect score(again) == ["0", "11"] and my_words(again) == ["RE"]
  expect score(friend) == ["0", "17"] and my_words(friend) == []
}

test "a word that was meant for a removed river goes to no other" {
  set_time_limit(120s)
  tab = open_tab("/")
  launch(tab, "BRIGHT COMETS", 5, "ICE")
  tab.click("Words")
  tab.type("Add a word", "RE")
  is_heard = each(true, false)
  tab.store(:local, "progress/BCEGHIMORSTT/5/ICE", none, is_heard: is_heard)
  if not is_heard { tab.click("Add") }
  expect river_title(tab) == "Wolf’s Ford" and tab.value("Add a word") == ""
  expect not tab.has_text(css("dialog"), "is added")
    and not saved(tab).any(it => it.1.contains("RE"))
  tab.press("f")
  expect spelled_by(tab, "aboard") == ""
}

test "a tab that missed a removal and a new launch doesn't bring the old words back" {
  set_time_limit(120s)
  tab = open_tab("/")
  launch(tab, "BRIGHT COMETS", 5, "GHOST ICE STORM")
  name = "BCEGHIMORSTT/5/GHOST,ICE,STORM"
  as_launched = tab.stored(:local, "progress/{name}") else panic("it isn't saved")
  add_word(tab, "MECH")
  save_unheard(tab, name, as_launched)
  carry(tab, "MECH")
  expect log(tab) == "" and my_words(tab) == []
  add_word(tab, "MECH")
  expect log(tab) == "" and my_words(tab) == ["MECH"]
}

test "words can be added and are kept when saving fails, or the save is spoiled" {
  set_time_limit(120s)
  (is_full, is_spoiled) = each((true, false), (false, true), (true, true))
  tab = open_tab("/")
  add_word(tab, "KOLA")
  carry(tab, "KOLA")
  if is_spoiled { tab.store(:local, "progress/wolfs_ford", "\{") }
  tab.set_storage_full(is_full)
  add_word(tab, "KO")
  carry(tab, "KO")
  expect log(tab) == "KOLA KO"
  tab.set_storage_full(false)
  carry(tab, "KO")
  tab.reload()
  expect log(tab) == "KOLA KO KO" and my_words(tab) == ["KOLA", "KO"]
}

test "an edited save can't give a river a word that breaks the rules, or a false par" {
  tab = open_with_old_save(
    `{"routes":{"wolfs_ford":["KOLA","K"]},"taught":{"wolfs_ford":{"words":["KOLA","K","","FLOWER","re","KOLA","é"],"last_par":3}}}`
  )
  expect log(tab) == "KOLA" and score(tab) == ["1", "7"]
  tab.click("Restart")
  expect my_words(tab) == ["KOLA"]
  tab.click("Choose a river")
  expect card(tab, 1) == "5 seats · par 7"
}

test "a save from before there were added words is whole after one is added" {
  set_time_limit(120s)
  before = `{"river":"wolfs_ford","routes":{"wolfs_ford":["FLOWS"],"CCEEFFIIKOTT/5/ICE":["TIKI"]},"bests":{"wolfs_ford":9,"CCEEFFIIKOTT/5/ICE":11},"own":{"CCEEFFIIKOTT/5/ICE":{"entries":{"letters":"TICKET OFFICE","seats":5,"troubles":["ICE"]},"last_par":9}}}`
  tab = open_with_old_save(before)
  add_word(tab, "RE")
  expect log(tab) == "FLOWS" and my_rivers(tab) == ["TICKET OFFICE: 5 seats · par 9 · best 11"]
  expect saved(tab).sorted() == [
    ("progress", before),
    ("progress/wolfs_ford", `{"route":["FLOWS"],"best":9,"taught":{"words":["RE"],"last_par":7}}`),
  ]
}
