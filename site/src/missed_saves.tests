// A tab that has missed what another saved, as one that the browser has frozen can.
import json
import test_tabs { css, open_tab, wait }
import ./given_saves {
  office, old_own, old_save_of, open_with_old_save, save_unheard, saved, saved_log,
}
import ./player {
  add_word, card, carry, choose_river, fill_in, launch, log, my_words, river_title, score,
  spelled_by,
}
import ./rivers { par_route_to }
import ./tabs { Move, make }

with test_tabs

test "no move saves over a game that its tab hasn't shown, and the tab then plays on from that" {
  set_time_limit(120s)
  move = Move.all[each(0..Move.all.size)]
  crossings = each(0, 4)
  newer = par_route_to(crossings)
  tab = open_tab("/")
  carry(tab, "AFT AT")
  save_unheard(tab, "wolfs_ford", json.fill(`{"route":?}`, newer.words().map(word => Text(word))))
  make(tab, move)
  expect saved_log(tab) == newer and log(tab) == newer
  make(tab, :word)
  expect saved_log(tab) == par_route_to(crossings + 1)
}

test "a tab that missed a save keeps that save's bests and rivers, and its own win counts" {
  set_time_limit(120s)
  tab = open_tab("/")
  carry(tab, par_route_to(6))
  save_unheard(tab, "candle_brook", `{"route":["FROG"]}`)
  save_unheard(tab, "tinder_creek", `{"best":7}`)
  save_unheard(tab, "wolfs_ford", `{"best":9}`)
  carry(tab, "WORKS")
  expect tab.stored(:local, "progress/candle_brook") == `{"route":["FROG"]}`
  expect tab.stored(:local, "progress/tinder_creek") == `{"best":7}`
  expect tab.stored(:local, "progress/wolfs_ford") == `{"route":[],"best":7}`
}

// This is written out, so that it goes on being read.
const won_with_el =
  `{"route":["ABLE","BE","BEES","EL"],"best":9,"taught":{"words":["EL"],"last_par":9}}`

test "a tab that missed a word, a game and a best keeps them all when it adds one" {
  set_time_limit(120s)
  tab = open_tab("/")
  choose_river(tab, 11)
  save_unheard(tab, "honey_mouth", won_with_el)
  (word, listed) = each(("EE", "EE EL"), ("EL", "EL"))
  add_word(tab, word)
  for _ in 0..2 {
    expect log(tab) == "ABLE BE BEES EL" and score(tab) == ["4", "9"]
    expect my_words(tab).join(" ") == listed
    tab.click("Choose a river")
    expect card(tab, 11) == "4 seats · par 9 · best 9"
    tab.reload()
  }
}

test "a word that's added and rowed while another tab is launching its river stays in the game" {
  set_time_limit(120s)
  tab = open_tab("/")
  if each(true, false) { choose_river(tab, 11) }
  fill_in(tab, "CHEESE MARBLE", 4, "BEAR BEES EEL")
  save_unheard(tab, "honey_mouth", won_with_el)
  tab.click("Launch")
  wait(1s)
  for _ in 0..2 {
    expect log(tab) == "ABLE BE BEES EL" and score(tab) == ["4", "9"]
    tab.reload()
  }
}

test "a tab that missed a removal doesn't bring the river back" {
  is_from_before = each(true, false)
  own = if is_from_before { [old_own(office, "TICKET OFFICE", "ICE", 9)].list() } else { [] }
  tab = open_with_old_save(old_save_of(office, own))
  if not is_from_before { launch(tab, "TICKET OFFICE", 5, "ICE") }
  save_unheard(tab, office, if is_from_before { `{"route":[]}` } else { none })
  save_unheard(tab, "wolfs_ford", `{"route":["FLOWS"]}`)
  before = saved(tab)
  carry(tab, "TIKI")
  expect river_title(tab) == "Wolf’s Ford" and log(tab) == "FLOWS"
  expect saved(tab) == before
}

test "a tab that missed a removal and a new launch doesn't bring the old words back" {
  set_time_limit(120s)
  tab = open_tab("/")
  launch(tab, "BRIGHT COMETS", 5, "GHOST ICE STORM")
  name = "BCEGHIMORSTT/5/GHOST,ICE,STORM"
  as_launched = tab.stored(:local, "progress/{name}") else panic("it isn't saved")
  add_word(tab, "MECH")
  save_unheard(tab, name, as_launched)
  carry(tab, "MECH")
  expect log(tab) == "" and my_words(tab) == []
  add_word(tab, "MECH")
  expect log(tab) == "" and my_words(tab) == ["MECH"]
}

test "a word that was meant for a removed river goes to no other" {
  set_time_limit(120s)
  tab = open_tab("/")
  launch(tab, "BRIGHT COMETS", 5, "ICE")
  tab.click("Words")
  tab.type("Add a word", "RE")
  is_heard = each(true, false)
  tab.store(:local, "progress/BCEGHIMORSTT/5/ICE", none, is_heard: is_heard)
  if not is_heard { tab.click("Add") }
  expect river_title(tab) == "Wolf’s Ford" and tab.value("Add a word") == ""
  expect not tab.has_text(css("dialog"), "is added")
    and not saved(tab).any(it => it.1.contains("RE"))
  tab.press("f")
  expect spelled_by(tab, "aboard") == ""
}
