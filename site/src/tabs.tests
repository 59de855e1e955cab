// Two tabs on one river.
import json
import random
import test_tabs { BrowserTab, open_tab }
import ./given_saves { save_unheard }
import ./player { carry, choose_river, log, picture, type_word }
import ./river_save { RiverSave }
import ./rivers { par_route, par_route_to }

with test_tabs

test "Undo in a tab that was left open takes back one crossing, and not the other tab's game" {
  (playing, idle) = (open_tab("/"), open_tab("/"))
  carry(playing, "FLOWS SO BOATS")
  idle.press("ctrl+z")
  playing.reload()
  expect log(playing) == "FLOWS SO"
}

fn saved_log(tab: BrowserTab) -> Text {
  text = tab.stored(:local, "progress/wolfs_ford") else return ""
  json.decode<RiverSave>(text).route.join(" ")
}

fn crossings_in(words: Str) -> Int { words.words().list().size }

type Move = word | undo | restart | next_door

fn make(tab: BrowserTab, move: Move) {
  match move {
    // Every game here is some of the par route, so a tab's log says which word comes next.
    :word => carry(tab, par_route.words().list()[crossings_in(log(tab))])
    :undo => tab.press("ctrl+z")
    :restart => tab.click("Restart")
    :next_door => for number in [2, 1] { choose_river(tab, number) }
  }
}

test "whichever tab moves, both show the one game, and it's the one that's saved" {
  set_time_limit(120s)
  var rng = random.new(each(0..3))
  var moves = List.filled(6, Move.word) + [:undo, :undo, :restart, :next_door]
  rng.shuffle(edit moves)

  tabs = [open_tab("/"), open_tab("/")]
  for move in moves {
    (tab, before) = (tabs[rng.below(2)], saved_log(tabs[0]))
    if move == :restart and log(tab).is_empty() { continue }
    make(tab, move)
    expect log(tabs[0]) == saved_log(tab) and log(tabs[1]) == saved_log(tab)
    if move == :word {
      expect saved_log(tab) == par_route_to(crossings_in(before) + 1)
    }

    if move == :next_door { expect saved_log(tab) == before }
  }
}

test "no move saves over a game that its tab hasn't shown, and the tab then plays on from that" {
  set_time_limit(120s)
  move = Move.all[each(0..Move.all.size)]
  crossings = each(0, 4)
  newer = par_route_to(crossings)
  tab = open_tab("/")
  carry(tab, "AFT AT")
  route = newer.words().map(word => Text(word))
  save_unheard(tab, "wolfs_ford", json.encode(RiverSave { route }))
  make(tab, move)
  expect saved_log(tab) == newer and log(tab) == newer
  make(tab, :word)
  expect saved_log(tab) == par_route_to(crossings + 1)
}

test "a save on another river leaves this tab's boat, and its Undo, alone" {
  (first, second) = (open_tab("/"), open_tab("/"))
  carry(first, "AFT")
  first.click("Restart")
  type_word(first, "OF")
  choose_river(second, 7)
  carry(second, "FROG")
  expect picture(first) == "|OF|LWERBASKET"
  first.click("Undo")
  expect log(first) == "AFT"
}

test "a game goes on when it can't be saved, or its save is spoiled" {
  tab = open_tab("/")
  carry(tab, "AFT")
  if each(true, false) {
    tab.set_storage_full(true)
  } else {
    tab.store(:local, "progress/wolfs_ford", "\{")
  }

  carry(tab, "AT ABETS AS")
  expect log(tab) == par_route_to(4)
  tab.set_storage_full(false)
  carry(tab, "ALOES")
  expect saved_log(tab) == par_route_to(5)
}

test "a tab that missed a save keeps that save's bests and rivers, and its own win counts" {
  set_time_limit(120s)
  tab = open_tab("/")
  carry(tab, par_route_to(6))
  save_unheard(tab, "candle_brook", `{"route":["FROG"]}`)
  save_unheard(tab, "tinder_creek", `{"best":7}`)
  save_unheard(tab, "wolfs_ford", `{"best":9}`)
  carry(tab, "WORKS")
  expect tab.stored(:local, "progress/candle_brook") == `{"route":["FROG"]}`
  expect tab.stored(:local, "progress/tinder_creek") == `{"best":7}`
  expect tab.stored(:local, "progress/wolfs_ford") == `{"route":[],"best":7}`
}
