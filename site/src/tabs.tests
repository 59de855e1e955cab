// Two tabs on one river.
import json
import random
import test_tabs { BrowserTab, css, open_tab }
import ./player { carry, choose_river, picture, save_unheard, type_word }
import ./river_save { RiverSave }

with test_tabs

test "Undo in a tab that was left open takes back one crossing, and not the other tab's game" {
  (playing, idle) = (open_tab("/"), open_tab("/"))
  carry(playing, "FLOWS SO BOATS")
  idle.press("ctrl+z")
  playing.reload()
  expect playing.texts(css(".logbook b")) == ["FLOWS", "SO"]
}

// Every game here is some of this route, so a tab's log says which word comes next.
const way_across: List<Text> = ["AFT", "AT", "ABETS", "AS", "ALOES", "SO", "WORKS"]

fn shown(tab: BrowserTab) -> List<Text> { tab.texts(css(".logbook b")) }

fn saved(tab: BrowserTab) -> List<Text> {
  text = tab.stored(:local, "progress/wolfs_ford") else return []
  json.decode<RiverSave>(text).route
}

type Move = word | undo | restart | next_door

fn make(tab: BrowserTab, move: Move) {
  match move {
    :word => carry(tab, way_across[shown(tab).size])
    :undo => tab.press("ctrl+z")
    :restart => tab.click("Restart")
    :next_door => for number in [2, 1] { choose_river(tab, number) }
  }
}

test "whichever tab moves, both show the one game, and it's the one that's saved" {
  set_time_limit(120s)
  var rng = random.new(each(0..3))
  var moves = List.filled(6, Move.word) + [:undo, :undo, :restart, :next_door]
  rng.shuffle(edit moves)

  tabs = [open_tab("/"), open_tab("/")]
  for move in moves {
    (tab, before) = (tabs[rng.below(2)], saved(tabs[0]))
    if move == :restart and shown(tab).is_empty() { continue }
    make(tab, move)
    expect shown(tabs[0]) == saved(tab) and shown(tabs[1]) == saved(tab)
    if move == :word { expect saved(tab) == way_across[..before.size + 1] }
    if move == :next_door { expect saved(tab) == before }
  }
}

test "no move saves over a game that its tab hasn't shown, and the tab then plays on from that" {
  set_time_limit(120s)
  move = Move.all[each(0..Move.all.size)]
  newer = way_across[..each(0, 4)].list()
  tab = open_tab("/")
  carry(tab, "AFT AT")
  save_unheard(tab, "wolfs_ford", json.encode(RiverSave { route: newer }))
  make(tab, move)
  expect saved(tab) == newer and shown(tab) == newer
  make(tab, :word)
  expect saved(tab) == way_across[..newer.size + 1]
}

test "a save on another river leaves this tab's boat, and its Undo, alone" {
  (first, second) = (open_tab("/"), open_tab("/"))
  carry(first, "AFT")
  first.click("Restart")
  type_word(first, "OF")
  choose_river(second, 7)
  carry(second, "FROG")
  expect picture(first) == "|OF|LWERBASKET"
  first.click("Undo")
  expect shown(first) == ["AFT"]
}

test "a game goes on when it can't be saved, or its save is spoiled" {
  tab = open_tab("/")
  carry(tab, "AFT")
  if each(true, false) {
    tab.set_storage_full(true)
  } else {
    tab.store(:local, "progress/wolfs_ford", "\{")
  }

  carry(tab, "AT ABETS AS")
  expect shown(tab) == way_across[..4]
  tab.set_storage_full(false)
  carry(tab, "ALOES")
  expect saved(tab) == way_across[..5]
}

test "a tab that missed a save keeps that save's bests and rivers, and its own win counts" {
  set_time_limit(120s)
  tab = open_tab("/")
  carry(tab, way_across[..6].join(" "))
  save_unheard(tab, "candle_brook", `{"route":["FROG"]}`)
  save_unheard(tab, "tinder_creek", `{"best":7}`)
  save_unheard(tab, "wolfs_ford", `{"best":9}`)
  carry(tab, "WORKS")
  expect tab.stored(:local, "progress/candle_brook") == `{"route":["FROG"]}`
  expect tab.stored(:local, "progress/tinder_creek") == `{"best":7}`
  expect tab.stored(:local, "progress/wolfs_ford") == `{"route":[],"best":7}`
}
