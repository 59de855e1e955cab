// What's saved, and what comes back on a later visit.
import test_tabs { css, open_tab, wait }
import ./given_saves { open_with_keys, saved }
import ./player { add_word, card, carry, choose_river, log, my_rivers, river_title, score }
import ./rivers { par_route }

with test_tabs

// These are written out, so that they go on being read.
const after_three_rivers: List<(Text, Text)> = [
  ("progress.river", "CEEEELRRSTTT/4/EEL"),
  (
    "progress/BCEGHIMORSTT/5/GHOST,ICE,STORM",
    `{"route":["ORC"],"own":{"entries":{"letters":"BRIGHT COMETS","seats":5,"troubles":["GHOST","ICE","STORM"]},"last_par":7,"number":1}}`,
  ),
  (
    "progress/CEEEELRRSTTT/4/EEL",
    `{"route":["CELT"],"own":{"entries":{"letters":"SECRET LETTER","seats":4,"troubles":["EEL"]},"last_par":17,"number":2},"taught":{"words":["CELT"],"last_par":17}}`,
  ),
  ("progress/wolfs_ford", `{"route":["AFT","AT","ABETS","AS","ALOES","SO","WORKS"],"best":7}`),
]

test "each river is saved under a key of its own, and so is the name of the last one" {
  set_time_limit(120s)
  tab = open_tab("/")
  carry(tab, par_route)
  tab.visit("/?letters=BRIGHT+COMETS&seats=5&troubles=GHOST,ICE,STORM")
  wait(1s)
  carry(tab, "ORC")
  tab.visit("/?letters=SECRET+LETTER&seats=4&troubles=EEL")
  wait(1s)
  add_word(tab, "CELT")
  carry(tab, "CELT")
  expect saved(tab).sorted() == after_three_rivers
}

test "a browser that's given those keys has the last river, its game, the best and my rivers" {
  tab = open_with_keys(after_three_rivers)
  expect river_title(tab) == "SECRET LETTER" and log(tab) == "CELT" and score(tab) == ["1", "17"]
  expect my_rivers(tab) == ["BRIGHT COMETS: 5 seats · par 7", "SECRET LETTER: 4 seats · par 17"]
  tab.click("Choose a river")
  expect card(tab, 1) == "5 seats · par 7 · best 7"
}

test "each river keeps its own crossings, which can still be undone after a reload" {
  tab = open_tab("/")
  carry(tab, "FLOWS SO")
  choose_river(tab, 7)
  expect tab.is_focused("Row across") and tab.count(css(".seat")) == 4
  carry(tab, "FROG")
  tab.reload()
  expect log(tab) == "FROG" and score(tab) == ["1", "9"]
  choose_river(tab, 1)
  tab.click("Undo")
  expect log(tab) == "FLOWS"
  tab.reload()
  expect log(tab) == "FLOWS"
}
