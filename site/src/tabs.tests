// Two tabs that hear of each other's saves.
import random
import test_tabs { BrowserTab, open_tab, wait }
import ./given_saves { saved, saved_log }
import ./player {
  card, carry, choose_river, fill_in, launch, log, my_rivers, my_words, picture, remove,
  river_title, score, submit_word, type_word,
}
import ./rivers { par_route, par_route_to }

with test_tabs

test "Undo in a tab that was left open takes back one crossing, and not the other tab's game" {
  (playing, idle) = (open_tab("/"), open_tab("/"))
  carry(playing, "FLOWS SO BOATS")
  idle.press("ctrl+z")
  playing.reload()
  expect log(playing) == "FLOWS SO"
}

fn crossings_in(words: Str) -> Int { words.words().list().size }

pub type Move = word | undo | restart | next_door

pub fn make(tab: BrowserTab, move: Move) {
  match move {
    // Every game here is some of the par route, so a tab's log says which word comes next.
    :word => carry(tab, par_route.words().list()[crossings_in(log(tab))])
    :undo => tab.press("ctrl+z")
    :restart => tab.click("Restart")
    :next_door => for number in [2, 1] { choose_river(tab, number) }
  }
}

test "whichever tab moves, both show the one game, and it's the one that's saved" {
  set_time_limit(120s)
  var rng = random.new(each(0..3))
  var moves = List.filled(6, Move.word) + [:undo, :undo, :restart, :next_door]
  rng.shuffle(edit moves)

  tabs = [open_tab("/"), open_tab("/")]
  for move in moves {
    (tab, before) = (tabs[rng.below(2)], saved_log(tabs[0]))
    if move == :restart and log(tab).is_empty() { continue }
    make(tab, move)
    expect log(tabs[0]) == saved_log(tab) and log(tabs[1]) == saved_log(tab)
    if move == :word {
      expect saved_log(tab) == par_route_to(crossings_in(before) + 1)
    }

    if move == :next_door { expect saved_log(tab) == before }
  }
}

test "a save on another river leaves this tab's boat, and its Undo, alone" {
  (first, second) = (open_tab("/"), open_tab("/"))
  carry(first, "AFT")
  first.click("Restart")
  type_word(first, "OF")
  choose_river(second, 7)
  carry(second, "FROG")
  expect picture(first) == "|OF|LWERBASKET"
  first.click("Undo")
  expect log(first) == "AFT"
}

test "two tabs on different rivers don't erase each other's crossings" {
  (first, second) = (open_tab("/"), open_tab("/"))
  choose_river(second, 7)
  carry(first, "FLOWS")
  carry(second, "FROG")
  carry(first, "SO")
  second.reload()
  expect log(second) == "FLOWS SO"
  choose_river(second, 7)
  expect log(second) == "FROG"
}

test "a worse win in one tab doesn't replace a better one from another" {
  set_time_limit(120s)
  (first, second) = (open_tab("/"), open_tab("/"))
  carry(second, par_route)
  expect second.is_visible("Across in 7")
  first.click("Restart")
  carry(first, "AFT FAT {par_route}")
  expect first.is_visible("Across in 9")
  first.reload()
  first.click("Choose a river")
  expect card(first, 1) == "5 seats · par 7 · best 7"
}

test "two tabs get each other's words, and row them" {
  set_time_limit(120s)
  (first, second) = (open_tab("/"), open_tab("/"))
  for tab in [first, second] { tab.click("Words") }
  second.type("Add a word", "KOLA")
  submit_word(first, "RE")
  second.click("Add")
  for tab in [first, second] {
    expect tab.is_visible("KOLA mine") and tab.is_visible("RE mine")
    tab.click("Close")
  }

  carry(first, "KOLA")
  expect log(second) == "KOLA"
  for tab in [first, second] {
    tab.reload()
    expect log(tab) == "KOLA"
  }

  second.click("Restart")
  for tab in [first, second] { expect my_words(tab) == ["KOLA", "RE"] }
}

test "removing a river asks first, and then no tab stays on it or brings it back" {
  set_time_limit(120s)
  first = open_tab("/")
  launch(first, "TICKET OFFICE", 5, "ICE")
  carry(first, "TIKI")
  second = open_tab("/")
  expect river_title(second) == "TICKET OFFICE" and log(second) == "TIKI"
  expect score(second) == ["1", "9"]

  before = saved(first)
  remove(first, "TICKET OFFICE", "Keep it")
  expect saved(first) == before
  expect log(first) == "TIKI" and log(second) == "TIKI"

  remove(first, "TICKET OFFICE", "Remove")
  expect river_title(first) == "Wolf’s Ford" and river_title(second) == "Wolf’s Ford"
  carry(second, "FLOWS")
  for tab in [first, second] {
    tab.reload()
    expect my_rivers(tab) == [] and log(tab) == "FLOWS"
  }

  launch(first, "TICKET OFFICE", 5, "ICE")
  expect score(first) == ["0", "9"]
}

test "rivers that two tabs are solving at once are both kept" {
  set_time_limit(120s)
  (first, second) = (open_tab("/"), open_tab("/"))
  fill_in(first, "TICKET OFFICE", 5, "ICE")
  is_same = each(false, true)
  fill_in(second, if is_same { "OFFICE TICKET" } else { "EERIE ICICLES" }, 5, "ICE")
  first.click("Launch")
  second.click("Launch")
  wait(1s)

  titles = [river_title(first), river_title(second)]
  expect titles == ["TICKET OFFICE", if is_same { "TICKET OFFICE" } else { "EERIE ICICLES" }]
  first.reload()
  expect my_rivers(first) == Set.of(titles).map(title => "{title}: 5 seats · par 9")
}
