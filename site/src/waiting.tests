// Changes that couldn't be saved, and are waiting for room, and play that goes on meanwhile.
import random
import test_tabs { css, open_tab }
import ./given_saves { office, open_with_old_save, saved_log }
import ./player {
  add_word, card, carry, choose_river, launch, log, my_rivers, my_words, notices, remove,
  river_title,
}
import ./rivers { par_route_to }

with test_tabs

const not_saved: List<Text> = ["Your changes couldn't be saved on this device."]

test "once there's room, a win and a word that waited are saved, beside another tab's word" {
  set_time_limit(120s)
  (first, second) = (open_tab("/"), open_tab("/"))
  carry(first, "FLARE")
  first.set_storage_full(true)
  add_word(first, "RE")
  expect notices(first) == not_saved
  first.click("Dismiss")
  first.set_storage_full(false)

  choose_river(second, 2)
  add_word(second, "ER")
  carry(first, "RE BEE BE BESOT SO WORKS")
  choose_river(first, 3)
  first.reload()
  first.click("Choose a river")
  expect card(first, 1) == "5 seats · par 7 · best 7"
  first.click(css("#river-1"))
  expect log(first) == "FLARE RE BEE BE BESOT SO WORKS"
  first.click("Restart")
  expect my_words(first) == ["RE"]
  choose_river(first, 2)
  expect my_words(first) == ["ER"]
}

type Change = crossing | word | word_next_door | river

// Wolf's Ford and Tinder Creek can both spell these.
const nonsense: List<Text> = ["FLR", "FLS", "FLW", "FRS", "FRW", "FSW", "LRS", "LRW", "LSW", "RSW"]

// The first tab plays Wolf's Ford, and the second Tinder Creek.
test "however two tabs' changes fail, each failure is told, and all are saved once there's room" {
  set_time_limit(5m)
  var rng = random.new(each(0..4))
  var changes = Change.all[..] + Change.all + [Change.crossing, :word]
  rng.shuffle(edit changes)

  tabs = [open_tab("/"), open_tab("/")]
  choose_river(tabs[1], 2)
  var crossings = [0, 0], words = [List<Text>(), List<Text>()], rivers = List<Text>()
  for step, change in changes {
    (at, is_full) = (rng.below(2), rng.below(2) == 0)
    tab = tabs[at]
    for it in tabs { it.set_storage_full(is_full) }
    match change {
      :crossing => {
        carry(tab, "FLOWS")
        crossings[at] += 1
      }
      :word => {
        add_word(tab, nonsense[step])
        words[at].push(nonsense[step])
      }
      :word_next_door => {
        choose_river(tab, 2 - at)
        add_word(tab, nonsense[step])
        words[1 - at].push(nonsense[step])
      }
      :river => {
        rivers.push(if rivers.is_empty() { "EERIE ICICLES" } else { "TICKET OFFICE" })
        launch(tab, rivers[rivers.size - 1], 5, "ICE")
      }
    }

    expect notices(tab) == if is_full { not_saved } else { [] }
    if change is :word_next_door | :river { choose_river(tab, at + 1) }
    if is_full { tab.click("Dismiss") }
  }

  for tab in tabs { tab.set_storage_full(false) }
  for tab in tabs { choose_river(tab, 3) }
  later = open_tab("/")
  expect my_rivers(later).sorted() == rivers.map(title => "{title}: 5 seats · par 9")
  for at in 0..2 {
    choose_river(later, at + 1)
    expect log(later) == List.filled(crossings[at], "FLOWS").join(" ")
    if crossings[at] > 0 { later.click("Restart") }
    expect my_words(later) == words[at]
  }
}

test "the notice stays until the change is saved, which its button tries again" {
  tab = open_tab("/")
  tab.resize(320, 568)
  tab.set_storage_full(true)
  carry(tab, "FLOWS SO")
  tab.click("Save again")
  expect notices(tab) == not_saved
  expect not tab.bounding_box(css(".toast")).overlaps(tab.bounding_box(css(".helm")))

  tab.set_storage_full(false)
  if each(true, false) { tab.click("Save again") } else { add_word(tab, "RE") }
  expect notices(tab) == []
  tab.reload()
  expect log(tab) == "FLOWS SO"
}

test "a saved game stays in place of one that's waiting, whose win still counts" {
  set_time_limit(120s)
  first = open_tab("/")
  carry(first, par_route_to(6))
  second = open_tab("/")
  first.set_storage_full(true)
  carry(first, "WORKS")
  expect notices(first) == not_saved
  first.set_storage_full(false)

  second.click("Restart")
  carry(second, "FLOWS")
  expect log(first) == "FLOWS" and log(second) == "FLOWS"
  second.click("Choose a river")
  expect card(second, 1) == "5 seats · par 7"

  first.click("Save again")
  expect notices(first) == []
  expect card(second, 1) == "5 seats · par 7 · best 7"
  for tab in [first, second] {
    tab.reload()
    expect log(tab) == "FLOWS"
  }
}

test "a removal that's waiting stands, though another tab plays on that river meanwhile" {
  set_time_limit(120s)
  first = open_with_old_save(
    `{"river":"CCEEFFIIKOTT/5/ICE","own":{"CCEEFFIIKOTT/5/ICE":{"entries":{"letters":"TICKET OFFICE","seats":5,"troubles":["ICE"]},"last_par":9}},"bests":{"CCEEFFIIKOTT/5/ICE":11}}`
  )
  second = open_tab("/")
  first.set_storage_full(true)
  remove(first, "TICKET OFFICE", "Remove")
  expect river_title(first) == "Wolf’s Ford" and notices(first) == not_saved
  first.set_storage_full(false)

  carry(second, "TIKI")
  expect log(second) == "TIKI" and my_rivers(first) == []
  first.click("Save again")
  for _ in 0..2 {
    for tab in [first, second] {
      expect river_title(tab) == "Wolf’s Ford" and my_rivers(tab) == []
      tab.reload()
    }
  }
}

test "a game goes on when it can't be saved, or its save is spoiled" {
  tab = open_tab("/")
  carry(tab, "AFT")
  if each(true, false) {
    tab.set_storage_full(true)
  } else {
    tab.store(:local, "progress/wolfs_ford", "\{")
  }

  carry(tab, "AT ABETS AS")
  expect log(tab) == par_route_to(4)
  tab.set_storage_full(false)
  carry(tab, "ALOES")
  expect saved_log(tab) == par_route_to(5)
}

test "a game on my own river goes on when it can't be saved, or its save is spoiled" {
  set_time_limit(120s)
  tab = open_tab("/")
  is_full = each(true, false)
  tab.set_storage_full(is_full)
  launch(tab, "TICKET OFFICE", 5, "ICE")
  if not is_full { tab.store(:local, "progress/{office}", "\{") }
  carry(tab, "TIKI")
  expect river_title(tab) == "TICKET OFFICE" and log(tab) == "TIKI"
  tab.set_storage_full(false)
  carry(tab, "IT")
  tab.reload()
  expect river_title(tab) == "TICKET OFFICE" and log(tab) == "TIKI IT"
}

test "words can be added and are kept when saving fails, or the save is spoiled" {
  set_time_limit(120s)
  (is_full, is_spoiled) = each((true, false), (false, true), (true, true))
  tab = open_tab("/")
  add_word(tab, "KOLA")
  carry(tab, "KOLA")
  if is_spoiled { tab.store(:local, "progress/wolfs_ford", "\{") }
  tab.set_storage_full(is_full)
  add_word(tab, "KO")
  carry(tab, "KO")
  expect log(tab) == "KOLA KO"
  tab.set_storage_full(false)
  carry(tab, "KO")
  tab.reload()
  expect log(tab) == "KOLA KO KO" and my_words(tab) == ["KOLA", "KO"]
}
