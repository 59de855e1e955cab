// Keeping and removing the player's own rivers, in several tabs and from saves that can't be
// trusted.
import test_tabs { css, open_tab, wait }
import ./given_saves {
  beetle, icicles, office, old_own, old_save_of, open_with_old_save, save_unheard, saved,
}
import ./player {
  card, carry, choose_river, fill_in, launch, log, my_rivers, refusal, remove, river_title, score,
  win,
}

with test_tabs

test "removing a river asks first, and then no tab stays on it or brings it back" {
  set_time_limit(120s)
  first = open_tab("/")
  launch(first, "TICKET OFFICE", 5, "ICE")
  carry(first, "TIKI")
  second = open_tab("/")
  expect river_title(second) == "TICKET OFFICE" and log(second) == "TIKI"
  expect score(second) == ["1", "9"]

  before = saved(first)
  remove(first, "TICKET OFFICE", "Keep it")
  expect saved(first) == before
  expect log(first) == "TIKI" and log(second) == "TIKI"

  remove(first, "TICKET OFFICE", "Remove")
  expect river_title(first) == "Wolf’s Ford" and river_title(second) == "Wolf’s Ford"
  carry(second, "FLOWS")
  for tab in [first, second] {
    tab.reload()
    expect my_rivers(tab) == [] and log(tab) == "FLOWS"
  }

  launch(first, "TICKET OFFICE", 5, "ICE")
  expect score(first) == ["0", "9"]
}

test "rivers that two tabs are solving at once are both kept" {
  set_time_limit(120s)
  (first, second) = (open_tab("/"), open_tab("/"))
  fill_in(first, "TICKET OFFICE", 5, "ICE")
  is_same = each(false, true)
  fill_in(second, if is_same { "OFFICE TICKET" } else { "EERIE ICICLES" }, 5, "ICE")
  first.click("Launch")
  second.click("Launch")
  wait(1s)

  titles = [river_title(first), river_title(second)]
  expect titles == ["TICKET OFFICE", if is_same { "TICKET OFFICE" } else { "EERIE ICICLES" }]
  first.reload()
  expect my_rivers(first) == Set.of(titles).map(title => "{title}: 5 seats · par 9")
}

test "a tab that missed a removal doesn't bring the river back" {
  is_from_before = each(true, false)
  own = if is_from_before { [old_own(office, "TICKET OFFICE", "ICE", 9)].list() } else { [] }
  tab = open_with_old_save(old_save_of(office, own))
  if not is_from_before { launch(tab, "TICKET OFFICE", 5, "ICE") }
  save_unheard(tab, office, if is_from_before { `{"route":[]}` } else { none })
  save_unheard(tab, "wolfs_ford", `{"route":["FLOWS"]}`)
  before = saved(tab)
  carry(tab, "TIKI")
  expect river_title(tab) == "Wolf’s Ford" and log(tab) == "FLOWS"
  expect saved(tab) == before
}

test "a saved par is only shown until its river is opened, and a best under the true one is none" {
  set_time_limit(120s)
  (last_par, current) = each((3, office), (3, "tinder_creek"), (99, office), (-1, "tinder_creek"))
  own = [old_own(office, "TICKET OFFICE", "ICE", last_par)]
  tab = open_with_old_save(old_save_of(current, own, rest: `,"bests":{"` + office + `":5}`))
  if current != office {
    expect my_rivers(tab) == ["TICKET OFFICE: 5 seats · par {last_par} · best 5"]
    tab.click("Choose a river")
    tab.click(css("#own-1"))
  }

  expect river_title(tab) == "TICKET OFFICE" and score(tab) == ["0", "9"]
  expect my_rivers(tab) == ["TICKET OFFICE: 5 seats · par 9"]
}

test "a saved river that can't be crossed can't be played, and can be removed" {
  set_time_limit(120s)
  tab = open_with_old_save(old_save_of(beetle, [old_own(beetle, "LITTLE BEETLE", "EEL", 7)]))
  expect river_title(tab) == "Wolf’s Ford"
  tab.click("Choose a river")
  tab.click(css("#own-1"))
  expect refusal(tab) == ["This river can’t be crossed."] and river_title(tab) == "Wolf’s Ford"
  tab.click("Close")
  remove(tab, "LITTLE BEETLE", "Remove")
  expect my_rivers(tab) == []
}

test "Next river leads through my rivers, past any that can't be crossed, to Wolf's Ford" {
  set_time_limit(120s)
  own = [
    old_own(office, "TICKET OFFICE", "ICE", 9),
    old_own(beetle, "LITTLE BEETLE", "EEL", 7),
    old_own(icicles, "EERIE ICICLES", "EEL", 7),
  ]
  tab = open_with_old_save(old_save_of(office, own))
  for next in ["EERIE ICICLES", "Wolf’s Ford"] {
    win(tab)
    tab.click("Next river")
    expect river_title(tab) == next
  }
}

test "a game on my own river goes on when it can't be saved, or its save is spoiled" {
  set_time_limit(120s)
  tab = open_tab("/")
  is_full = each(true, false)
  tab.set_storage_full(is_full)
  launch(tab, "TICKET OFFICE", 5, "ICE")
  if not is_full { tab.store(:local, "progress/{office}", "\{") }
  carry(tab, "TIKI")
  expect river_title(tab) == "TICKET OFFICE" and log(tab) == "TIKI"
  tab.set_storage_full(false)
  carry(tab, "IT")
  tab.reload()
  expect river_title(tab) == "TICKET OFFICE" and log(tab) == "TIKI IT"
}

test "a save from before there were own rivers is whole after one is made and removed" {
  set_time_limit(120s)
  before = `{"river":"candle_brook","routes":{"candle_brook":["FROG"],"wolfs_ford":["FLOWS"]},"bests":{"wolfs_ford":9}}`
  tab = open_with_old_save(before)
  expect log(tab) == "FROG"
  launch(tab, "TICKET OFFICE", 5, "ICE")
  carry(tab, "TIKI")
  remove(tab, "TICKET OFFICE", "Remove")
  expect log(tab) == "FLOWS"
  choose_river(tab, 7)
  expect saved(tab).sorted() == [("progress", before), ("progress.river", "candle_brook")]
  tab.reload()
  tab.click("Choose a river")
  expect log(tab) == "FROG" and card(tab, 1) == "5 seats · par 7 · best 9"
}

test "rivers from an earlier version stay in their order, before new ones, and can be removed" {
  set_time_limit(120s)
  own = [old_own(icicles, "EERIE ICICLES", "EEL", 7), old_own(office, "TICKET OFFICE", "ICE", 9)]
  tab = open_with_old_save(old_save_of(office, own, rest: `,"bests":{"` + icicles + `":7}`))
  carry(tab, "TIKI")
  launch(tab, "SECRET LETTER", 4, "EEL")
  launch(tab, "BRIGHT COMETS", 5, "ICE")
  others: List<Text> = [
    "TICKET OFFICE: 5 seats · par 9",
    "SECRET LETTER: 4 seats · par 17",
    "BRIGHT COMETS: 5 seats · par 7",
  ]
  tab.reload()
  expect my_rivers(tab) == [Text("EERIE ICICLES: 5 seats · par 7 · best 7")] + others
  remove(tab, "EERIE ICICLES", "Remove")
  tab.reload()
  expect my_rivers(tab) == others
  launch(tab, "EERIE ICICLES", 5, "EEL")
  tab.reload()
  expect my_rivers(tab) == others + ["EERIE ICICLES: 5 seats · par 7"]
}
