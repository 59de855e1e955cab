// Earlier versions saved every river in one text, which is still read.
import test_tabs { BrowserTab, css, open_tab, wait }
import ./given_saves {
  icicles, office, old_own, old_save_of, open_with_old_save, save_in_old_form, saved,
}
import ./player {
  add_word, card, carry, choose_river, launch, log, my_rivers, my_words, open_shown_link, refusal,
  remark, remove, river_title, score, spelled_by, type_word,
}

with test_tabs

test "what an earlier version goes on saving shows, but for a river that has been changed here" {
  tab = open_with_old_save(`{"routes":{"wolfs_ford":["FLOWS"],"candle_brook":["FROG"]}}`)
  carry(tab, "SO")
  save_in_old_form(
    tab,
    `{"routes":{"wolfs_ford":["AFT"],"candle_brook":["FRET"]},"bests":{"wolfs_ford":7,"tinder_creek":9}}`,
  )
  expect log(tab) == "FLOWS SO"
  tab.click("Choose a river")
  expect card(tab, 1) == "5 seats · par 7" and card(tab, 2) == "5 seats · par 7 · best 9"
  tab.click(css("#river-7"))
  expect log(tab) == "FRET"
}

test "a river that needs a word from an earlier version opens, but its link can't be crossed" {
  set_time_limit(120s)
  tab = open_with_old_save(
    `{"river":"CCEFFIIKOQTT/5/ICE","own":{"CCEFFIIKOQTT/5/ICE":{"entries":{"letters":"TICKET OFFICQ","seats":5,"troubles":["ICE"]},"last_par":0}},"taught":{"CCEFFIIKOQTT/5/ICE":{"words":["QT"],"last_par":0}}}`
  )
  expect river_title(tab) == "TICKET OFFICQ" and score(tab) == ["0", "11"]
  tab.click("Copy link")
  wait(1s)
  expect tab.is_visible("Without your added words, your friend can’t cross this river.")

  friend = open_shown_link(tab, "friend")
  expect refusal(friend) == ["This river can’t be crossed."]
  expect river_title(friend) == "Wolf’s Ford"
}

test "a save from before there were own rivers is whole after one is made and removed" {
  set_time_limit(120s)
  before = `{"river":"candle_brook","routes":{"candle_brook":["FROG"],"wolfs_ford":["FLOWS"]},"bests":{"wolfs_ford":9}}`
  tab = open_with_old_save(before)
  expect log(tab) == "FROG"
  launch(tab, "TICKET OFFICE", 5, "ICE")
  carry(tab, "TIKI")
  remove(tab, "TICKET OFFICE", "Remove")
  expect log(tab) == "FLOWS"
  choose_river(tab, 7)
  expect saved(tab).sorted() == [("progress", before), ("progress.river", "candle_brook")]
  tab.reload()
  tab.click("Choose a river")
  expect log(tab) == "FROG" and card(tab, 1) == "5 seats · par 7 · best 9"
}

test "rivers from an earlier version stay in their order, before new ones, and can be removed" {
  set_time_limit(120s)
  own = [old_own(icicles, "EERIE ICICLES", "EEL", 7), old_own(office, "TICKET OFFICE", "ICE", 9)]
  tab = open_with_old_save(old_save_of(office, own, rest: `,"bests":{"` + icicles + `":7}`))
  carry(tab, "TIKI")
  launch(tab, "SECRET LETTER", 4, "EEL")
  launch(tab, "BRIGHT COMETS", 5, "ICE")
  others: List<Text> = [
    "TICKET OFFICE: 5 seats · par 9",
    "SECRET LETTER: 4 seats · par 17",
    "BRIGHT COMETS: 5 seats · par 7",
  ]
  tab.reload()
  expect my_rivers(tab) == [Text("EERIE ICICLES: 5 seats · par 7 · best 7")] + others
  remove(tab, "EERIE ICICLES", "Remove")
  tab.reload()
  expect my_rivers(tab) == others
  launch(tab, "EERIE ICICLES", 5, "EEL")
  tab.reload()
  expect my_rivers(tab) == others + ["EERIE ICICLES: 5 seats · par 7"]
}

test "a save from before there were added words is whole after one is added" {
  set_time_limit(120s)
  before = `{"river":"wolfs_ford","routes":{"wolfs_ford":["FLOWS"],"CCEEFFIIKOTT/5/ICE":["TIKI"]},"bests":{"wolfs_ford":9,"CCEEFFIIKOTT/5/ICE":11},"own":{"CCEEFFIIKOTT/5/ICE":{"entries":{"letters":"TICKET OFFICE","seats":5,"troubles":["ICE"]},"last_par":9}}}`
  tab = open_with_old_save(before)
  add_word(tab, "RE")
  expect log(tab) == "FLOWS" and my_rivers(tab) == ["TICKET OFFICE: 5 seats · par 9 · best 11"]
  expect saved(tab).sorted() == [
    ("progress", before),
    ("progress/wolfs_ford", `{"route":["FLOWS"],"best":9,"taught":{"words":["RE"],"last_par":7}}`),
  ]
}

test "another tab's word leaves this tab's boat and Undo alone, and changes its par and hint" {
  set_time_limit(120s)
  first = open_tab("/")
  choose_river(first, 11)
  carry(first, "ABLE")
  first.click("Restart")
  type_word(first, "EL")
  first.click("Hint")
  expect remark(first).starts_with("You can finish in 11.")

  // Only an earlier version could add this word.
  save_in_old_form(first, `{"taught":{"honey_mouth":{"words":["EL"],"last_par":9}}}`)
  expect score(first) == ["0", "9"] and spelled_by(first, "aboard") == "EL"
  first.click("Hint")
  expect remark(first).starts_with("You can finish in 9.")
  first.click("Undo")
  expect log(first) == "ABLE" and my_words(first) == ["EL"]
}

test "my own river's par follows its saved words, on its card too, but its link doesn't carry them" {
  set_time_limit(120s)
  tab = open_with_old_save(`{"taught":{"CEEEELRRSTTT/4/EEL":{"words":["RE"],"last_par":11}}}`)
  launch(tab, "SECRET LETTER", 4, "EEL")
  tab.reload()
  expect score(tab) == ["0", "11"] and my_rivers(tab) == ["SECRET LETTER: 4 seats · par 11"]
  tab.click("Copy link")
  (again, friend) = (open_shown_link(tab, "tab"), open_shown_link(tab, "friend"))
  expect score(again) == ["0", "11"] and my_words(again) == ["RE"]
  expect score(friend) == ["0", "17"] and my_words(friend) == []
}

fn card_with_stars(tab: BrowserTab, number: Int) -> Text {
  tab.click("Choose a river")
  facts = card(tab, number)
  stars = tab.name_of(css("#river-{number} .stars"))
  tab.click("Close")
  "{facts}, {stars}"
}

test "a saved word that opens a shorter way lowers par, keeps the best, and lets a shorter win count" {
  set_time_limit(120s)
  tab = open_with_old_save(
    `{"river":"honey_mouth","routes":{},"bests":{"honey_mouth":11},"own":{},"taught":{"honey_mouth":{"words":["EL"],"last_par":11}}}`
  )
  expect score(tab) == ["0", "9"]
    and card_with_stars(tab, 11) == "4 seats · par 9 · best 11, 2 of 3 stars"

  carry(tab, "ABLE BE BEES EL HERE AS ACES AS ALMS")
  expect tab.is_visible("That’s par. Nobody could do it in fewer.")
  choose_river(tab, 1)
  tab.reload()
  expect card_with_stars(tab, 11) == "4 seats · par 9 · best 9, 3 of 3 stars"
  choose_river(tab, 11)
  expect score(tab) == ["9", "9"]
}
