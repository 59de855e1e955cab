// Winning, changing rivers, and coming back later.
import test_tabs { css, open_tab, wait }
import ./given_saves { open_with_old_save }
import ./player { card, carry, choose_river, load, log, picture, remark, row, score }
import ./rivers { par_route, par_route_to }

with test_tabs

const honey_mouth_in_11 = "ABLE BE BEER BE BEES ALB ACHE AH BALM ALB BLAH"

test "a win at par is cheered once the boat lands, and leads on to the next river" {
  set_time_limit(120s)
  tab = open_tab("/")
  carry(tab, par_route_to(6))
  load(tab, "WORKS")
  row(tab)
  row(tab)
  expect tab.count(css(".victory")) == 0
  wait(2s)
  expect picture(tab) == "FLOWERBASKET||"
  expect tab.is_visible("Across in 7")
    and tab.is_visible("That’s par. Nobody could do it in fewer.")
  expect tab.name_of(css(".victory .stars")) == "3 of 3 stars"

  tab.click("Next river")
  expect picture(tab) == "||FIREWOODLOGS" and tab.texts(css(".poster")) == ["WOLF", "FIRE"]
  expect tab.is_disabled("Undo")
}

test "a longer win earns fewer stars, and its score outlasts a restart and a reload" {
  set_time_limit(120s)
  tab = open_tab("/")
  carry(tab, "AFT FAT {par_route}")
  expect tab.is_visible("That’s 2 over par. It can be done in 7.")
  expect tab.name_of(css(".victory .stars")) == "2 of 3 stars"
  tab.click("Try for par")
  tab.reload()
  expect picture(tab) == "||FLOWERBASKET"
  tab.click("Choose a river")
  expect card(tab, 1) == "5 seats · par 7 · best 9"
  expect tab.name_of(css("#river-1 .stars")) == "2 of 3 stars"
  expect card(tab, 11) == "4 seats · par 11"
  expect tab.is_visible("You have 2 of 36 stars.")
}

test "a win is judged by its own river's par, and by this game and not the best" {
  set_time_limit(120s)
  tab = open_tab("/")
  choose_river(tab, 11)
  carry(tab, honey_mouth_in_11)
  expect tab.is_visible("That’s par. Nobody could do it in fewer.")
  expect tab.count(css(".victory .earned")) == 3 and tab.count(css(".score .over")) == 0

  tab.click("Cross it again")
  expect picture(tab) == "||MARBLECHEESE"
  (detours, stars) = each((1, 2), (2, 1))
  carry(tab, "ABLE ABLE ".repeat(detours) + honey_mouth_in_11)
  expect tab.is_visible("Across in {11 + 2 * detours}") and tab.count(css(".score .over")) == 1
  expect tab.is_visible("That’s {2 * detours} over par. It can be done in 11.")
  expect tab.name_of(css(".victory .stars")) == "{stars} of 3 stars"
  expect tab.count(css(".victory .earned")) == stars

  tab.click("Choose a river")
  expect card(tab, 11) == "4 seats · par 11 · best 11"
  expect tab.count(css("#river-11 .earned")) == 3 and tab.is_visible("You have 3 of 36 stars.")
}

test "each river keeps its own crossings, which can still be undone after a reload" {
  tab = open_tab("/")
  carry(tab, "FLOWS SO")
  choose_river(tab, 7)
  expect tab.is_focused("Row across") and tab.count(css(".seat")) == 4
  carry(tab, "FROG")
  tab.reload()
  expect log(tab) == "FROG" and score(tab) == ["1", "9"]
  choose_river(tab, 1)
  tab.click("Undo")
  expect log(tab) == "FLOWS"
  tab.reload()
  expect log(tab) == "FLOWS"
}

test "a restart can still be undone after picking the same river from the chart" {
  tab = open_tab("/")
  carry(tab, "FLOWS SO")
  tab.click("Restart")
  choose_river(tab, 1)
  tab.press("ctrl+z")
  expect log(tab) == "FLOWS SO"
}

test "changing rivers in the middle of a mishap leaves it behind" {
  tab = open_tab("/")
  load(tab, "BAKER")
  row(tab)
  choose_river(tab, 3)
  wait(2s)
  expect picture(tab) == "||ORANGESORBET" and tab.count(css(".apparition")) == 0
}

test "a saved route is followed only as far as the rules allow" {
  bad_word = each("AT", "ZZ", "BOATSFLW", "", "é")
  tab = open_with_old_save(
    `{"river":"gone","routes":{"wolfs_ford":["FLOWS","SO","BOATS","` + bad_word + `","OF"]}}`
  )
  expect log(tab) == "FLOWS SO BOATS"
  expect remark(tab) == "He can’t row back empty. Load a word for the return trip."
}

test "two tabs on different rivers don't erase each other's crossings" {
  (first, second) = (open_tab("/"), open_tab("/"))
  choose_river(second, 7)
  carry(first, "FLOWS")
  carry(second, "FROG")
  carry(first, "SO")
  second.reload()
  expect log(second) == "FLOWS SO"
  choose_river(second, 7)
  expect log(second) == "FROG"
}

test "saved bests are each judged by their own par, and their stars are added up" {
  tab = open_with_old_save(
    `{"river":"tinder_creek","routes":{},"bests":{"wolfs_ford":11,"candle_brook":11,"honey_mouth":11,"gone":7}}`
  )
  expect picture(tab) == "||FIREWOODLOGS"
  tab.click("Choose a river")
  expect [1, 2, 7, 11].map(number => tab.count(css("#river-{number} .earned"))) == [1, 0, 2, 3]
  expect tab.is_visible("You have 6 of 36 stars.")
}

test "a save that can't be read starts a new game, which is saved" {
  tab = open_with_old_save(each(`{"river":"tinder_cr`, `{"routes":{"wolfs_ford":7}}`, "null"))
  expect picture(tab) == "||FLOWERBASKET"
  carry(tab, "FLOWS")
  tab.reload()
  expect log(tab) == "FLOWS"
}

test "a worse win in one tab doesn't replace a better one from another" {
  set_time_limit(120s)
  (first, second) = (open_tab("/"), open_tab("/"))
  carry(second, par_route)
  expect second.is_visible("Across in 7")
  first.click("Restart")
  carry(first, "AFT FAT {par_route}")
  expect first.is_visible("Across in 9")
  first.reload()
  first.click("Choose a river")
  expect card(first, 1) == "5 seats · par 7 · best 7"
}

const impossible_bests = `{"river":"wolfs_ford","routes":{"candle_brook":["FROG"]},"bests":{"wolfs_ford":3,"tinder_creek":9,"clover_reach":7,"candle_brook":-3}}`

test "a saved best that's under par isn't shown and earns no stars, and all else is kept" {
  tab = open_with_old_save(impossible_bests)
  tab.click("Choose a river")
  expect [1, 2, 3, 7].map(number => card(tab, number)) == [
    "5 seats · par 7",
    "5 seats · par 7 · best 9",
    "5 seats · par 7 · best 7",
    "4 seats · par 9",
  ]
  expect [1, 2, 3, 7].map(number => tab.count(css("#river-{number} .earned"))) == [0, 2, 3, 0]
  expect tab.is_visible("You have 5 of 36 stars.")
  tab.click(css("#river-7"))
  expect log(tab) == "FROG"
}

test "the next win replaces a best that's under par, even if it's over par itself" {
  set_time_limit(120s)
  tab = open_with_old_save(impossible_bests)
  carry(tab, "FLOWS FLOWS {par_route}")
  for _ in 0..2 {
    tab.click("Choose a river")
    expect card(tab, 1) == "5 seats · par 7 · best 9"
    expect tab.count(css("#river-1 .earned")) == 2 and tab.is_visible("You have 7 of 36 stars.")
    tab.reload()
  }
}
