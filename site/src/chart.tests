// Winning, and changing rivers.
import test_tabs { css, open_tab, wait }
import ./given_saves { beetle, icicles, office, old_own, old_save_of, open_with_old_save }
import ./player { card, carry, choose_river, load, log, picture, river_title, row, win }
import ./rivers { par_route, par_route_to }

with test_tabs

const honey_mouth_in_11 = "ABLE BE BEER BE BEES ALB ACHE AH BALM ALB BLAH"

test "a win at par is cheered once the boat lands, and leads on to the next river" {
  set_time_limit(120s)
  tab = open_tab("/")
  carry(tab, par_route_to(6))
  load(tab, "WORKS")
  row(tab)
  row(tab)
  expect tab.count(css(".victory")) == 0
  wait(2s)
  expect picture(tab) == "FLOWERBASKET||"
  expect tab.is_visible("Across in 7")
    and tab.is_visible("That’s par. Nobody could do it in fewer.")
  expect tab.name_of(css(".victory .stars")) == "3 of 3 stars"

  tab.click("Next river")
  expect picture(tab) == "||FIREWOODLOGS" and tab.texts(css(".poster")) == ["WOLF", "FIRE"]
  expect tab.is_disabled("Undo")
}

test "a longer win earns fewer stars, and its score outlasts a restart and a reload" {
  set_time_limit(120s)
  tab = open_tab("/")
  carry(tab, "AFT FAT {par_route}")
  expect tab.is_visible("That’s 2 over par. It can be done in 7.")
  expect tab.name_of(css(".victory .stars")) == "2 of 3 stars"
  tab.click("Try for par")
  tab.reload()
  expect picture(tab) == "||FLOWERBASKET"
  tab.click("Choose a river")
  expect card(tab, 1) == "5 seats · par 7 · best 9"
  expect tab.name_of(css("#river-1 .stars")) == "2 of 3 stars"
  expect card(tab, 11) == "4 seats · par 11"
  expect tab.is_visible("You have 2 of 36 stars.")
}

test "a win is judged by its own river's par, and by this game and not the best" {
  set_time_limit(120s)
  tab = open_tab("/")
  choose_river(tab, 11)
  carry(tab, honey_mouth_in_11)
  expect tab.is_visible("That’s par. Nobody could do it in fewer.")
  expect tab.count(css(".victory .earned")) == 3 and tab.count(css(".score .over")) == 0

  tab.click("Cross it again")
  expect picture(tab) == "||MARBLECHEESE"
  (detours, stars) = each((1, 2), (2, 1))
  carry(tab, "ABLE ABLE ".repeat(detours) + honey_mouth_in_11)
  expect tab.is_visible("Across in {11 + 2 * detours}") and tab.count(css(".score .over")) == 1
  expect tab.is_visible("That’s {2 * detours} over par. It can be done in 11.")
  expect tab.name_of(css(".victory .stars")) == "{stars} of 3 stars"
  expect tab.count(css(".victory .earned")) == stars

  tab.click("Choose a river")
  expect card(tab, 11) == "4 seats · par 11 · best 11"
  expect tab.count(css("#river-11 .earned")) == 3 and tab.is_visible("You have 3 of 36 stars.")
}

test "a restart can still be undone after picking the same river from the chart" {
  tab = open_tab("/")
  carry(tab, "FLOWS SO")
  tab.click("Restart")
  choose_river(tab, 1)
  tab.press("ctrl+z")
  expect log(tab) == "FLOWS SO"
}

test "changing rivers in the middle of a mishap leaves it behind" {
  tab = open_tab("/")
  load(tab, "BAKER")
  row(tab)
  choose_river(tab, 3)
  wait(2s)
  expect picture(tab) == "||ORANGESORBET" and tab.count(css(".apparition")) == 0
}

test "Next river leads through my rivers, past any that can't be crossed, to Wolf's Ford" {
  set_time_limit(120s)
  own = [
    old_own(office, "TICKET OFFICE", "ICE", 9),
    old_own(beetle, "LITTLE BEETLE", "EEL", 7),
    old_own(icicles, "EERIE ICICLES", "EEL", 7),
  ]
  tab = open_with_old_save(old_save_of(office, own))
  for next in ["EERIE ICICLES", "Wolf’s Ford"] {
    win(tab)
    tab.click("Next river")
    expect river_title(tab) == next
  }
}
