// Earlier versions saved every river in one text, which is still read.
import test_tabs { css, wait }
import ./given_saves { open_with_old_save, save_in_old_form }
import ./player { card, carry, log, open_shown_link, refusal, river_title, score }

with test_tabs

test "what an earlier version goes on saving shows, but for a river that has been changed here" {
  tab = open_with_old_save(`{"routes":{"wolfs_ford":["FLOWS"],"candle_brook":["FROG"]}}`)
  carry(tab, "SO")
  save_in_old_form(
    tab,
    `{"routes":{"wolfs_ford":["AFT"],"candle_brook":["FRET"]},"bests":{"wolfs_ford":7,"tinder_creek":9}}`,
  )
  expect log(tab) == "FLOWS SO"
  tab.click("Choose a river")
  expect card(tab, 1) == "5 seats · par 7" and card(tab, 2) == "5 seats · par 7 · best 9"
  tab.click(css("#river-7"))
  expect log(tab) == "FRET"
}

test "a river that needs a word from an earlier version opens, but its link can't be crossed" {
  set_time_limit(120s)
  tab = open_with_old_save(
    `{"river":"CCEFFIIKOQTT/5/ICE","own":{"CCEFFIIKOQTT/5/ICE":{"entries":{"letters":"TICKET OFFICQ","seats":5,"troubles":["ICE"]},"last_par":0}},"taught":{"CCEFFIIKOQTT/5/ICE":{"words":["QT"],"last_par":0}}}`
  )
  expect river_title(tab) == "TICKET OFFICQ" and score(tab) == ["0", "11"]
  tab.click("Copy link")
  wait(1s)
  expect tab.is_visible("Without your added words, your friend can’t cross this river.")

  friend = open_shown_link(tab, "friend")
  expect refusal(friend) == ["This river can’t be crossed."]
  expect river_title(friend) == "Wolf’s Ford"
}
