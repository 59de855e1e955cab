// Saves that can be read, but say things that the rules don't allow.
import test_tabs { css }
import ./given_saves { beetle, office, old_own, old_save_of, open_with_old_save }
import ./player {
  card, carry, log, my_rivers, my_words, picture, refusal, remark, remove, river_title, score,
}
import ./rivers { par_route }

with test_tabs

test "a saved route is followed only as far as the rules allow" {
  bad_word = each("AT", "ZZ", "BOATSFLW", "", "é")
  tab = open_with_old_save(
    `{"river":"gone","routes":{"wolfs_ford":["FLOWS","SO","BOATS","` + bad_word + `","OF"]}}`
  )
  expect log(tab) == "FLOWS SO BOATS"
  expect remark(tab) == "He can’t row back empty. Load a word for the return trip."
}

test "saved bests are each judged by their own par, and their stars are added up" {
  tab = open_with_old_save(
    `{"river":"tinder_creek","routes":{},"bests":{"wolfs_ford":11,"candle_brook":11,"honey_mouth":11,"gone":7}}`
  )
  expect picture(tab) == "||FIREWOODLOGS"
  tab.click("Choose a river")
  expect [1, 2, 7, 11].map(number => tab.count(css("#river-{number} .earned"))) == [1, 0, 2, 3]
  expect tab.is_visible("You have 6 of 36 stars.")
}

const impossible_bests = `{"river":"wolfs_ford","routes":{"candle_brook":["FROG"]},"bests":{"wolfs_ford":3,"tinder_creek":9,"clover_reach":7,"candle_brook":-3}}`

test "a saved best that's under par isn't shown and earns no stars, and all else is kept" {
  tab = open_with_old_save(impossible_bests)
  tab.click("Choose a river")
  expect [1, 2, 3, 7].map(number => card(tab, number)) == [
    "5 seats · par 7",
    "5 seats · par 7 · best 9",
    "5 seats · par 7 · best 7",
    "4 seats · par 9",
  ]
  expect [1, 2, 3, 7].map(number => tab.count(css("#river-{number} .earned"))) == [0, 2, 3, 0]
  expect tab.is_visible("You have 5 of 36 stars.")
  tab.click(css("#river-7"))
  expect log(tab) == "FROG"
}

test "the next win replaces a best that's under par, even if it's over par itself" {
  set_time_limit(120s)
  tab = open_with_old_save(impossible_bests)
  carry(tab, "FLOWS FLOWS {par_route}")
  for _ in 0..2 {
    tab.click("Choose a river")
    expect card(tab, 1) == "5 seats · par 7 · best 9"
    expect tab.count(css("#river-1 .earned")) == 2 and tab.is_visible("You have 7 of 36 stars.")
    tab.reload()
  }
}

test "an edited save can't give a river a word that breaks the rules, or a false par" {
  tab = open_with_old_save(
    `{"routes":{"wolfs_ford":["KOLA","K"]},"taught":{"wolfs_ford":{"words":["KOLA","K","","FLOWER","re","KOLA","é"],"last_par":3}}}`
  )
  expect log(tab) == "KOLA" and score(tab) == ["1", "7"]
  tab.click("Restart")
  expect my_words(tab) == ["KOLA"]
  tab.click("Choose a river")
  expect card(tab, 1) == "5 seats · par 7"
}

test "a saved par is only shown until its river is opened, and a best under the true one is none" {
  set_time_limit(120s)
  (last_par, current) = each((3, office), (3, "tinder_creek"), (99, office), (-1, "tinder_creek"))
  own = [old_own(office, "TICKET OFFICE", "ICE", last_par)]
  tab = open_with_old_save(old_save_of(current, own, rest: `,"bests":{"` + office + `":5}`))
  if current != office {
    expect my_rivers(tab) == ["TICKET OFFICE: 5 seats · par {last_par} · best 5"]
    tab.click("Choose a river")
    tab.click(css("#own-1"))
  }

  expect river_title(tab) == "TICKET OFFICE" and score(tab) == ["0", "9"]
  expect my_rivers(tab) == ["TICKET OFFICE: 5 seats · par 9"]
}

test "a saved river that can't be crossed can't be played, and can be removed" {
  set_time_limit(120s)
  tab = open_with_old_save(old_save_of(beetle, [old_own(beetle, "LITTLE BEETLE", "EEL", 7)]))
  expect river_title(tab) == "Wolf’s Ford"
  tab.click("Choose a river")
  tab.click(css("#own-1"))
  expect refusal(tab) == ["This river can’t be crossed."] and river_title(tab) == "Wolf’s Ford"
  tab.click("Close")
  remove(tab, "LITTLE BEETLE", "Remove")
  expect my_rivers(tab) == []
}
