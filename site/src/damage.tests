// Saves that are damaged, in one value or all through.
import test_tabs { css, open_tab }
import ./player { carry, choose_river, log, my_words, notices, open_with, river_title }

with test_tabs

const whole = `{"river":"wolfs_ford","routes":{"candle_brook":["FROG"]},"bests":{"tinder_creek":7},"taught":{"wolfs_ford":{"words":["RE"],"last_par":7}}}`
const null_best = whole.replace(`"tinder_creek":7`, `"tinder_creek":7,"wolfs_ford":null`)

test "a damaged best, game, word list or river is all that's left out" {
  set_time_limit(120s)
  tab = open_with(
    each(
      null_best,
      whole.replace(`"routes":{`, `"routes":{"wolfs_ford":5,`),
      whole.replace(`"taught":{`, `"taught":{"honey_mouth":5,`),
      whole.replace(`"taught":`, `"own":{"x":5},"taught":`),
    )
  )
  for word in ["FLOWS", ""] {
    expect notices(tab) == [] and my_words(tab) == ["RE"]
    tab.click("Choose a river")
    expect tab.texts(css("#river-1 small, #river-2 small"))
      == ["5 seats · par 7", "5 seats · par 7 · best 7"]
    tab.click("Close")
    if word.is_empty() { break }
    carry(tab, word)
    tab.reload()
  }

  expect log(tab) == "FLOWS"
  choose_river(tab, 7)
  expect log(tab) == "FROG"
}

test "the page says that a save can't be read, until it has saved again" {
  expect notices(open_tab("/", browser: "new")) == []
  cut_short = null_best[..null_best.size - 9]
  tab = open_with(cut_short)
  for _ in 0..2 {
    expect river_title(tab) == "Wolf’s Ford"
    expect notices(tab) == ["Your saved progress couldn't be read."]
    tab.reload()
  }

  carry(tab, "FLOWS")
  tab.reload()
  expect log(tab) == "FLOWS" and notices(tab) == []
  expect tab.stored(:local, "progress.unread") == cut_short
}
