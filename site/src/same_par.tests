// Adding a word never changes a par, costs a star, or gives a friend another par than mine.
import test_tabs { BrowserTab, css, open_tab, wait }
import ./player { add_word, choose_river, launch, my_words, open_with, refusal, score, win }

with test_tabs

// Returns whether the word is accepted. If it isn't, that has to be for the sake of par.
fn offer(tab: BrowserTab, word: Str) -> Bool {
  before = player.saved(tab)
  tab.click("Words")
  add_word(tab, word)
  is_accepted = refusal(tab) == []
  if is_accepted {
    expect tab.is_visible("{word} is added to this river.")
  } else {
    expect refusal(tab) == ["{word} would shorten par on this river."]
    expect tab.value("Add a word") == word and player.saved(tab) == before
  }

  tab.click("Close")
  is_accepted
}

// Copies the link, and returns what's said of it, and the par that a friend gets from it.
fn send(tab: BrowserTab) -> (Text, Text) {
  tab.click("Copy link")
  wait(1s)
  said = tab.texts(css("dialog [role=status]")).join(" ")
  friend = open_tab("/?" + (tab.texts(css(".address"))[0].cut('?').1 else ""), browser: "friend")
  wait(1s)
  tab.click("Close")
  expect my_words(friend) == []
  (said, score(friend)[1])
}

const copied = "The link is copied. It has your river, and nothing of your game."

test "words that would shorten Honey Mouth's par are refused, and its three stars stay" {
  set_time_limit(120s)
  tab = open_tab("/")
  choose_river(tab, 11)
  win(tab)
  tab.click("Restart")
  expect not offer(tab, "EL") and not offer(tab, "LA") and offer(tab, "ACME")
  tab.reload()
  expect score(tab) == ["0", "11"] and my_words(tab) == ["ACME"]
  tab.click("Choose a river")
  expect tab.texts(css("#river-11 small")) == ["4 seats · par 11 · best 11"]
  expect tab.name_of(css("#river-11 .stars")) == "3 of 3 stars"
}

test "of two words that together would shorten par, the second is refused" {
  (first, second) = each(("EL", "CO"), ("CO", "EL"))
  tab = open_tab("/")
  choose_river(tab, 12)
  expect offer(tab, first) and not offer(tab, second) and score(tab) == ["0", "9"]
}

test "a link gives my friend the same par, though I've added a word" {
  set_time_limit(120s)
  tab = open_tab("/")
  launch(tab, "SECRET LETTER", 4, "EEL")
  expect not offer(tab, "RE") and offer(tab, "CELT")
  expect score(tab) == ["0", "17"] and send(tab) == (copied, "17")
}

test "a word from an earlier version still lowers par, and Copy link says what my friend's is" {
  set_time_limit(120s)
  tab = open_with(
    `{"river":"CEEEELRRSTTT/4/EEL","routes":{"CEEEELRRSTTT/4/EEL":[]},"bests":{},"own":{"CEEEELRRSTTT/4/EEL":{"entries":{"letters":"SECRET LETTER","seats":4,"troubles":["EEL"]},"last_par":17}},"taught":{"CEEEELRRSTTT/4/EEL":{"words":["RE"],"last_par":11}}}`
  )
  warned = "{copied} Your added words make your par 11, but your friend’s par will be 17."
  expect my_words(tab) == ["RE"] and score(tab) == ["0", "11"] and send(tab) == (warned, "17")
  expect not offer(tab, "EL") and offer(tab, "CELT")
  tab.reload()
  expect my_words(tab) == ["CELT", "RE"] and score(tab) == ["0", "11"]

  choose_river(tab, 1)
  tab.click("Choose a river")
  tab.click("Copy link to SECRET LETTER")
  wait(1s)
  expect tab.texts(css("dialog [role=status]")).join(" ") == warned
}
