// Adding a word never changes a par, costs a star, or gives a friend another par than mine.
import random
import test_tabs { BrowserTab, css, open_tab, wait }
import ./given_saves { open_with_old_save, save_unheard, saved }
import ./player {
  add_word, card, choose_river, launch, my_words, notices, open_shown_link, refusal, score,
  submit_word, win,
}

with test_tabs

// Returns whether the word is accepted. If it isn't, that has to be for the sake of par.
fn offer(tab: BrowserTab, word: Str) -> Bool {
  before = saved(tab)
  tab.click("Words")
  submit_word(tab, word)
  is_accepted = refusal(tab) == []
  if is_accepted {
    expect tab.is_visible("{word} is added to this river.")
  } else {
    expect refusal(tab) == ["{word} would shorten par on this river."]
    expect tab.value("Add a word") == word and saved(tab) == before
  }

  tab.click("Close")
  is_accepted
}

// Copies the link, and returns what's said of it, and the par that a friend gets from it.
fn send(tab: BrowserTab) -> (Text, Text) {
  tab.click("Copy link")
  wait(1s)
  said = tab.texts(css("dialog [role=status]")).join(" ")
  friend = open_shown_link(tab, "friend")
  tab.click("Close")
  expect my_words(friend) == []
  (said, score(friend)[1])
}

const copied = "The link is copied. It has your river, and nothing of your game."

test "words that would shorten Honey Mouth's par are refused, and its three stars stay" {
  set_time_limit(120s)
  tab = open_tab("/")
  choose_river(tab, 11)
  win(tab)
  tab.click("Restart")
  expect not offer(tab, "EL") and not offer(tab, "LA") and offer(tab, "ACME")
  tab.reload()
  expect score(tab) == ["0", "11"] and my_words(tab) == ["ACME"]
  tab.click("Choose a river")
  expect card(tab, 11) == "4 seats · par 11 · best 11"
  expect tab.name_of(css("#river-11 .stars")) == "3 of 3 stars"
}

test "of two words that together would shorten par, the second is refused" {
  (first, second) = each(("EL", "CO"), ("CO", "EL"))
  tab = open_tab("/")
  choose_river(tab, 12)
  expect offer(tab, first) and not offer(tab, second) and score(tab) == ["0", "9"]
}

test "a word is checked against one that its tab had missed" {
  tab = open_tab("/")
  choose_river(tab, 12)
  save_unheard(tab, "last_crossing", `{"taught":{"words":["EL"],"last_par":9}}`)
  expect not offer(tab, "CO") and score(tab) == ["0", "9"] and my_words(tab) == ["EL"]
}

test "a word that's waiting is taken back if it would shorten par along with one that's saved" {
  set_time_limit(120s)
  first = open_tab("/")
  choose_river(first, 12)
  second = open_tab("/")
  first.set_storage_full(true)
  for word in ["CO", "WWFFC"] { add_word(first, word) }
  first.click("Dismiss")
  first.set_storage_full(false)
  add_word(second, "EL")
  expect notices(first)
    == ["CO is taken back. With a word that another tab has added, it would shorten par."]

  choose_river(first, 12)
  for tab in [first, second] {
    expect score(tab) == ["0", "9"] and my_words(tab) == ["WWFFC", "EL"]
  }
}

test "a link gives my friend the same par, though I've added a word" {
  set_time_limit(120s)
  tab = open_tab("/")
  launch(tab, "SECRET LETTER", 4, "EEL")
  expect not offer(tab, "RE") and offer(tab, "CELT")
  expect score(tab) == ["0", "17"] and send(tab) == (copied, "17")
}

test "a word from an earlier version still lowers par, and Copy link says what my friend's is" {
  set_time_limit(120s)
  tab = open_with_old_save(
    `{"river":"CEEEELRRSTTT/4/EEL","routes":{"CEEEELRRSTTT/4/EEL":[]},"bests":{},"own":{"CEEEELRRSTTT/4/EEL":{"entries":{"letters":"SECRET LETTER","seats":4,"troubles":["EEL"]},"last_par":17}},"taught":{"CEEEELRRSTTT/4/EEL":{"words":["RE"],"last_par":11}}}`
  )
  warned = "{copied} Your added words make your par 11, but your friend’s par will be 17."
  expect my_words(tab) == ["RE"] and score(tab) == ["0", "11"] and send(tab) == (warned, "17")
  expect not offer(tab, "EL") and offer(tab, "CELT")
  tab.reload()
  expect my_words(tab) == ["CELT", "RE"] and score(tab) == ["0", "11"]

  choose_river(tab, 1)
  tab.click("Choose a river")
  tab.click("Copy link to SECRET LETTER")
  wait(1s)
  expect tab.texts(css("dialog [role=status]")).join(" ") == warned
}

// Short words are the likeliest to open a shorter way, and these rivers have the most room for one.
// A word that's waiting to be saved is one that the other tab can't know of.
test "whatever words two tabs add, with room to save them or without, par stays as it was" {
  set_time_limit(5m)
  (letters, seats, troubles, par) = each(
    ("MARBLECHEESE", 4, "BEAR BEES EEL", "11"),
    ("COFFEEWILLOW", 5, "EEL ICE WOLF", "9"),
    ("SECRETLETTER", 4, "EEL", "17"),
  )
  var rng = random.new(each(0..2))
  first = open_tab("/")
  launch(first, letters, seats, troubles)
  tabs = [first, open_tab("/")]
  for step in 0..8 {
    is_full = step < 6 and rng.below(3) > 0
    for tab in tabs { tab.set_storage_full(is_full) }
    add_word(tabs[step % 2], rng.sample(letters.bytes, 2).utf8_lossy())
    for tab in tabs { expect score(tab) == ["0", par] }
  }

  first.reload()
  expect score(first) == ["0", par]
  if first.is_visible("Copy link") { expect send(first) == (copied, par) }
}
