// Making a river.
import test_tabs { css, open_tab, wait }
import ./given_saves { saved }
import ./player {
  carry, fill_in, launch, my_rivers, picture, place, press_launch, refusal, remark, river_title,
  score, win,
}

with test_tabs

const secret_letter_in_17 =
  "LEER EEL LEER EEL LEST SET SETT SET TEES SET SECT ERR TREE LET TREE SET LEST"

test "a river is launched, played and kept, and launching it again just opens it" {
  set_time_limit(5m)
  tab = open_tab("/")
  launch(tab, "secret letter", 4, "EEL")
  expect picture(tab) == "||SECRETLETTER" and score(tab) == ["0", "17"]
  expect river_title(tab) == "SECRET LETTER" and tab.is_focused("Row across")
  carry(tab, "REST")
  expect tab.name_of(css(".apparition")) == "EEL appears"
  tab.click("Try again")
  carry(tab, secret_letter_in_17)
  expect tab.name_of(css(".victory .stars")) == "3 of 3 stars"

  tab.reload()
  expect my_rivers(tab) == ["SECRET LETTER: 4 seats · par 17 · best 17"]
  tab.click("Copy link")
  expect (tab.copied() else "").ends_with("/?letters=SECRET+LETTER&seats=4&troubles=EEL")
  tab.click("Close")
  tab.click("Choose a river")
  expect tab.is_visible("My rivers") and tab.is_visible("You have 0 of 36 stars.")
  expect tab.count(css("#own-1 .earned")) == 3 and tab.name_of(css("#own-1 .troubles > *")) == "EEL"
  tab.click(css("#river-2"))

  launch(tab, "LETTERSECRET", 4, "EEL")
  expect river_title(tab) == "SECRET LETTER" and score(tab) == ["17", "17"]
  launch(tab, "LETTERSECRET", 5, "EEL")
  expect picture(tab) == "||LETTERSECRET" and score(tab) == ["0", "9"]
  launch(tab, "basket flower", 5, "WOLF")
  expect river_title(tab) == "Wolf’s Ford" and picture(tab) == "||FLOWERBASKET"
  expect my_rivers(tab)
    == ["SECRET LETTER: 4 seats · par 17 · best 17", "LETTER SECRET: 5 seats · par 9"]
}

test "a river that can't be crossed is refused, with its entries kept and nothing saved" {
  set_time_limit(120s)
  tab = open_tab("/")
  launch(tab, "EERIE ICICLES", 5, "EEL ICE")
  expect tab.texts(css(".offered label")) == ["EEL", "ICE"]
  expect refusal(tab) == ["This river can’t be crossed."]
  expect tab.value("Letters") == "EERIE ICICLES" and tab.is_checked("5 seats")
  expect tab.is_checked("EEL") and tab.is_checked("ICE") and saved(tab) == []

  tab.click("EEL")
  expect refusal(tab) == []
  press_launch(tab)
  expect score(tab) == ["0", "9"] and tab.texts(css(".poster")) == ["ICE"]
  launch(tab, "EERIE ICICLES", 5, "EEL")
  expect score(tab) == ["0", "7"] and tab.texts(css(".poster")) == ["EEL"]

  launch(tab, "SUMMER BREEZE", 4, "BEES")
  expect refusal(tab) == ["This river can’t be crossed."]
  tab.click("5 seats")
  press_launch(tab)
  expect refusal(tab) == ["This river can’t be crossed."]
}

test "each wrong entry is refused with its own reason" {
  set_time_limit(120s)
  tab = open_tab("/")
  fill_in(tab, "", 5, "")
  for (letters, reason) in [
    ("SECRET LETTERS", "A river needs 12 letters, and this has 13."),
    ("SECRET LÉTTER", "“É” isn’t a letter from A to Z."),
    ("SILVER DRAGON", "These letters can’t spell any trouble."),
    ("GOLDEN TICKET", "A river needs at least one trouble."),
  ] {
    tab.type("Letters", letters)
    press_launch(tab)
    expect refusal(tab) == [reason] and tab.value("Letters") == letters
  }

  tab.type("Letters", "FARM GHOSTIES")
  expect tab.texts(css(".offered label")) == ["FIRE", "FOG", "GHOST", "GOAT", "RAT", "STORM"]
  for trouble in ["STORM", "RAT", "GOAT", "GHOST", "FOG", "FIRE"] { tab.click(trouble) }
  press_launch(tab)
  expect refusal(tab) == ["A river can have up to 5 troubles, and this has 6."]
  expect saved(tab) == []

  tab.click("RAT")
  press_launch(tab)
  expect river_title(tab) == "FARM GHOSTIES" and score(tab) == ["0", "7"]
  expect tab.texts(css(".poster")) == ["FIRE", "FOG", "GHOST", "GOAT", "STORM"]
  rows = [0, 3, 4, 11].map(tile => place(tab, css("#tile-{tile}")).0)
  expect rows[0] == rows[1] < rows[2] == rows[3]
}

test "a tick doesn't count once the letters can't spell its trouble" {
  tab = open_tab("/")
  fill_in(tab, "EERIE ICICLES", 5, "EEL ICE")
  tab.type("Letters", "TICKET OFFICE")
  tab.press("enter")
  wait(1s)
  expect river_title(tab) == "TICKET OFFICE" and tab.texts(css(".poster")) == ["ICE"]
}

test "the form says that it's solving, and closing or changing it drops the river" {
  set_time_limit(120s)
  tab = open_tab("/")
  fill_in(tab, "TICKET OFFICE", 5, "ICE")
  tab.click("Launch")
  expect tab.is_visible("Solving the river…")
  way_out = each("Close", "4 seats")
  tab.click(way_out)
  wait(10s)
  expect river_title(tab) == "Wolf’s Ford" and saved(tab) == []
}

test "a river with a great many words opens with its par, and has a hint" {
  tab = open_tab("/")
  launch(tab, "MODERN PLAITS", 5, "RAT STORM")
  expect score(tab) == ["0", "7"]
  tab.click("Hint")
  expect remark(tab).starts_with("You can finish in 7.")
}

test "ten surprises are ten new rivers, and each one's hints win in its par" {
  set_time_limit(10m)
  tab = open_tab("/")
  for _ in 0..10 {
    tab.click("Choose a river")
    tab.click("Make a river")
    tab.click("Surprise me")
    expect tab.is_visible("Finding a river…") and tab.is_disabled("Launch")
    wait(1s)
    (letters, troubles) = (tab.value("Letters"), tab.texts(css(".offered label:has(:checked)")))
    seats = if tab.is_checked("4 seats") { 4 } else { 5 }
    press_launch(tab)
    expect river_title(tab) == letters and tab.texts(css(".poster")) == troubles
    expect tab.count(css(".seat")) == seats and score(tab)[0] == "0"
    win(tab)
    expect score(tab)[0] == score(tab)[1]
  }

  expect my_rivers(tab).size == 10
}

test "the rules cover making and sending a river" {
  tab = open_tab("/")
  tab.click("Rules")
  for words in ["Make a river", "Surprise me", "My rivers", "Copy link"] {
    expect tab.has_text(css("dialog"), words)
  }
}
