import test_tabs { BrowserTab, css, open_tab, wait }
import ./given_saves { saved }
import ./player {
  carry, choose_river, launch, log, my_rivers, picture, refusal, remark, river_title, score,
}

with test_tabs

fn follow(tab: BrowserTab, address: Str) {
  tab.visit(address)
  wait(1s)
}

test "a link opens its river by the form's rules, and only once" {
  set_time_limit(120s)
  tab = open_tab("/?letters=bright+com+ets&seats=5&troubles=storm,GHOST,ice,storm&par=3")
  wait(1s)
  expect river_title(tab) == "BRIGHT COMETS" and score(tab) == ["0", "7"] and tab.address() == "/"
  expect tab.texts(css(".poster")) == ["GHOST", "ICE", "STORM"] and tab.is_focused("Row across")
  carry(tab, "CITE")
  expect tab.name_of(css(".apparition")) == "GHOST appears"
  expect remark(tab).ends_with("You left STORM there too.")

  choose_river(tab, 2)
  tab.reload()
  wait(1s)
  expect river_title(tab) == "Tinder Creek"
  expect my_rivers(tab) == ["BRIGHT COMETS: 5 seats · par 7"]
}

test "a link that's wrong says why, and changes nothing" {
  set_time_limit(5m)
  tab = open_tab("/")
  choose_river(tab, 7)
  carry(tab, "FROG")
  before = saved(tab)
  for (query, reason) in [
    ("letters=LITTLE+BEETLE&seats=5&troubles=EEL", "This river can’t be crossed."),
    ("letters=SECRET+LETTER&seats=6&troubles=EEL", "The boat needs 4 seats or 5."),
    ("letters=SECRET+LETTER&seats=4&troubles=WOLF", "These letters can’t spell WOLF."),
    ("letters=SECRET+LETTER", "The boat needs 4 seats or 5."),
    ("letters=SECRET+LETTER&seats=4", "A river needs at least one trouble."),
    ("letters=BRIGHT+COMETS&seats=5&troubles=ICE,STO", "“STO” isn’t one of the twelve troubles."),
    ("letters=SECRET+L%C9TTER&seats=4&troubles=EEL", "“\u{FFFD}” isn’t a letter from A to Z."),
    ("seats=4&troubles=EEL", "A river needs 12 letters, and this has 0."),
  ] {
    follow(tab, "/?{query}")
    expect refusal(tab) == [reason] and tab.address() == "/"
    expect saved(tab) == before
    tab.click("Close")
    expect river_title(tab) == "Candle Brook" and log(tab) == "FROG"
  }

  expect my_rivers(tab) == []
}

test "a copied link gives a friend exactly my river, and none of my game" {
  set_time_limit(120s)
  mine = open_tab("/?from=a+friend#top")
  launch(mine, "farm ghosties", 4, "STORM FOG")
  carry(mine, "FORM")
  expect score(mine)[0] == "1"
  choose_river(mine, 1)
  mine.click("Choose a river")
  mine.click("Copy link to FARM GHOSTIES")
  link = mine.copied() else panic("nothing was copied")
  expect mine.texts(css(".address")) == [link] and link.starts_with("http")
  address = link[link.bytes.find_last('/') else 0..]
  expect address == "/?letters=FARM+GHOSTIES&seats=4&troubles=FOG,STORM"

  theirs = open_tab(address, browser: "friend")
  wait(1s)
  expect picture(theirs) == "||FARMGHOSTIES" and score(theirs) == ["0", "9"]
  expect theirs.texts(css(".poster")) == ["FOG", "STORM"] and theirs.count(css(".seat")) == 4

  // My own link just opens the game that I have.
  follow(mine, address)
  expect score(mine) == ["1", "9"] and my_rivers(mine) == my_rivers(theirs)
}

test "a link to one of the twelve opens it" {
  tab = open_tab("/?troubles=Ghost,wolf,fire&seats=4&letters=flowers%20night")
  wait(1s)
  expect river_title(tab) == "Candle Brook" and my_rivers(tab) == []
  expect not tab.is_visible("Copy link")
}

test "closing a link's dialog while it's solving drops the river" {
  tab = open_tab("/?letters=TICKET+OFFICE&seats=5&troubles=ICE")
  expect tab.is_visible("Solving the river…")
  tab.press("escape")
  wait(10s)
  expect river_title(tab) == "Wolf’s Ford" and saved(tab) == []
}

test "tabs that links opened each come back to their own river, until they leave it" {
  set_time_limit(120s)
  first = open_tab("/?letters=TICKET+OFFICE&seats=5&troubles=ICE")
  second = open_tab("/?letters=SECRET+LETTER&seats=4&troubles=EEL")
  wait(1s)
  for tab in [first, second] { tab.reload() }
  expect [first, second].map(river_title) == ["TICKET OFFICE", "SECRET LETTER"]

  choose_river(first, 2)
  for tab in [first, second] { tab.reload() }
  expect [first, second].map(river_title) == ["Tinder Creek", "SECRET LETTER"]
}
