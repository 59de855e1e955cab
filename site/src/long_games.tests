// Games that have wandered far past par.
import json
import test_tabs { open_tab }
import ./given_saves { open_with_old_save }
import ./player { carry, choose_river, log, picture, score }

with test_tabs

test "25 crossings come back after a reload, and can all be undone" {
  set_time_limit(120s)
  tab = open_tab("/")
  carry(tab, "FLOWS ".repeat(25))
  tab.reload()
  expect score(tab)[0] == "25" and tab.is_visible("Row back")
  expect picture(tab).starts_with("FLOWS||")

  for _ in 0..25 { tab.click("Undo") }
  expect score(tab)[0] == "0" and picture(tab) == "||FLOWERBASKET" and tab.is_disabled("Undo")
}

// Three words are each rowed over and back in turn, so a crossing that's lost or moved shows.
fn wandering(size: Int) -> List<Text> {
  words: List<Text> = ["FLOWS", "OF", "BALK"]
  List.filled_by(size, crossing => words[crossing / 2 % 3])
}

// The replay is proved, so this is for the page's part: what it saves, and what it passes on.
test "a game of thousands of crossings outlasts a reload, and a visit to another river" {
  set_time_limit(120s)
  route = wandering(2501)
  tab = open_with_old_save(`{"routes":{"wolfs_ford":` + json.encode(route[..2500].list()) + "}}")
  carry(tab, route[2500])
  tab.reload()
  expect log(tab) == route.join(" ")
  choose_river(tab, 2)
  expect score(tab)[0] == "0"
  choose_river(tab, 1)
  expect log(tab) == route.join(" ") and score(tab)[0] == "2501"
}
