// The game that README.md has a newcomer play.
import test_tabs { css, open_tab }
import ./player { carry, picture, river_title, score }

with test_tabs

const readme: [u8] = embed "../../README.md"

// The rows of its table: the word, which way the boat goes, and what's left behind.
fn crossings() -> List<List<Text>> {
  rows = readme.utf8_lossy().lines().filter(line => line.starts_with("| `"))
  rows.map(row => row.replace("`", "").split('|').list()[1..4].map(cell => Text(cell.trim())))
}

test "the README's first game goes as it says" {
  set_time_limit(120s)
  tab = open_tab("/")
  expect river_title(tab) == "Wolf’s Ford" and picture(tab) == "||FLOWERBASKET"
  carry(tab, "BAKER")
  expect tab.name_of(css(".apparition")) == "WOLF appears" and score(tab) == ["0", "7"]
  tab.click("Try again")

  for row in crossings() {
    [word, way, left] = row else panic("a row has three cells")
    expect tab.is_visible("Row {way}")
    carry(tab, word)
    bank = picture(tab).split('|').list()[if way == "across" { 2 } else { 0 }].bytes.sorted()
    expect bank == left.replace("nothing", "").replace(" ", "").bytes
  }

  expect tab.is_visible("Across in 7")
    and tab.is_visible("That’s par. Nobody could do it in fewer.")
  expect tab.name_of(css(".victory .stars")) == "3 of 3 stars"
  tab.click("Next river")
  expect river_title(tab) == "Tinder Creek"
}
