// Plays the page, and reads it back, as a person would.
import test_tabs { BoundingBox, BrowserTab, css, open_tab, wait }

fn tile(number: Int) -> Text { css("#tile-{number}") }

fn tiles() -> List<Int> { List.filled_by(12, number => number) }

// Taps a tile on the ferryman's bank for each letter of the word.
pub fn load(tab: BrowserTab, word: Str) {
  for letter in word.chars {
    number =
      tiles().first_where(number => { tab.texts(css("#tile-{number}.resting")) == ["{letter}"] })
    tab.click(tile(number else panic("no {letter} is in reach")))
  }
}

pub fn row(tab: BrowserTab) { tab.click(css("#row")) }

pub fn type_word(tab: BrowserTab, word: Str) {
  for letter in word.lower_ascii().chars { tab.press("{letter}") }
}

// Types and carries each word in turn, and waits for the boat to stop.
pub fn carry(tab: BrowserTab, words: Str) {
  for word in words.words() {
    type_word(tab, word)
    tab.press("enter")
    wait(2s)
  }
}

pub fn remark(tab: BrowserTab) -> Text { tab.texts(css(".helm p")).join("") }

// The words in the log, as `carry` takes them.
pub fn log(tab: BrowserTab) -> Text { tab.texts(css(".logbook b")).join(" ") }

// What the page says about saving, without its buttons.
pub fn notices(tab: BrowserTab) -> List<Text> {
  tab.texts(css("[role=alert], [data-kind]")).map(text => "{text.cut_last('.').0}.")
}

// Where an element is drawn, as (y, x). Its style has "translate: Xpx Ypx".
pub fn place(tab: BrowserTab, target: Str) -> (Int, Int) {
  style = tab.attribute(target, "style") else panic("there's no style")
  numbers = (style.cut_text("translate:").1 else "").split_text("px").list()
  (
    numbers[1].trim().to_int() else panic("{style}"),
    numbers[0].trim().to_int() else panic("{style}"),
  )
}

// Reads the letters off the picture by where they're drawn, row by row and left to right, as
// "far bank | river | near bank".
pub fn picture(tab: BrowserTab) -> Text {
  drawn = tiles().map(number => (place(tab, tile(number)), tab.texts(tile(number))[0])).sorted()
  [(0, 290), (290, 600), (600, 770)]
    .map(((top, bottom)) => drawn.filter(it => top <= it.0.0 < bottom).map(it => it.1).join(""))
    .join("|")
}

pub fn choose_river(tab: BrowserTab, number: Int) {
  tab.click("Choose a river")
  tab.click(css("#river-{number}"))
}

// Reads some tiles' letters from left to right.
pub fn spelled_by(tab: BrowserTab, pose: Str) -> Text {
  tiles()
    .filter(number => tab.count(css("#tile-{number}.{pose}")) == 1)
    .sorted_by(number => place(tab, tile(number)).1)
    .map(number => tab.texts(tile(number))[0])
    .join("")
}

// Widths and heights: small phones both ways up, and short, narrow and large windows.
pub const windows: List<(Int, Int)> = [
  (320, 568),
  (360, 640),
  (375, 553),
  (667, 375),
  (844, 390),
  (899, 700),
  (900, 340),
  (932, 430),
  (1280, 479),
  (1280, 480),
  (1280, 560),
  (1920, 1080),
]

// Layout is in fractions of a pixel, so a box may stick out by less than one.
pub fn is_inside(inner: BoundingBox, outer: BoundingBox) -> Bool {
  inner.x > outer.x - 1.0
    and inner.y > outer.y - 1.0
    and inner.x + inner.width < outer.x + outer.width + 1.0
    and inner.y + inner.height < outer.y + outer.height + 1.0
}

// Opens the form for making a river, and fills it in.
pub fn fill_in(tab: BrowserTab, letters: Str, seats: Int, troubles: Str) {
  tab.click("Choose a river")
  tab.click("Make a river")
  tab.type("Letters", letters)
  tab.click("{seats} seats")
  for trouble in troubles.words() { tab.click(trouble) }
}

pub fn press_launch(tab: BrowserTab) {
  tab.click("Launch")
  wait(1s)
}

pub fn launch(tab: BrowserTab, letters: Str, seats: Int, troubles: Str) {
  fill_in(tab, letters, seats, troubles)
  press_launch(tab)
}

pub fn river_title(tab: BrowserTab) -> Text { tab.texts(css(".picker b")).join("") }

// The crossings so far, and par.
pub fn score(tab: BrowserTab) -> List<Text> { tab.texts(css(".score dd")) }

pub fn refusal(tab: BrowserTab) -> List<Text> { tab.texts(css("dialog [role=alert]")) }

// The seats, par and best on the card of one of the twelve. The chart has to be open.
pub fn card(tab: BrowserTab, number: Int) -> Text {
  tab.texts(css("#river-{number} small")).join("")
}

// Opens the link that's being shown, in a tab of this browser.
pub fn open_shown_link(tab: BrowserTab, browser: Str) -> BrowserTab {
  opened = open_tab("/?" + (tab.texts(css(".address"))[0].cut('?').1 else ""), browser: browser)
  wait(1s)
  opened
}

// Looks at the chart, and reads each card under My rivers.
pub fn my_rivers(tab: BrowserTab) -> List<Text> {
  tab.click("Choose a river")
  (titles, facts) = (tab.texts(css(".own b")), tab.texts(css(".own small")))
  tab.click("Close")
  List.filled_by(titles.size, i => "{titles[i]}: {facts[i]}")
}

pub fn remove(tab: BrowserTab, title: Str, answer: Str) {
  tab.click("Choose a river")
  tab.click("Remove {title}")
  tab.click(css("dialog.confirm button", text: answer))
  tab.click("Close")
}

// Follows the hints to the end.
pub fn win(tab: BrowserTab) {
  while tab.count(css(".victory")) == 0 {
    tab.press("?")
    tab.press("?")
    tab.press("enter")
    wait(2s)
  }
}

// Words has to be open.
pub fn submit_word(tab: BrowserTab, typed: Str) {
  tab.type("Add a word", typed)
  tab.click("Add")
}

pub fn add_word(tab: BrowserTab, word: Str) {
  tab.click("Words")
  submit_word(tab, word)
  tab.click("Close")
}

// Looks at Words, and reads those that are marked as the player's.
pub fn my_words(tab: BrowserTab) -> List<Text> {
  tab.click("Words")
  listed = tab.texts(css(".words button"))
  tab.click("Close")
  listed.filter_map(label => label.strip_suffix(" mine").map(word => Text(word)))
}
