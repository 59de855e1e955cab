import test_tabs { BrowserTab, css, open_tab, wait }
import ./player { carry, choose_river, load, picture, place, remark, row, spelled_by, type_word }
import ./rivers { Classic }

with test_tabs

// The trouble's feet are at the top edge of the row that has its W, which is tile 3.
fn stands_on_its_word(tab: BrowserTab) -> Bool {
  (y, _) = place(tab, css("#tile-3"))
  tab.attribute(css(".apparition"), "transform") == "translate(300 {y - 28})"
}

test "leaving WOLF's letters behind lines them up, and brings the wolf" {
  tab = open_tab("/")
  expect tab.texts(css(".poster")) == ["WOLF"] and tab.count(css(".apparition")) == 0
  carry(tab, "BAKER")
  expect tab.name_of(css(".apparition")) == "WOLF appears"
  expect remark(tab).starts_with("You left WOLF alone! A wolf gets up")
  expect picture(tab) == "|BAKER|TSEWOLF"
  expect stands_on_its_word(tab)
  expect tab.texts(css(".loose")) == ["WOLF"]
}

test "the far bank makes trouble too, and trying again puts everything back" {
  tab = open_tab("/")
  carry(tab, "FLOWS SO BOATS")
  before_mishap = picture(tab)
  carry(tab, "AT")
  expect tab.name_of(css(".apparition")) == "WOLF appears"
  expect stands_on_its_word(tab)
  tab.click("Try again")
  expect picture(tab) == before_mishap and tab.count(css(".apparition")) == 0
  expect tab.is_visible("Row back")
}

test "a mishap isn't given away early, and a double click doesn't skip it" {
  tab = open_tab("/")
  load(tab, "BAKER")
  row(tab)
  row(tab)
  expect remark(tab) == "Rowing BAKER to the far bank…" and not tab.is_visible("Try again")
  wait(2s)
  expect tab.is_visible("Try again")
  expect tab.count(css(".apparition")) == 1
}

test "a mishap on a return trip isn't given away early either" {
  tab = open_tab("/")
  carry(tab, "FLOWS SO BOATS")
  load(tab, "AT")
  row(tab)
  expect remark(tab) == "Rowing AT to the near bank…" and tab.count(css(".loose")) == 0
  wait(2s)
  expect tab.texts(css(".loose")) == ["WOLF"]
}

test "the wolf appears even if the word for the return trip is typed at once" {
  tab = open_tab("/")
  type_word(tab, "BAKER")
  tab.press("enter")
  wait(500ms)
  type_word(tab, "BE")
  wait(2s)
  expect remark(tab).starts_with("You left WOLF alone!") and picture(tab) == "|BAKER|TSEWOLF"
}

// All that a player might do to get on with the next crossing, believing that this one is safe.
type Haste = letter | tile | backspace | escape | hint | listed_word | enter

fn hurry(tab: BrowserTab, haste: Haste) {
  match haste {
    :letter => tab.press("e")
    :tile => tab.click(css("#tile-11"))
    :backspace | :escape | :enter => tab.press(haste.name)
    :hint => tab.press("?")
    :listed_word => {
      tab.click("Words")
      tab.click(css(".words button", text: "OF"))
    }
  }
}

test "nothing done in haste ends a mishap before it has been seen, and any of it does after" {
  set_time_limit(120s)
  haste = Haste.all[each(0..Haste.all.size)]
  tab = open_tab("/")
  type_word(tab, "BAKER")
  tab.press("enter")

  // The wolf appears after 1.1 s, and takes half a second to reach its full size.
  for pause in [100ms, 900ms, 200ms, 500ms] {
    wait(pause)
    hurry(tab, haste)
    expect tab.count(css(".apparition")) == 1 and picture(tab) == "|BAKER|TSEWOLF"
  }

  expect remark(tab).starts_with("You left WOLF alone!")
  wait(300ms)
  hurry(tab, haste)
  expect tab.count(css(".apparition")) == 0
}

test "tapping a tile ends a mishap, and loads nothing" {
  tab = open_tab("/")
  load(tab, "BAKER")
  row(tab)
  wait(2s)
  tab.click("W on the near bank")
  wait(2s)
  expect picture(tab) == "||FLOWERBASKET" and tab.count(css(".apparition")) == 0
}

test "when a bank can make several troubles, the first appears and the rest are named" {
  tab = open_tab("/")
  choose_river(tab, 10)
  carry(tab, "BED")
  expect tab.name_of(css(".apparition")) == "WOLF appears"
  expect remark(tab).ends_with("You left FIRE, CROW and ICE there too.")

  // BED took one of the two Es, so there's no EEL.
  expect tab.texts(css(".loose")) == ["WOLF", "FIRE", "CROW", "ICE"]
}

// For each trouble: a river, a first word that leaves just that trouble behind, a moving part that
// only its drawing has, and how its story starts. Only the wolf is the first on its river's list.
table staging(trouble: Trouble) -> (Int, Str, Str, Str) {
  :wolf  => (2, "RIDGE", "howl", "A wolf")
  :fire  => (2, "WOODS", "flicker", "The grass goes up in flames")
  :goat  => (4, "RHYME", "butt", "A goat")
  :bees  => (3, "TANGO", "buzz", "A swarm")
  :bear  => (11, "ELMS", "stamp", "A bear")
  :crow  => (5, "TAPE", "flap", "A crow")
  :ghost => (7, "WINE", "haunt", "A ghost")
  :storm => (4, "GRAVY", "bolt", "Thunder")
  :rat   => (9, "SING", "nibble", "A rat")
  :fog   => (6, "WHALE", "wisp", "Fog")
  :ice   => (12, "WELL", "glint", "The bank freezes")
  :eel   => (8, "TIARA", "wriggle", "An electric eel")
}

// The troubles whose drawings are inside this element.
fn drawn_in(tab: BrowserTab, selector: Str) -> List<Trouble> {
  Trouble.all.filter(trouble => tab.count(css("{selector} .{staging(trouble).2}")) > 0)
}

test "each trouble appears as itself, and acts out its own mishap" {
  set_time_limit(120s)
  trouble = Trouble.all[each(0..Trouble.all.size)]
  (river, word, _, story) = staging(trouble)
  tab = open_tab("/")
  choose_river(tab, river)
  expect tab.count(css(".scene.mishap-none")) == 1
  carry(tab, word)
  expect tab.name_of(css(".apparition")) == "{trouble.word} appears"
  expect drawn_in(tab, ".apparition") == [trouble]
  expect spelled_by(tab, "troubling") == trouble.word
  expect remark(tab).starts_with("You left {trouble.word} alone! {story}")
  expect tab.texts(css(".loose")) == [trouble.word] and drawn_in(tab, ".loose") == [trouble]

  // These two classes choose the light, and what befalls the other letters.
  expect tab.count(css(".scene.mishap-{trouble.name} .gloom-{trouble.name}")) == 1
}

test "the chart pictures each river's own troubles" {
  set_time_limit(120s)
  tab = open_tab("/")
  tab.click("Choose a river")
  for i, river in Classic.all {
    expect drawn_in(tab, "#river-{i + 1}") == Trouble.all.filter(it => river.troubles.has(it))
  }
}
