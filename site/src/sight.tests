// The puzzle is in comparing one bank with the other, so the whole game has to be in sight at once.
import json
import test_tabs { BoundingBox, BrowserTab, css, open_tab, wait }
import ./given_saves { open_with_keys }
import ./player { carry, choose_river, is_inside, launch, load, picture, row, score, windows }
import ./rivers { Classic, par_route }
import ./trouble { Trouble }

with test_tabs

const small_phones: List<(Int, Int)> = [(844, 390), (667, 375), (375, 553), (320, 568)]

// All that's drawn over the picture.
const panels = "header, .picker, .score, .posted section, .helm, .tools, .logbook, .victory"

// Sets the window's size, and expects all that the player needs to be in it, with nothing over it.
fn expect_in_sight(tab: BrowserTab, size: (Int, Int)) {
  tab.resize(size.0, size.1)
  window = BoundingBox { x: 0.0, y: 0.0, width: F64(size.0), height: F64(size.1) }
  expect not tab.overflows_horizontally(css("html"))

  covers = tab.bounding_boxes(css(panels))
  pieces = tab.bounding_boxes(css(".tile, .boat, .apparition"))
  expect pieces.size >= 13
  hidden = pieces.filter(it => not is_inside(it, window) or covers.any(cover => cover.overlaps(it)))
  expect hidden.map(piece => (size, piece)) == []

  // Each of these is on a panel of its own, and under no other. The title shows that nothing has
  // scrolled.
  labels = tab.bounding_boxes(css("h1, .poster b, .helm p, #row, .victory > *"))
  unclear = labels.filter(label => {
    panel = covers.filter(cover => cover.overlaps(label))
    not (is_inside(label, window) and panel.size == 1 and is_inside(label, panel[0]))
  })

  expect unclear.map(label => (size, label)) == []

  if small_phones.has(size) {
    for face in tab.bounding_boxes(css(".tile:not(.fleeing) .face")) { expect face.width >= 22.0 }
  }
}

fn open_at(size: (Int, Int)) -> BrowserTab {
  tab = open_tab("/")
  tab.resize(size.0, size.1)
  tab
}

test "a small phone shows the whole game, before the first crossing and after it" {
  set_time_limit(120s)
  size = small_phones[each(0..small_phones.size)]
  tab = open_at(size)
  expect_in_sight(tab, size)
  load(tab, "FLOWS")
  row(tab)
  wait(2s)
  expect score(tab) == ["1", "7"]
  expect_in_sight(tab, size)
}

test "a phone on its side shows the wolf on the near bank" {
  tab = open_at((844, 390))
  carry(tab, "BAKER")
  expect tab.name_of(css(".apparition")) == "WOLF appears" and tab.is_visible("Try again")
  expect picture(tab) == "|BAKER|TSEWOLF"
  expect_in_sight(tab, (844, 390))
}

test "a phone on its side shows the wolf on the far bank, and the letters on the near one" {
  tab = open_at((667, 375))
  carry(tab, "FLOWS SO BOATS AT")
  expect tab.name_of(css(".apparition")) == "WOLF appears"
  expect picture(tab) == "BSWOLF|AT|ERKE" and score(tab) == ["3", "7"]
  expect_in_sight(tab, (667, 375))
}

test "a small phone shows the busiest river's five posters, with the lookout on" {
  tab = open_tab("/")
  tab.click("Lookout")
  choose_river(tab, 10)
  expect_in_sight(tab, each((667, 375), (320, 568)))
  expect tab.texts(css(".poster b")) == ["WOLF", "FIRE", "CROW", "ICE", "EEL"]
  words = tab.bounding_boxes(css(".poster b"))
  for i, poster in tab.bounding_boxes(css(".poster")) { expect is_inside(words[i], poster) }
}

// Opens a saved game of all but the last word, and rows that. A mishap's animations never end, so
// motion is turned off, and everything is measured where it stands.
fn open_after(river: Classic, words: Str) -> BrowserTab {
  route = words.words().map(word => Text(word))
  tab = open_with_keys([
    ("lookout", "true"),
    ("progress.river", river.name),
    ("progress/{river.name}", json.fill(`{"route":?}`, route[..route.size - 1].list())),
  ])
  tab.set_reduced_motion(true)
  carry(tab, route[route.size - 1])
  tab
}

// The first word that brings the longest remark on each river, and sends the most tiles running.
const worst_starts = "AS DO NO YE BE EH IN PA AN BE EH LO"

test "in every window, each river is in sight in its worst mishap, and at rest" {
  set_time_limit(5m)
  i = each(0..Classic.all.size)
  tab = open_after(Classic.all[i], worst_starts.words().list()[i])
  expect tab.count(css(".apparition")) == 1
  for size in windows { expect_in_sight(tab, size) }
  tab.press("escape")
  for size in windows { expect_in_sight(tab, size) }
}

// A way to leave each trouble on the far bank, where it stands against the top of the picture.
table on_far_bank(trouble: Trouble) -> (Classic, Str) {
  :wolf  => (:bedlam_rapids, "CORE OR BELOW BE BRIEF BE")
  :fire  => (:tinder_creek, "FEW WE OILER LO")
  :goat  => (:clover_reach, "ABET AT GOAT BE")
  :bees  => (:clover_reach, "ABS AS TEASE AT")
  :bear  => (:rookery_bend, "AWE AW ABORT TO")
  :crow  => (:rookery_bend, "BRO OR COWER BE")
  :ghost => (:shiver_water, "AGES AS MOTHS ME")
  :storm => (:shiver_water, "AHEM AH SHORT EH")
  :rat   => (:rookery_bend, "TEARY YE")
  :fog   => (:misty_narrows, "HOE EH GIFT IT")
  :ice   => (:misty_narrows, "COG GO AGILE GAL")
  :eel   => (:bilge_channel, "ELATE AT")
}

test "in every window, each trouble is in sight on the far bank" {
  set_time_limit(5m)
  trouble = Trouble.all[each(0..Trouble.all.size)]
  (river, words) = on_far_bank(trouble)
  tab = open_after(river, words)
  expect tab.name_of(css(".apparition")) == "{trouble.word} appears"
  for size in windows { expect_in_sight(tab, size) }
}

test "in every window, the victory card leaves the tiles and the boat in sight" {
  set_time_limit(120s)
  tab = open_after(:wolfs_ford, each("", "OF OF ") + par_route)
  expect tab.count(css(".victory")) == 1
  for size in windows { expect_in_sight(tab, size) }
}

const layouts: [u8] = embed "../layouts.css"

// The sizes in pixels on both sides of each of the layouts' limits on "width" or on "height".
fn around_limits(dimension: Str) -> List<Int> {
  sizes = layouts.utf8_lossy().split_text("({dimension} ").list()[1..].flat_map(condition => {
    (comparison, some(limit)) = condition.cut(' ') else panic("{condition} has no limit")
    ems = limit.replace("max(", "").cut_text("em").0.to_float() else panic("{limit} isn't in ems")
    pixels = if comparison is "<=" | ">" { (ems * 16.0).floor() + 1.0 } else { (ems * 16.0).ceil() }
    above = pixels.to_int() else panic("{limit} is too large")
    [above - 1, above]
  })

  Set.of(sizes).keys().sorted()
}

expect [520, 521, 899, 900].all(width => around_limits("width").has(width))
expect around_limits("height").has(640)

fn is_supported(width: Int, height: Int) -> Bool {
  (width >= 320 and height >= 480) or (width >= 560 and height >= 340)
}

test "the whole game is in sight in the windows in between" {
  set_time_limit(5m)
  (river, words) =
    each((Classic.bedlam_rapids, "BE"), on_far_bank(:wolf), (Classic.wolfs_ford, par_route))
  tab = open_after(river, words)
  for width in around_limits("width") {
    for height in around_limits("height") + [400, 900] {
      if is_supported(width, height) { expect_in_sight(tab, (width, height)) }
    }
  }
}

fn expect_words_on_posters(tab: BrowserTab) {
  words = tab.bounding_boxes(css(".poster b"))
  for i, poster in tab.bounding_boxes(css(".poster")) { expect is_inside(words[i], poster) }
}

test "a small phone shows the whole of a river of my own, with five posters" {
  set_time_limit(120s)
  tab = open_tab("/")
  launch(tab, "FARM GHOSTIES", 5, "FIRE FOG GHOST GOAT STORM")
  for size in small_phones {
    expect_in_sight(tab, size)
    expect_words_on_posters(tab)
  }
}

// These have the longest remark that any river can have, the longest posters and a very wide name.
test "in every window, a river of my own is in sight in a mishap, and after a crossing" {
  set_time_limit(5m)
  (letters, troubles, mishap, safe) = each(
    ("MYFIREOG HSTA", "FIRE FOG GHOST GOAT RAT", "MY", "FROST"),
    ("CROW GHSTAMLF", "CROW GHOST GOAT STORM WOLF", "AM", "OF"),
    ("WMWMWM WMWRAT", "RAT", "", "AM"),
  )
  tab = open_tab("/")
  tab.set_reduced_motion(true)
  tab.click("Lookout")
  launch(tab, letters, 5, troubles)
  if not mishap.is_empty() {
    carry(tab, mishap)
    expect tab.count(css(".apparition")) == 1
    for size in windows + [(560, 340), (359, 480)] { expect_in_sight(tab, size) }
    tab.press("escape")
  }

  carry(tab, safe)
  for size in windows + [(560, 340), (359, 480)] {
    expect_in_sight(tab, size)
    expect_words_on_posters(tab)
    expect not tab.overflows_horizontally(css(".picker"))
    expect is_inside(tab.bounding_box(css(".logbook b")), tab.bounding_box(css(".logbook")))
  }
}
