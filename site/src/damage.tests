// Saves that are damaged, in one value or all through.
import test_tabs { BrowserTab, css, open_tab }
import ./given_saves { office, open_with_keys, open_with_old_save }
import ./player { card, carry, choose_river, log, my_words, notices, picture, river_title }

with test_tabs

// These two are in an earlier version's form.
const whole = `{"river":"wolfs_ford","routes":{"candle_brook":["FROG"]},"bests":{"tinder_creek":7},"taught":{"wolfs_ford":{"words":["RE"],"last_par":7}}}`
const null_best = whole.replace(`"tinder_creek":7`, `"tinder_creek":7,"wolfs_ford":null`)

test "a damaged best, game, word list or river is all that's left out" {
  set_time_limit(120s)
  tab = open_with_old_save(
    each(
      null_best,
      whole.replace(`"routes":{`, `"routes":{"wolfs_ford":5,`),
      whole.replace(`"taught":{`, `"taught":{"honey_mouth":5,`),
      whole.replace(`"taught":`, `"own":{"x":5},"taught":`),
    )
  )
  for word in ["FLOWS", ""] {
    expect notices(tab) == [] and my_words(tab) == ["RE"]
    tab.click("Choose a river")
    expect card(tab, 1) == "5 seats · par 7" and card(tab, 2) == "5 seats · par 7 · best 7"
    tab.click("Close")
    if word.is_empty() { break }
    carry(tab, word)
    tab.reload()
    expect log(tab) == "FLOWS"
    tab.click("Restart")
  }

  choose_river(tab, 7)
  expect log(tab) == "FROG"
}

test "the page says that a save can't be read, until it has saved again" {
  expect notices(open_tab("/", browser: "new")) == []
  cut_short = null_best[..null_best.size - 9]
  tab = open_with_old_save(cut_short)
  for _ in 0..2 {
    expect river_title(tab) == "Wolf’s Ford"
    expect notices(tab) == ["Your saved progress couldn't be read."]
    tab.reload()
  }

  carry(tab, "FLOWS")
  tab.reload()
  expect log(tab) == "FLOWS" and notices(tab) == []
  expect tab.stored(:local, "progress.unread") == cut_short
}

// This has each kind of value that an earlier version's save can have. Each is between two marks,
// such as <a and a>.
const marked = `{"river":<a"candle_brook"a>,"routes":<b{"candle_brook":<c[<d"FROG"d>,<e"OF"e>]c>,"`
  + office
  + `":<f["TIKI"]f>}b>,"bests":<g{"honey_mouth":<h9h>,"`
  + office
  + `":<i11i>}g>,"own":<j{"`
  + office
  + `":<k{"entries":<l{"letters":<m"TICKET OFFICE"m>,"seats":<n5n>,"troubles":<o["ICE"]o>}l>,"last_par":<p9p>}k>}j>,`
  + `"taught":<q{"honey_mouth":<r{"words":<s[<t"EE"t>,<u"EL"u>]s>,"last_par":<v9v>}r>}q>}`

// All that the page shows of that save, each with the values that it rests on.
const facts: List<(Text, Text)> = [
  ("opens on Candle Brook", "a"),
  ("Candle Brook: crossing FROG", "bcd"),
  ("Candle Brook: crossing OF", "bcde"),
  ("Honey Mouth: par 9", "qrsu"),
  ("Honey Mouth: best 9", "ghqrsu"),
  ("Honey Mouth: word EE", "qrst"),
  ("Honey Mouth: word EL", "qrsu"),
  ("TICKET OFFICE: par 9", "jklmno"),
  ("TICKET OFFICE: best 11", "gijklmno"),
  ("TICKET OFFICE: crossing TIKI", "bfjklmno"),
]

fn damaged(mark: Str, junk: Str) -> Text {
  (before, rest) = marked.cut_text("<{mark}")
  var save = before + junk + ((rest else "").cut_text("{mark}>").1 else panic("it isn't marked"))
  for other in "abcdefghijklmnopqrstuv".chars {
    save = save.replace("<{other}", "").replace("{other}>", "")
  }

  save
}

// Reads each card before its river is opened, since that would correct its par.
fn shown(tab: BrowserTab) -> List<Text> {
  var found: List<Text> = ["opens on {river_title(tab)}"]
  for button in ["#river-7", "#river-11", "#own-1"] {
    tab.click("Choose a river")
    [figures] = tab.texts(css("{button} small")) else {
      tab.click("Close")
      continue
    }

    tab.click(css(button))
    parts = figures.split_text(" · ").map(part => Text(part))
      + log(tab).words().map(word => "crossing {word}")
      + my_words(tab).map(word => "word {word}")
    found.append(parts.map(part => "{river_title(tab)}: {part}"))
  }

  found
}

test "whichever value is damaged, the page shows all that doesn't rest on it, and keeps it" {
  set_time_limit(5m)
  at = each(0..22)
  mark = "{Char(u8('a' + at))}"
  tab = open_with_old_save(damaged(mark, ["null", "true", "1.5", "[[]]"][at % 4]))
  expected = facts.filter(((_, marks)) => not marks.contains(mark)).map(((fact, _)) => fact)
  for _ in 0..2 {
    found = shown(tab)
    expect notices(tab) == []
    expect facts.map(((fact, _)) => fact).filter(fact => found.has(fact)) == expected
    choose_river(tab, if mark == "a" { 1 } else { 7 })
    tab.reload()
  }
}

test "a damaged value in one river's own text is all that's left out" {
  set_time_limit(120s)
  text = `{"route":["TIKI"],"best":11,"own":{"entries":{"letters":"TICKET OFFICE","seats":5,"troubles":["ICE"]},"last_par":9,"number":1},"taught":{"words":["KIT","IKT"],"last_par":9}}`
  (value, lost) = each(
    (`["TIKI"]`, "crossing TIKI"),
    ("11", "best 11"),
    (`"IKT"`, "word IKT"),
    (":9", ""),
    (":1}", ""),
  )
  junk = if value.starts_with(":") { ":true" + value[2..] } else { "true" }
  tab = open_with_keys([("progress/{office}", text.replace(value, junk))])
  expected = ["5 seats", "par 9", "best 11", "crossing TIKI", "word IKT", "word KIT"]
  expect notices(tab) == []
  expect shown(tab).filter_map(fact => fact.strip_prefix("TICKET OFFICE: "))
    == expected.filter(fact => fact != lost)
}

test "if one river can't be read at all, the page says so once, and the others are whole" {
  tab = open_tab("/")
  carry(tab, "FLOWS")
  tab.store(:local, "progress/candle_brook", `{"route":["FR`)
  tab.reload()
  expect notices(tab) == ["Some of your saved progress couldn't be read."] and log(tab) == "FLOWS"
  carry(tab, "SO")
  tab.reload()
  expect notices(tab) == [] and log(tab) == "FLOWS SO"
  expect tab.stored(:local, "progress.unread/candle_brook") == `{"route":["FR`
}

test "two texts that can't be read bring one notice, and each is set aside at the next change" {
  tab = open_with_keys([
    ("progress", `{"river":"tinder_cr`),
    ("progress/candle_brook", `{"route":["FR`),
    ("progress/tinder_creek", `{"route":["FLOWS"],"best":9}`),
  ])
  expect river_title(tab) == "Wolf’s Ford"
  expect notices(tab) == ["Some of your saved progress couldn't be read."]

  choose_river(tab, 7)
  carry(tab, "FROG")
  tab.reload()
  expect log(tab) == "FROG" and notices(tab) == []
  tab.click("Choose a river")
  expect card(tab, 2) == "5 seats · par 7 · best 9"
  expect tab.stored(:local, "progress.unread") == `{"river":"tinder_cr`
  expect tab.stored(:local, "progress.unread/candle_brook") == `{"route":["FR`
}

test "a save that can't be read starts a new game, which is saved" {
  tab = open_with_old_save(each(`{"river":"tinder_cr`, `{"routes":{"wolfs_ford":7}}`, "null"))
  expect picture(tab) == "||FLOWERBASKET"
  carry(tab, "FLOWS")
  tab.reload()
  expect log(tab) == "FLOWS"
}
