import ./attempt { launched }
import ./hints { way_on }
import ./plan { Entries }
import ./rivers { par_route }
import ./stored { Stored }
import ./trip { Trip }

expect [7, 9, 11, 41].map(crossings => stars_for(crossings, 7)) == [3, 2, 1, 1]

// Wins Wolf's Ford, after rowing one word there and back this many times.
fn win_after(detours: Int) -> Attempt {
  route = "AFT AFT ".repeat(detours) + par_route
  Trip.resume(Attempt(:wolfs_ford), route.words().map(word => Text(word))).attempt
}

fn save(edit progress: Progress, attempt: Attempt) {
  progress.record(attempt, progress.route(attempt.river))
}

test "only a win sets a best, and only a better win replaces it" {
  var progress = Progress()
  save(edit progress, Trip.resume(Attempt(:wolfs_ford), ["FLOWS", "SO"]).attempt)
  expect progress.best(:classic(:wolfs_ford)) is none and progress.stars(:classic(:wolfs_ford)) == 0
  save(edit progress, win_after(1))
  save(edit progress, win_after(2))
  expect progress.best(:classic(:wolfs_ford)) == 9
    and progress.best(:classic(:tinder_creek)) is none
  save(edit progress, win_after(0))
  expect progress.best(:classic(:wolfs_ford)) == 7 and progress.stars(:classic(:wolfs_ford)) == 3
}

test "moving on to another river keeps the last one's route and best" {
  var progress = Progress()
  save(edit progress, win_after(1))
  save(edit progress, Attempt(:tinder_creek))
  expect progress.current() == :classic(:tinder_creek)
  expect progress.route(:classic(:wolfs_ford)).size == 9
    and progress.best(:classic(:wolfs_ford)) == 9
}

// Writes each river's text, and reads them all back.
fn reloaded(progress: Progress) -> Progress {
  stored = Stored(Progress())
  texts = progress.saves.filter_map((name, it) => (copy name, try stored.text_for(name, it)))
  stored.with_texts(none, progress.river, Map.of_pairs(texts)).progress
}

fn titles(rivers: [River]) -> List<Text> { rivers.map(river => river.title()) }

test "own rivers are kept once each, oldest first, and lead from one to the next" {
  var progress = Progress()
  progress.keep(launched("TICKET OFFICE", 5, "ICE"))
  progress.keep(launched("SECRET LETTER", 5, "EEL"))
  progress.keep(launched("OFFICE TICKET", 5, "ICE"))
  progress.keep(launched("BASKET FLOWER", 5, "WOLF"))
  progress.keep(launched("EERIE ICICLES", 5, "EEL"))
  read_back = reloaded(progress)
  rivers = read_back.own_rivers()
  expect titles(rivers) == ["TICKET OFFICE", "SECRET LETTER", "EERIE ICICLES"]
  expect rivers.filter_map(river => read_back.par(river)) == [9, 9, 7]
  expect titles(rivers.map(river => progress.after(river)[0]))
    == ["SECRET LETTER", "EERIE ICICLES", "Wolf’s Ford"]
  expect titles(progress.after(:classic(:last_crossing))) == ["Wolf’s Ford"]
}

test "recording a game doesn't put its river on the chart" {
  var progress = Progress()
  save(edit progress, Trip.resume(launched("TICKET OFFICE", 5, "ICE"), ["TIKI"]).attempt)
  expect progress == Progress()
}

test "a damaged own river is left off the chart, and the rest are kept" {
  (name, letters, seats, trouble) = each(
    ("EEEECLRRSTTT/4/EEL", "SECRET LETTER", 4, "EEL"),
    ("CEEEELRRSTTT/6/EEL", "SECRET LETTER", 6, "EEL"),
    ("CEEEELRRSTTT/4/EEL", "SECRET", 4, "EEL"),
    ("CEEEELRRSTTT/4/ELF", "SECRET LETTER", 4, "ELF"),
    ("ABEEFKLORSTW/5/WOLF", "FLOWER BASKET", 5, "WOLF"),
    ("wolfs_ford", "SECRET LETTER", 4, "EEL"),
  )
  var progress = Progress(name)
  entries = Entries { letters, seats, troubles: [trouble] }
  progress.saves[name] = RiverSave { own: Kept { entries } }
  progress.keep(launched("TICKET OFFICE", 5, "ICE"))
  read_back = reloaded(progress)
  expect titles(read_back.own_rivers()) == ["TICKET OFFICE"]
  expect read_back.current() == :classic(:wolfs_ford)
}

// An edited save can give an own river any last par.
expect stars_for(Int.min_value() + 1, Int.min_value()) == 2

test "removing a river takes its game and best, and leaves the others in their order" {
  rivers = ["TICKET OFFICE", "EERIE ICICLES", "BRIGHT COMETS"].map(it => launched(it, 5, "ICE"))
  gone = each(0..3)
  var with_it = Progress(), without_it = Progress()
  for i, start in rivers {
    won = Trip.resume(start, way_on(start) else panic("there's no hint")).attempt
    with_it.keep(won)
    save(edit with_it, won)
    expect with_it.best(won.river) == won.par
    if i != gone {
      without_it.keep(won)
      save(edit without_it, won)
    }
  }

  :own(plan) = rivers[gone].river else panic("it's one of the twelve")
  with_it.remove(plan)
  expect with_it.own_rivers() == without_it.own_rivers()
  games = [with_it, without_it].map(it => it.saves.map((name, s) => (copy name, s.route, s.best)))
  expect games[0] == games[1]
}

fn won_with(river: River, added: [Text]) -> Attempt {
  start = Attempt.open(river, added) else panic("it can't be crossed")
  Trip.resume(start, way_on(start) else panic("there's no hint")).attempt
}

test "a word is added once, to its own river, and only removing that deletes it" {
  (office, icicles) = (launched("TICKET OFFICE", 5, "ICE"), launched("EERIE ICICLES", 5, "ICE"))
  var progress = Progress()
  for attempt in [office, icicles] { progress.keep(attempt) }
  for word in ["TI", "OI", "TI"] { progress.record_word(office.river, word) }
  progress.record_word(icicles.river, "RE")
  progress.record_word(:classic(:wolfs_ford), "KOLA")
  progress = reloaded(progress)
  rivers = [office.river, icicles.river, :classic(:wolfs_ford), :classic(:tinder_creek)]
  expect rivers.map(river => progress.added_words(river).join(" ")) == ["TI OI", "RE", "KOLA", ""]

  :own(plan) = office.river else panic("it's one of the twelve")
  progress.remove(plan)
  progress.record_word(office.river, "TI")
  progress.keep(office)
  expect rivers.map(river => progress.added_words(river).join(" ")) == ["", "RE", "KOLA", ""]
}

test "a best outlasts a fall in par, and a shorter win outlasts a tab that missed the word" {
  set_time_limit(120s)
  (river, word, before, after) = each(
    (River.classic(:honey_mouth), "EL", 11, 9),
    (launched("SECRET LETTER", 4, "EEL").river, "RE", 17, 11),
  )
  unaware = won_with(river, [])
  var progress = Progress()
  progress.keep(unaware)
  save(edit progress, unaware)
  progress.record_word(river, word)
  expect progress.best(river) == before and progress.stars(river) == 3

  aware = won_with(river, [word])
  save(edit progress, aware.afresh())
  expect progress.par(river) == after and progress.best(river) == before
  expect progress.stars(river) == if before == after + 2 { 2 } else { 1 }

  save(edit progress, aware)
  save(edit progress, unaware)
  expect progress.par(river) == after and progress.best(river) == after
  expect progress.added_words(river) == [word] and progress.stars(river) == 3
}
