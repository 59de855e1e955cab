import ./plan { Entries }
import ./river_save { Kept }

fn played(route: Str, best: Int?, words: Str) -> RiverSave {
  added = words.words().map(word => Text(word))
  RiverSave {
    route: route.words().map(word => Text(word)),
    best,
    own: Kept {
      entries: Entries { letters: "TICKET OFFICE", seats: 5, troubles: ["ICE"] },
      last_par: 9,
    },
    added: if added.is_empty() { none } else { Added { words: added, last_par: 9 } },
  }
}

fn on_office(save: RiverSave) -> Progress {
  Progress("", Map.of([save], it => (Text("CCEEFFIIKOTT/5/ICE"), copy it)))
}

fn expect_merged(earlier: RiverSave, mine: RiverSave, theirs: RiverSave, expected: RiverSave) {
  expect merged(on_office(earlier), on_office(mine), on_office(theirs)) == on_office(expected)
}

test "on one river, both sides' words and the shorter win are kept, with the game that was saved" {
  (my_best, their_best) = each((9, 11), (11, 9))
  expect_merged(
    played("TIKI", 13, "CCFFK"),
    played("TIKI IT", my_best, "CCFFK KFFCC FFKCC"),
    played("", their_best, "CCFFK FFKCC"),
    played("", 9, "CCFFK FFKCC KFFCC"),
  )
}

test "a game and a win that waited are kept if the other side has only added a word" {
  expect_merged(
    played("", 13, ""),
    played("TIKI", 11, ""),
    played("", 13, "CCFFK"),
    played("TIKI", 11, "CCFFK"),
  )
}

test "nothing is left of a river that either side has removed" {
  (busy, gone) = (played("TIKI", 9, "CCFFK"), RiverSave {})
  expect_merged(played("", none, ""), busy, gone, gone)
  expect_merged(played("", none, ""), gone, busy, gone)
}
