// A tab has its own copy of the storage, which may be behind by any time. Two browsers stand for
// two such tabs here, and what one of them writes lands on the other's storage a key at a time.
import test_tabs { BrowserTab, wait }
import ./given_saves { open_with_old_save }
import ./player { add_word, carry, choose_river, launch, log, my_rivers, my_words, remove, win }

with test_tabs

// TICKET OFFICE has the wrong last par, so just opening the page saves.
const earlier = `{"river":"CCEEFFIIKOTT/5/ICE","routes":{"candle_brook":["FROG"]},"own":{"CCEEFFIIKOTT/5/ICE":{"entries":{"letters":"TICKET OFFICE","seats":5,"troubles":["ICE"]},"last_par":3},"CEEEELRRSTTT/4/EEL":{"entries":{"letters":"SECRET LETTER","seats":4,"troubles":["EEL"]},"last_par":17}}}`

fn land_writes(from: BrowserTab, to: BrowserTab) {
  for key in Set.of(from.stored_keys(:local) + ["progress"]) {
    text = from.stored(:local, key)
    if text != earlier { to.store(:local, key, text) }
  }
}

type Deed = nothing | pick | crossing | victory | word | new_river | link | removal

fn do_it(tab: BrowserTab, deed: Deed) {
  if deed is :pick | :crossing | :victory | :word { choose_river(tab, 1) }
  match deed {
    :nothing | :pick => {}
    :crossing => carry(tab, "FLOWS")
    :victory => win(tab)
    :word => add_word(tab, "RE")
    :new_river => launch(tab, "BRIGHT COMETS", 5, "ICE")
    :link => {
      tab.visit("/?letters=BRIGHT+COMETS&seats=5&troubles=ICE")
      wait(1s)
    }
    :removal => remove(tab, "TICKET OFFICE", "Remove")
  }
}

test "whatever a tab that's behind does, it undoes nothing that was done on another river" {
  set_time_limit(5m)
  deed = Deed.all[each(0..Deed.all.size)]
  behind = open_with_old_save(earlier, browser: "behind")
  tab = open_with_old_save(earlier, browser: "ahead")
  remove(tab, "SECRET LETTER", "Remove")
  launch(tab, "EERIE ICICLES", 5, "EEL")
  win(tab)
  choose_river(tab, 2)
  carry(tab, "FLOWS")
  add_word(tab, "FLW")

  do_it(behind, deed)
  land_writes(behind, tab)
  tab.reload()
  var rivers: List<Text> = ["EERIE ICICLES: 5 seats · par 7 · best 7"]
  if deed is :new_river | :link { rivers.push("BRIGHT COMETS: 5 seats · par 7") }
  if deed != :removal { rivers.push("TICKET OFFICE: 5 seats · par 9") }
  expect my_rivers(tab).sorted() == rivers.sorted()
  choose_river(tab, 2)
  expect log(tab) == "FLOWS" and my_words(tab) == ["FLW"]
  choose_river(tab, 7)
  expect log(tab) == "FROG"
}
