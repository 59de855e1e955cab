// Changes that couldn't be saved, and are waiting for room.
import test_tabs { BrowserTab, css, open_tab }
import ./player { carry, choose_river, log, my_words, notices, teach }

with test_tabs

const not_saved: List<Text> = ["Your changes couldn't be saved on this device."]

test "once there's room, a win and a word that waited are saved, beside another tab's word" {
  set_time_limit(120s)
  (first, second) = (open_tab("/"), open_tab("/"))
  carry(first, "FLARE")
  first.set_storage_full(true)
  teach(first, "RE")
  expect notices(first) == not_saved
  first.click("Dismiss")
  first.set_storage_full(false)

  choose_river(second, 2)
  teach(second, "ER")
  carry(first, "RE BEE BE BESOT SO WORKS")
  choose_river(first, 3)
  first.reload()
  first.click("Choose a river")
  expect first.texts(css("#river-1 small")) == ["5 seats · par 7 · best 7"]
  first.click(css("#river-1"))
  expect log(first) == "FLARE RE BEE BE BESOT SO WORKS"
  first.click("Restart")
  expect my_words(first) == ["RE"]
  choose_river(first, 2)
  expect my_words(first) == ["ER"]
}
