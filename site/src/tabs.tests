// Two tabs on one river.
import test_tabs { css, open_tab }
import ./player { carry }

with test_tabs

test "Undo in a tab that was left open takes back one crossing, and not the other tab's game" {
  (playing, idle) = (open_tab("/"), open_tab("/"))
  carry(playing, "FLOWS SO BOATS")
  idle.press("ctrl+z")
  playing.reload()
  expect playing.texts(css(".logbook b")) == ["FLOWS", "SO"]
}
