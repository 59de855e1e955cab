// Puts saves in a test's browser, and reads back what's there. They're written out as text, so that
// they go on being read whatever becomes of the types.
import json
import test_tabs { BrowserTab, open_tab }

// The names that some own rivers are saved under.
pub const office = "CCEEFFIIKOTT/5/ICE"
pub const beetle = "BEEEEILLLTTT/5/EEL"
pub const icicles = "CCEEEEIIILRS/5/EEL"

// All that's stored, as keys and texts.
pub fn saved(tab: BrowserTab) -> List<(Text, Text)> {
  tab.stored_keys(:local).map(key => (copy key, tab.stored(:local, key) else panic("it's listed")))
}

// Wolf's Ford's saved game, as its log would show it.
pub fn saved_log(tab: BrowserTab) -> Text {
  text = tab.stored(:local, "progress/wolfs_ford") else return ""
  json.parse(text).at("route").decode<List<Text>>().join(" ")
}

// Saves a river without telling the tabs, as happens to one that the browser has frozen.
pub fn save_unheard(tab: BrowserTab, name: Str, save: Str?) {
  tab.store(:local, "progress/{name}", save, is_heard: false)
}

// Saves as a tab on an earlier version does, with every river in one text.
pub fn save_in_old_form(tab: BrowserTab, save: Str) { tab.store(:local, "progress", save) }

// Opens the page in a browser that has these keys and texts. They're stored while it's open, so it
// has to take them as another tab's too.
pub fn open_with_keys(texts: [(Text, Text)], browser: Str = "tab") -> BrowserTab {
  tab = open_tab("/", browser: browser)
  for (key, text) in texts { tab.store(:local, key, text) }
  tab.reload()
  tab
}

pub fn open_with_old_save(save: Str, browser: Str = "tab") -> BrowserTab {
  open_with_keys([("progress", save)], browser: browser)
}

// An earlier version's save, with these own rivers. `rest` has any more of its members.
pub fn old_save_of(current: Str, own: [Text], rest: Str = "") -> Text {
  `{"river":"` + current + `","own":{` + own.join(",") + "}" + rest + "}"
}

// One of those own rivers, which has five seats.
pub fn old_own(name: Str, letters: Str, trouble: Str, last_par: Int) -> Text {
  entries = json.fill(`{"letters":?,"seats":5,"troubles":[?]}`, letters, trouble)
  json.quote(name) + `:{"entries":` + entries + `,"last_par":` + "{last_par}}"
}
