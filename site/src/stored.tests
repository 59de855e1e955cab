import ./old_save { read_old_save }

// The old save and the texts that a browser might have, with few enough values that they often
// recur. Both own rivers have the same number.
type Name = wolfs_ford | office | icicles
type Written = none_at_all | first | second
data Browser { old_save: Written, texts: [Written; 3] }

table name_for(name: Name) -> Str {
  :wolfs_ford => "wolfs_ford"
  :office     => "CCEEFFIIKOTT/5/ICE"
  :icicles    => "CCEEEEIIILRS/5/ICE"
}

fn text_for(name: Name, written: Written) -> Text {
  letters = if name == :office { "TICKET OFFICE" } else { "EERIE ICICLES" }
  json.fill(
    `{"best":?,"own":{"entries":{"letters":?,"seats":5,"troubles":["ICE"]},"number":1}}`,
    Int(written),
    letters,
  )
}

table old_text(written: Written) -> Str {
  :none_at_all => `{}`
  :first       => `{"river":"candle_brook","bests":{"wolfs_ford":7,"candle_brook":9}}`
  :second      => `{"bests":{"CCEEFFIIKOTT/5/ICE":9}}`
}

fn take_in(stored: Stored, browser: Browser) -> Stored {
  names = Name.all.filter(name => browser.texts[Int(name)] != :none_at_all)
  texts = Map.of(names, name => (Text(name_for(name)), text_for(name, browser.texts[Int(name)])))
  stored.with_texts(read_old_save(old_text(browser.old_save))?.progress(), none, texts)
}

test "a tab that has followed every change has what a new tab would, in the same order" (
  browser: Browser,
  changes: List<(Name?, Written)>,
) {
  var now = copy browser, followed = take_in(Stored(Progress()), browser)
  for (name, written) in changes {
    if name is some(it) { now.texts[Int(it)] = written } else { now.old_save = written }
    followed = take_in(followed, now)
    fresh = take_in(Stored(Progress()), now).progress
    expect followed.progress == fresh and followed.progress.own_rivers() == fresh.own_rivers()
  }
}
