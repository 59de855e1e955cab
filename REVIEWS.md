# Reviews

## 2027-01-09, at 2512b69

Two bugs, both of which lose saves, and both of which need two tabs. None in the rules themselves.

### Bugs

**1. Adding a word in one tab can erase a word or a win that another tab saved 0.4 s later.**

- Input: in tab A, open `/?letters=ZODXFJ+GPATBK&seats=4&troubles=GOAT`, and type `ZK` in Add a word.
  In tab B, go to Wolf's Ford, and type `RE` there. Press Enter in A, and a quarter of a second
  later in B.
- Right answer: both words are kept. The ticket says "Adding a word never loses a game, a best or
  another added word", and README.md excuses only saves "within a few milliseconds".
- What it did: B says "RE is added to this river.", and then RE is gone from Words and from the save,
  with no warning. That happened in all five runs with a gap of 0.1 to 0.4 s, and in none with 0.6 s
  or more, or with both tabs on A's river.
- If B's Enter rows the last word of a win (FLARE RE BEE BE BESOT SO WORKS), the log goes back to six
  crossings, and there's no best. RE is also lost if A only picks its river from the chart, up to
  0.3 s before.

**2. If a save fails and another tab then saves, the first tab stops saving, even with room.**

- Input: open Wolf's Ford in two tabs, and row FLARE. Fill the site's localStorage under another key.
  In A, add RE, and dismiss "Your changes couldn't be saved on this device." Free the storage. In B,
  pick Tinder Creek. In A, row RE BEE BE BESOT SO WORKS, go to Clover Reach, wait 10 s and reload.
- Right answer: the win is saved, since there's room again and "Progress is kept in the browser".
  It is saved, with RE, if B does nothing. Failing that, A should say that it still isn't saving.
- What it did: A shows the win, "best 7" and three stars, with no further notice, but saves nothing.
  After the reload, the log is just FLARE, and the best and RE are gone.

### For the owner to decide

- **Should a word cost stars?** Win Honey Mouth in 11, Restart, and add EL. Par falls to 9, and three
  stars become two. A word can't be taken back, and Words mentions the par but not the star.
- **A double click on Add looks like a refusal.** The word is saved, but "EL is added to this river.
  Par is now 9." is replaced at once by "That's too short", for the emptied field.
- **A rollback loses added words.** With the build from before Add a word, Honey Mouth's win in 9 was
  cut to three crossings and earned no stars, and going forward again didn't bring it back. An old
  tab that was only left open didn't drop the words, though README.md's Limits say that it does. It
  couldn't save at all, and said so.
- **A killed browser loses the latest saves,** as README.md says. Killing it 2 s after a win lost the
  win and its added word.
- **A restart is for good** once you visit another river, as README.md says. Restart doesn't ask.
- **A link that's cut at a comma opens another river,** without warning. `troubles=GHOST,ICE,STORM`
  cut to `troubles=GHOST,ICE` is launched and kept.
- **A reload goes to the river that any tab saved last,** which may not be this tab's. No game is lost.
- **A pasted no-break space at a word's end is refused,** with "“ ” isn't a letter from A to Z."

### Also tried, with nothing wrong

All of this was in the built site, in Chromium, with real key and mouse events.

- About 2,100 random steps in two tabs, on the twelve and five own rivers, beside a separate model
  and solver: crossings, mishaps, hints, 220 tries at adding a word, Undo, Restart, reloads and
  removals. Tiles, logs, Words, pars, bests and stars all agreed, through 108 wins and 24 falls in par.
- The ticket's cases 1 and 4, odd text in Add a word, broken links, keys pressed over dialogs, a
  double click on Remove, a frozen tab, Back to a cached page, and edited bests.
- A search for the costliest rivers, with up to 20 added words. Nothing took much over 2 s, and nor
  did opening Words and adding a word with 7,000 saved.
