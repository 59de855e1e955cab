# Reviews

## 2027-01-09, at 2512b69

Two bugs, both of which lose saves, and both of which need two tabs. None in the rules themselves.

### Bugs

**1. Adding a word in one tab can erase a word or a win that another tab saved 0.4 s later.**

- Input: in tab A, open `/?letters=ZODXFJ+GPATBK&seats=4&troubles=GOAT`, and type `ZK` in Add a word.
  In tab B, go to Wolf's Ford, and type `RE` there. Press Enter in A, and a quarter of a second
  later in B.
- Right answer: both words are kept. The ticket says "Adding a word never loses a game, a best or
  another added word", and README.md excuses only saves "within a few milliseconds".
- What it did: B says "RE is added to this river.", and then RE is gone from Words and from the save,
  with no warning. That happened in all five runs with a gap of 0.1 to 0.4 s, and in none with 0.6 s
  or more, or with both tabs on A's river.
- If B's Enter rows the last word of a win (FLARE RE BEE BE BESOT SO WORKS), the log goes back to six
  crossings, and there's no best. RE is also lost if A only picks its river from the chart, up to
  0.3 s before.

**2. If a save fails and another tab then saves, the first tab stops saving, even with room.**

- Input: open Wolf's Ford in two tabs, and row FLARE. Fill the site's localStorage under another key.
  In A, add RE, and dismiss "Your changes couldn't be saved on this device." Free the storage. In B,
  pick Tinder Creek. In A, row RE BEE BE BESOT SO WORKS, go to Clover Reach, wait 10 s and reload.
- Right answer: the win is saved, since there's room again and "Progress is kept in the browser".
  It is saved, with RE, if B does nothing. Failing that, A should say that it still isn't saving.
- What it did: A shows the win, "best 7" and three stars, with no further notice, but saves nothing.
  After the reload, the log is just FLARE, and the best and RE are gone.

### For the owner to decide

- **Should a word cost stars?** Win Honey Mouth in 11, Restart, and add EL. Par falls to 9, and three
  stars become two. A word can't be taken back, and Words mentions the par but not the star.
- **A double click on Add looks like a refusal.** The word is saved, but "EL is added to this river.
  Par is now 9." is replaced at once by "That's too short", for the emptied field.
- **A rollback loses added words.** With the build from before Add a word, Honey Mouth's win in 9 was
  cut to three crossings and earned no stars, and going forward again didn't bring it back. An old
  tab that was only left open didn't drop the words, though README.md's Limits say that it does. It
  couldn't save at all, and said so.
- **A killed browser loses the latest saves,** as README.md says. Killing it 2 s after a win lost the
  win and its added word.
- **A restart is for good** once you visit another river, as README.md says. Restart doesn't ask.
- **A link that's cut at a comma opens another river,** without warning. `troubles=GHOST,ICE,STORM`
  cut to `troubles=GHOST,ICE` is launched and kept.
- **A reload goes to the river that any tab saved last,** which may not be this tab's. No game is lost.
- **A pasted no-break space at a word's end is refused,** with "“ ” isn't a letter from A to Z."

### Also tried, with nothing wrong

All of this was in the built site, in Chromium, with real key and mouse events.

- About 2,100 random steps in two tabs, on the twelve and five own rivers, beside a separate model
  and solver: crossings, mishaps, hints, 220 tries at adding a word, Undo, Restart, reloads and
  removals. Tiles, logs, Words, pars, bests and stars all agreed, through 108 wins and 24 falls in par.
- The ticket's cases 1 and 4, odd text in Add a word, broken links, keys pressed over dialogs, a
  double click on Remove, a frozen tab, Back to a cached page, and edited bests.
- A search for the costliest rivers, with up to 20 added words. Nothing took much over 2 s, and nor
  did opening Words and adding a word with 7,000 saved.

## 2027-01-09, a second look, at fdd67e0

Two more bugs: one loses a river, and one is small. The code is as it was above, so the first
review's bugs are still open.

### Bugs

**3. Opening several links at once loses some of their rivers, without warning.**

- Input: in a new profile, open these together, each in its own tab, as with a folder of bookmarks.

      /?letters=BRIGHT+COMETS&seats=5&troubles=GHOST,ICE,STORM
      /?letters=SECRET+LETTER&seats=4&troubles=EEL
      /?letters=MODERN+PLAITS&seats=5&troubles=RAT,STORM
      /?letters=FARM+GHOSTIES&seats=5&troubles=FIRE,FOG

- Right answer: each tab shows its river, and My rivers has all four. README.md says "Opening a link
  launches that river" and "Tabs keep each other's rivers", and that a link that fails "says why".
- What it did: one or two rivers were missing from the save. A tab whose river was lost showed Wolf's
  Ford, with no message, and the link was gone from its address and its history. That happened in 25
  of 40 runs, in 7 of 20 with the tabs opened in the background, and in 2 of 40 with just the first
  two links. It didn't in 10 runs with 0.3 s between the links.
- README.md excuses saves "within a few milliseconds", but here one erased another from 64 ms
  before. It's like bug 1, but needs no slow river, added word or quick hands.

**4. Dismiss can hardly be read, on the notice that a save failed.**

- Input: block the site's data in Chromium's settings, and row FLARE on Wolf's Ford.
- Right answer: the notice's one button can be read. At 320x568 and 390x664 the notice covers the
  remark and most of Row back, so a player needs that button.
- What it did: "Dismiss" is near white on cream, #fcfaf6 on #f0e2bf, which is a contrast of 1.2 to 1.
  The button does work.

### For the owner to decide

- **Should the game fit with larger type?** README.md's "in sight at once" doesn't hold if the
  browser's font size is raised. On Bedlam Rapids at 360x640 with 24 px, the EEL poster is mostly off
  the screen, where no scrolling reaches it, and the remark covers COWBELL until you scroll. EEL is
  cut at 320x568 with 20 px too. At 1280x800 with 32 px, most of Restart, Words and Rules is cut off.
- **Enter can row a word that you didn't type.** On Wolf's Ford, typing BLOWN and Enter rows BLOW, and
  TABLES rows TABLE. Enter clears the remark on the refused letter. Undo takes the crossing back.
- **One damaged value costs the whole save, with no message.** With one best edited to `null`, or the
  save cut short, the page starts as new, and the first move replaces every game, best and word. The
  old text stays under `progress.unread`, but nothing tells the player.

### Also tried, with nothing wrong

All of this was in the released site, in Chromium. I didn't repeat the first review's model of the rules.

- Dark mode, forced colors, reduced motion, and 27 windows from 320x256 to 5120x1300 in the usual type.
  Double clicks and double taps on cards, words and Close, and keys pressed after a removal.
- Playing with storage blocked, a slow script, a missing worker, and going offline. Links with a `#`,
  `index.html` or stray text at the end, Back after a link, and 40 wins while a link was opening.
- 25 runs of random edits, ticks and surprises in the form. Each launch was the river that it showed.
- 500 own rivers: the chart opened in 0.7 s, and kept its order through removals and a reload.
- 100 hints from the middle of random games on five costly rivers. The slowest took 0.4 s.
- A save made by the build from before My rivers loaded whole. A tab left open on that build didn't
  drop the list, though README.md's Limits say that it does. It couldn't save, and said so.
