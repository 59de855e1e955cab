#!/usr/bin/env python3
"""Checks that a launch, a surprise, a hint, an added word and a link each take five seconds at most.

A page test's clock and workers are simulated, so it can't tell how long they take, or whether the
page responds meanwhile. This uses the built site.
"""
from support.chromium import open_tab, serve_site
from support.player import FIND_CONTROL, close_dialog, expect, fill_in, open_form, press, texts, type_in_dialog

MOST_SECONDS = 5
SLOWEST = "UMDTPR AOXBLS"

# Each has its letters, seats, troubles and par. After the first, they're the costliest that a search
# over letters and troubles found: to refuse, to solve and to hint at, and the one with the highest par.
RIVERS = [
    ("MODERN PLAITS", 5, ["RAT", "STORM"], 7),
    ("IGETRP OQASNL", 5, ["GOAT"], None),
    (SLOWEST, 4, ["STORM"], 11),
    ("ZODXFJ GPATBK", 4, ["GOAT"], 19),
    ("NVXEZE ZZXLLX", 4, ["EEL"], 57),
]

# Words to add, and whether each leaves par as it is.
WORDS = {
    "MODERN PLAITS": {"REDOM": True},
    SLOWEST: {"TDMU": True},
    "ZODXFJ GPATBK": {"XDOZ": False, "TAOG": True},
    "NVXEZE ZZXLLX": {"EXVN": False},
}

# Returns the seconds from a press until the page is ready, and the longest that it didn't respond for.
TIME = """async (control, isReady) => {
  const text = selector => document.querySelector(selector)?.textContent ?? "";
  const start = performance.now();
  let last = start, longest = 0;
  for (control.click(); ; ) {
    await new Promise(done => setTimeout(done, 10));
    longest = Math.max(longest, performance.now() - last);
    last = performance.now();
    if (isReady(text) || last - start > 60000) return [(last - start) / 1000, longest / 1000];
  }
}"""

# What the page shows once each button has done its work.
IS_READY = {
    "Launch": "text => !document.querySelector('dialog') || text('dialog [role=alert]')",
    "Surprise me": "text => !text('dialog [role=status]')",
    "Add": "text => /is added|would shorten par/.test(text('dialog'))",
    "Copy link": "text => /is copied|wouldn’t copy/.test(text('dialog'))",
    "Hint": "text => text('.helm p').startsWith('You can finish')",
}


def timed(tab, what, label):
    seconds, stall = tab.call(f"label => ({TIME})(({FIND_CONTROL})(label), {IS_READY[label]})", label)
    print(f"{what}: {seconds:.2f} s, and at most {stall:.2f} s without responding")
    expect(seconds <= MOST_SECONDS, True, f"{what} was in time")
    return seconds, stall


def main():
    with open_tab() as tab:
        tab.visit(serve_site())
        tab.wait_for("#row:focus")
        for letters, seats, troubles, par in RIVERS:
            fill_in(tab, letters, seats, troubles)
            seconds, stall = timed(tab, f"launching {letters}", "Launch")
            if letters == SLOWEST:
                expect(stall < seconds / 2, True, "the page responded while it was solving")
            if par is None:
                expect(texts(tab, "dialog [role=alert]"), ["This river can’t be crossed."], letters)
                close_dialog(tab)
                continue

            timed(tab, f"a hint on {letters}", "Hint")
            expect(texts(tab, ".helm p")[0].split(".")[0], f"You can finish in {par}", letters)
            expect(texts(tab, ".score dd"), ["0", str(par)], f"the score on {letters} is")

            # To accept a word, every shorter way has to be ruled out.
            for word, is_accepted in WORDS[letters].items():
                press(tab, "Words")
                type_in_dialog(tab, word)
                timed(tab, f"adding {word} to {letters}", "Add")
                expect("is added" in texts(tab, "dialog")[0], is_accepted, f"{word} was accepted")
                close_dialog(tab)

            timed(tab, f"copying a link to {letters}", "Copy link")
            close_dialog(tab)

        open_form(tab)
        for _ in range(10):
            timed(tab, "a surprise", "Surprise me")
        expect(len(tab.call("() => document.querySelector('input.letters').value")), 13, "the drawn name's length is")


main()
