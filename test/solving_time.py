#!/usr/bin/env python3
"""Checks that a launch, a surprise, a hint, an added word and a link each take five seconds at most.

A page test's clock and workers are simulated, so it can't tell how long they take, or whether the
page responds meanwhile. This uses the built site.
"""
import sys

from support.chromium import open_tab, serve_site

MOST_SECONDS = 5
SLOWEST = "UMDTPR AOXBLS"

# Each has its letters, seats, troubles and par. After the first, they're the costliest that a search
# over letters and troubles found: to refuse, to solve and to hint at, and the one with the highest par.
RIVERS = [
    ("MODERN PLAITS", 5, ["RAT", "STORM"], 7),
    ("IGETRP OQASNL", 5, ["GOAT"], None),
    (SLOWEST, 4, ["STORM"], 11),
    ("ZODXFJ GPATBK", 4, ["GOAT"], 19),
    ("NVXEZE ZZXLLX", 4, ["EEL"], 57),
]

# Words to add, and whether each leaves par as it is.
WORDS = {
    "MODERN PLAITS": {"REDOM": True},
    SLOWEST: {"TDMU": True},
    "ZODXFJ GPATBK": {"XDOZ": False, "TAOG": True},
    "NVXEZE ZZXLLX": {"EXVN": False},
}

HELPERS = """() => {
  window.pause = () => new Promise(done => setTimeout(done, 10));
  window.text = selector => document.querySelector(selector)?.textContent ?? "";
  window.press = async label => {
    const controls = [...document.querySelectorAll("button, label")];
    controls.find(it => (it.ariaLabel ?? it.textContent.trim()) == label).click();
    await pause();
  };

  // Returns the seconds until the page is ready, and the longest that it didn't respond for.
  window.time = async (label, isReady) => {
    const start = performance.now();
    let last = start, longest = 0;
    for (await press(label); ; await pause()) {
      longest = Math.max(longest, performance.now() - last);
      last = performance.now();
      if (isReady() || last - start > 60000) return [(last - start) / 1000, longest / 1000];
    }
  };
}"""

FILL_IN = """async (letters, seats, troubles) => {
  const field = document.querySelector("input.letters");
  field.value = letters;
  field.dispatchEvent(new Event("input", { bubbles: true }));
  await pause();
  for (const label of [seats + " seats", ...troubles]) await press(label);
}"""

LAUNCH = "() => time('Launch', () => !document.querySelector('dialog') || text('dialog [role=alert]'))"
SURPRISE = "() => time('Surprise me', () => !text('dialog [role=status]'))"
TYPE_WORD = """async word => {
  await press("Words");
  const field = document.querySelector("dialog input");
  field.value = word;
  field.dispatchEvent(new Event("input", { bubbles: true }));
  await pause();
}"""

ADD = "() => time('Add', () => /is added|would shorten par/.test(text('dialog')))"
COPY = "() => time('Copy link', () => /is copied|wouldn’t copy/.test(text('dialog')))"
HINT = "() => time('Hint', () => text('.helm p').startsWith('You can finish'))"


def expect(is_so, fault):
    if not is_so:
        sys.exit(fault)


def timed(tab, what, step):
    seconds, stall = tab.call(step)
    print(f"{what}: {seconds:.2f} s, and at most {stall:.2f} s without responding")
    expect(seconds <= MOST_SECONDS, f"{what} took too long")
    return seconds, stall


def open_form(tab):
    tab.call("async () => { await press('Choose a river'); await press('Make a river') }")


def main():
    with open_tab() as tab:
        tab.visit(serve_site())
        tab.wait_for("#row:focus")
        tab.call(HELPERS)
        for letters, seats, troubles, par in RIVERS:
            open_form(tab)
            tab.call(FILL_IN, letters, seats, troubles)
            seconds, stall = timed(tab, f"launching {letters}", LAUNCH)
            if letters == SLOWEST:
                expect(stall < seconds / 2, "the page didn't respond while it was solving")
            if par is None:
                expect("can’t be crossed" in tab.call("() => text('dialog')"), f"{letters} wasn't refused")
                tab.call("() => press('Close')")
                continue

            timed(tab, f"a hint on {letters}", HINT)
            remark = tab.call("() => text('.helm p')")
            expect(remark.startswith(f"You can finish in {par}."), f"{letters}: {remark}")
            expect(tab.call("() => text('.score div:last-child dd')") == str(par), f"{letters} has the wrong par")

            # To accept a word, every shorter way has to be ruled out.
            for word, is_accepted in WORDS[letters].items():
                tab.call(TYPE_WORD, word)
                timed(tab, f"adding {word} to {letters}", ADD)
                expect(("is added" in tab.call("() => text('dialog')")) == is_accepted, f"{word} has the wrong answer")
                tab.call("() => press('Close')")

            timed(tab, f"copying a link to {letters}", COPY)
            tab.call("() => press('Close')")

        open_form(tab)
        for _ in range(10):
            timed(tab, "a surprise", SURPRISE)
        expect(len(tab.call("() => document.querySelector('input.letters').value")) == 13, "nothing was drawn")


main()
