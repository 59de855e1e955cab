#!/usr/bin/env python3
"""Checks that nothing is cut off or overlaps when the browser's font size is raised.

A page test can't set that, so this uses the built site.
"""
import json, math, pathlib, re, sys
from concurrent.futures import ThreadPoolExecutor

from support.chromium import open_tab, serve_site
from support.player import WOLFS_FORD_AT_PAR, click, load, press, type_in_dialog

# Each font size, and whether it's on a touch screen, which has larger buttons and no scroll bars.
DEVICES = [(12, False), (16, True), (16, False), (20, False), (24, True), (24, False)]

# The game supports windows from 320x480 and from 560x340.
WINDOWS = [
    (320, 480), (320, 568), (360, 640), (560, 340), (667, 375), (375, 553), (844, 390), (899, 700),
    (900, 340), (932, 430), (1280, 479), (1280, 560), (1280, 800), (1920, 1080),
]

LAYOUTS = (pathlib.Path(__file__).parent.parent / "site/layouts.css").read_text()


def least_sizes(dimension, font_size):
    """The first size in pixels past each of the layouts' limits on "width" or on "height"."""
    limits = re.findall(rf"\({dimension} (\S+) (?:max\()?([\d.]+)em", LAYOUTS) or sys.exit("there are no limits")
    return sorted({
        math.floor(float(ems) * font_size) + 1 if comparison in ["<=", ">"] else math.ceil(float(ems) * font_size)
        for comparison, ems in limits
    })


def edges(font_size):
    """The smallest window for each layout, whose limits grow with the type, if the game supports it."""
    windows = [(width, height) for width in least_sizes("width", font_size) for height in least_sizes("height", font_size)]
    return [(width, height) for width, height in windows if width >= 320 and height >= 480 or width >= 560 and height >= 340]


def own(letters, troubles):
    name = f"{''.join(sorted(letters.replace(' ', '')))}/5/{','.join(troubles)}"
    return name, {"own": {"entries": {"letters": letters, "seats": 5, "troubles": troubles}}}


# Each has a river's name with its save, and perhaps a word that brings a mishap.
SCENES = {
    "Bedlam Rapids": (("bedlam_rapids", {}), ""),
    "a win": (("wolfs_ford", {"route": ["OF"] * 4 + WOLFS_FORD_AT_PAR}), ""),
    "the longest name": (("thunder_sound", {"route": ["FROG"]}), ""),
    "the widest name": (own("WMWMWMWM WRAT", ["RAT"]), ""),
    "the longest posters": (own("CROW GHSTAMLF", ["CROW", "GHOST", "GOAT", "STORM", "WOLF"]), ""),
    "the longest remark": (own("MYFIREOG HSTA", ["FIRE", "FOG", "GHOST", "GOAT", "RAT"]), "MY"),
}

# The buttons that lead to each.
DIALOGS = {
    "the chart": ["Choose a river"],
    "the form": ["Choose a river", "Make a river"],
    "the question": ["Choose a river", "Remove CROW GHSTAMLF"],
    "Words": ["Words"],
    "Rules": ["Rules"],
    "the link": ["Copy link"],
}

HOLD_STILL = """() => {
  const sheet = new CSSStyleSheet();
  sheet.replaceSync("* { animation: none !important; transition: none !important }");
  document.adoptedStyleSheets.push(sheet);
}"""

# Looks at every text, control and tile of the page, or of the dialog that's open.
FAULTS = """() => {
  const root = [...document.querySelectorAll("dialog[open]")].pop() ?? document.body;
  const page = document.documentElement, faults = new Set();
  const sticksOut = (inner, outer, ways = "xy") =>
    ways.includes("x") && (inner.left < outer.left - 1 || inner.right > outer.right + 1) ||
    ways.includes("y") && (inner.top < outer.top - 1 || inner.bottom > outer.bottom + 1);
  const overlap = (a, b) => Math.min(a.right, b.right) - Math.max(a.left, b.left) > 1 &&
    Math.min(a.bottom, b.bottom) - Math.max(a.top, b.top) > 1;

  const measure = () => {
    const parts = [...root.querySelectorAll("button, input, .tile .face, .helm, .victory, .poster")]
      .map(element => ({ element, box: element.getBoundingClientRect(), name: element.ariaLabel ?? (element.textContent || "a tile") }));
    for (const walker = document.createTreeWalker(root, NodeFilter.SHOW_TEXT); walker.nextNode();) {
      const text = walker.currentNode, range = new Range();
      if (!text.data.trim() || text.parentElement.closest("svg, .logbook, .sr-only")) continue;
      range.setStart(text, text.data.length - text.data.trimStart().length);
      range.setEnd(text, text.data.trimEnd().length);
      // A line's box is taller than its letters.
      for (const line of range.getClientRects()) {
        const box = new DOMRect(line.x, line.y + line.height * 0.2, line.width, line.height * 0.6);
        parts.push({ element: text.parentElement, box, name: `"${text.data}"`, isText: true });
      }
    }
    return parts.filter(part => part.box.width > 0);
  };

  scrollTo(0, 0);
  if (page.scrollWidth > page.clientWidth || root.scrollWidth > root.clientWidth) faults.add("it scrolls sideways");
  for (const { element, box, name, isText } of measure()) {
    if (sticksOut(box, new DOMRect(0, 0, page.clientWidth, page.scrollHeight), root == document.body ? "xy" : "x")) {
      faults.add(`${name} is off the page`);
    }
    for (let outer = isText ? element : element.parentElement; outer != root.parentElement; outer = outer.parentElement) {
      const overflow = getComputedStyle(outer).overflowY;
      const isFrame = outer.matches((isText ? "header, " : "") + "button, label, .poster, .posted section, .score, .helm, .victory");
      const ways = overflow == "auto" ? "x" : overflow != "visible" || isFrame ? "xy" : "";
      if (sticksOut(box, outer.getBoundingClientRect(), ways)) faults.add(`${name} doesn't fit`);
    }
  }

  // What sticks to the window may cover one thing or another. A form's foot is meant to.
  for (const top of root == document.body ? [0, page.scrollHeight] : [root.scrollHeight]) {
    (root == document.body ? page : root).scrollTo(0, top);
    const parts = measure().sort((a, b) => a.box.top - b.box.top);
    for (const [i, a] of parts.entries()) {
      for (let j = i + 1, b; (b = parts[j])?.box.top < a.box.bottom; j++) {
        const isWithin = (inner, outer) => !outer.isText && outer.element.contains(inner.element);
        if (overlap(a.box, b.box) && !isWithin(a, b) && !isWithin(b, a)) faults.add(`${a.name} overlaps ${b.name}`);
      }
    }
  }
  return [...faults];
}"""


def open_game(tab, site, font_size, river):
    name, save = river
    # There's no such page, but what's served in its place shares the site's storage.
    tab.visit(site + "blank")
    stored = {"progress.river": name, f"progress/{name}": json.dumps(save), "lookout": "true"}
    tab.call("stored => { localStorage.clear(); Object.assign(localStorage, stored) }", stored)
    tab.visit_in_frame(site, 667, 375)
    tab.wait_for("#row:focus")
    tab.call(HOLD_STILL)
    if tab.call("() => getComputedStyle(document.documentElement).fontSize") != f"{font_size}px":
        sys.exit("the page doesn't follow the browser's font size")


def faults_in(tab, what, windows):
    for width, height in windows:
        tab.call("(width, height) => void Object.assign(frameElement, { width, height })", width, height)
        if faults := tab.call(FAULTS):
            yield f"{what} at {width}x{height}: {'; '.join(faults[:4])}"


def check(device):
    """Returns the faults of each scene in each window, and of each dialog in the smallest."""
    site, faults, (font_size, is_touch) = serve_site(), [], device
    with open_tab(f"--blink-settings=defaultFontSize={font_size}") as tab:
        tab.send("Emulation.setTouchEmulationEnabled", enabled=is_touch)
        tab.send("Emulation.setScrollbarsHidden", hidden=is_touch)
        for name, (river, mishap) in SCENES.items():
            open_game(tab, site, font_size, river)
            if mishap:
                load(tab, mishap)
                click(tab, "#row")
                tab.wait_for(".helm.alarm")
            if tab.call("() => scrollY") != 0:
                faults.append(f"{name} on {device}: the page has jumped to the main button")
            faults += faults_in(tab, f"{name} on {device}", WINDOWS + edges(font_size))

        for name, buttons in DIALOGS.items():
            open_game(tab, site, font_size, SCENES["the longest posters"][0])
            for button in buttons:
                press(tab, button)
            tab.wait_for("dialog[open]")
            if name == "the form":
                type_in_dialog(tab, "FARM GHOSTIES")
            faults += faults_in(tab, f"{name} on {device}", WINDOWS[:5] + [(1280, 800)])
    return faults


def main():
    with ThreadPoolExecutor(3) as pool:
        sys.exit("\n".join(sum(pool.map(check, DEVICES), [])) or None)


main()
