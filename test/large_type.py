#!/usr/bin/env python3
"""Checks that nothing is cut off or overlaps when the browser's font size is raised.

A page test can't set that, so this uses the built site.
"""
import json, sys

from support.chromium import open_tab, serve_site

# Looks at every text, control and tile of the page, or of the dialog that's open.
FAULTS = """async () => {
  for (let frame = 0; frame < 2; frame++) await new Promise(requestAnimationFrame);
  for (const animation of document.getAnimations()) animation.finish();
  const root = [...document.querySelectorAll("dialog[open]")].pop() ?? document.body;
  const page = document.documentElement, faults = new Set();
  const sticksOut = (inner, outer, ways = "xy") =>
    ways.includes("x") && (inner.left < outer.left - 1 || inner.right > outer.right + 1) ||
    ways.includes("y") && (inner.top < outer.top - 1 || inner.bottom > outer.bottom + 1);
  const overlap = (a, b) => Math.min(a.right, b.right) - Math.max(a.left, b.left) > 1 &&
    Math.min(a.bottom, b.bottom) - Math.max(a.top, b.top) > 1;

  const measure = () => {
    const parts = [...root.querySelectorAll("button, input, .tile .face, .helm, .victory, .poster")]
      .map(element => ({ element, box: element.getBoundingClientRect(), name: element.ariaLabel ?? (element.textContent || "a tile") }));
    for (const walker = document.createTreeWalker(root, NodeFilter.SHOW_TEXT); walker.nextNode();) {
      const text = walker.currentNode, range = new Range();
      if (!text.data.trim() || text.parentElement.closest("svg, .logbook, .sr-only")) continue;
      range.setStart(text, text.data.length - text.data.trimStart().length);
      range.setEnd(text, text.data.trimEnd().length);
      // A line's box is taller than its letters.
      for (const line of range.getClientRects()) {
        const box = new DOMRect(line.x, line.y + line.height * 0.2, line.width, line.height * 0.6);
        parts.push({ element: text.parentElement, box, name: `"${text.data}"`, isText: true });
      }
    }
    return parts.filter(part => part.box.width > 0);
  };

  scrollTo(0, 0);
  if (page.scrollWidth > page.clientWidth || root.scrollWidth > root.clientWidth) faults.add("it scrolls sideways");
  for (const { element, box, name, isText } of measure()) {
    if (sticksOut(box, new DOMRect(0, 0, page.clientWidth, page.scrollHeight), root == document.body ? "xy" : "x")) {
      faults.add(`${name} is off the page`);
    }
    for (let outer = isText ? element : element.parentElement; outer != root.parentElement; outer = outer.parentElement) {
      const overflow = getComputedStyle(outer).overflowY;
      const isFrame = outer.matches((isText ? "header, " : "") + "button, label, .poster, .posted section, .score, .helm, .victory");
      const ways = overflow == "auto" ? "x" : overflow != "visible" || isFrame ? "xy" : "";
      if (sticksOut(box, outer.getBoundingClientRect(), ways)) faults.add(`${name} doesn't fit`);
    }
  }

  // What sticks to the window may cover one thing or another. A form's foot is meant to.
  for (const top of root == document.body ? [0, page.scrollHeight] : [root.scrollHeight]) {
    (root == document.body ? page : root).scrollTo(0, top);
    const parts = measure().sort((a, b) => a.box.top - b.box.top);
    for (const [i, a] of parts.entries()) {
      for (let j = i + 1, b; (b = parts[j])?.box.top < a.box.bottom; j++) {
        const isWithin = (inner, outer) => !outer.isText && outer.element.contains(inner.element);
        if (overlap(a.box, b.box) && !isWithin(a, b) && !isWithin(b, a)) faults.add(`${a.name} overlaps ${b.name}`);
      }
    }
  }
  return [...faults];
}"""


def open_game(tab, site, font_size, save):
    tab.visit(site)
    tab.call("save => { localStorage.clear(); localStorage.progress = save; localStorage.lookout = true }", json.dumps(save))
    tab.send("Page.setFontSizes", fontSizes={"standard": font_size})
    tab.visit(site)
    tab.wait_for("#row:focus")
    if tab.call("() => getComputedStyle(document.documentElement).fontSize") != f"{font_size}px":
        sys.exit("the page doesn't follow the browser's font size")


def faults_in(tab, what, windows):
    for width, height in windows:
        tab.send("Emulation.setDeviceMetricsOverride", width=width, height=height, deviceScaleFactor=1, mobile=False)
        if faults := tab.call(FAULTS):
            yield f"{what} at {width}x{height}: {'; '.join(faults[:4])}"


def main():
    site = serve_site()
    faults = []
    with open_tab() as tab:
        tab.send("Emulation.setEmulatedMedia", features=[{"name": "prefers-reduced-motion", "value": "reduce"}])
        for font_size in [20, 24]:
            open_game(tab, site, font_size, {"river": "bedlam_rapids"})
            windows = [(320, 568), (360, 640), (667, 375), (1280, 800)]
            faults += faults_in(tab, f"Bedlam Rapids in {font_size} px", windows)
    sys.exit("\n".join(faults) or None)


main()
