#!/usr/bin/env python3
"""Checks that the title and the mute button stand out from whatever is behind them.

A page test can't read the screen's colors, so this plays the built site in Chromium, and compares
pictures of it with and without their ink.
"""
import sys

from support.chromium import open_tab, serve_site
from support.player import click, load

WINDOWS = [(844, 390), (667, 375), (375, 553), (320, 568), (360, 640), (899, 700), (1280, 800)]

# A river, and a first word that brings the trouble.
MISHAPS = {
    "none": ("wolfs_ford", ""),
    "wolf": ("wolfs_ford", "BAKER"),
    "fire": ("tinder_creek", "WOODS"),
    "goat": ("shiver_water", "RHYME"),
    "bees": ("clover_reach", "TANGO"),
    "bear": ("honey_mouth", "ELMS"),
    "crow": ("rookery_bend", "TAPE"),
    "ghost": ("candle_brook", "WINE"),
    "storm": ("shiver_water", "GRAVY"),
    "rat": ("thunder_sound", "SING"),
    "fog": ("misty_narrows", "WHALE"),
    "ice": ("last_crossing", "WELL"),
    "eel": ("bilge_channel", "TIARA"),
}

# The least contrast for each part, as WCAG asks for text and for an icon.
PARTS = {"h1 span:first-child": 4.5, "h1 strong": 4.5, "header button svg": 3.0}

# The ink is the pixel that changes most when it's hidden, and it's judged against the worst pixel
# behind it.
CONTRAST = """async (selector, inked, bare) => {
  const box = document.querySelector(selector).getBoundingClientRect();
  const brightness = async png => {
    const picture = await createImageBitmap(new Blob([Uint8Array.from(atob(png), c => c.charCodeAt())]));
    const canvas = new OffscreenCanvas(picture.width, picture.height).getContext("2d");
    canvas.drawImage(picture, 0, 0);
    const area = [box.x, box.y, box.width, box.height].map(n => n * devicePixelRatio);
    const bytes = canvas.getImageData(...area).data;
    const linear = n => n <= 10 ? n / 3294.6 : ((n / 255 + 0.055) / 1.055) ** 2.4;
    return Array.from({ length: bytes.length / 4 }, (_, i) => 0.05 +
      0.2126 * linear(bytes[4 * i]) + 0.7152 * linear(bytes[4 * i + 1]) + 0.0722 * linear(bytes[4 * i + 2]));
  };
  const [front, back] = [await brightness(inked), await brightness(bare)];
  const change = i => Math.abs(front[i] - back[i]);
  const ink = front[front.reduce((best, _, i) => change(i) > change(best) ? i : best, 0)];
  return back.reduce((least, it) => Math.min(least, Math.max(it / ink, ink / it)), Infinity);
}"""


def stage(tab, address, trouble):
    river, word = MISHAPS[trouble]
    tab.visit(address)
    tab.call("saved => localStorage.setItem('progress.river', saved)", river)
    tab.visit(address)
    tab.wait_for("#row:focus")
    load(tab, word)
    click(tab, "#row")
    tab.wait_for(f".scene.mishap-{trouble}")
    tab.call("() => document.querySelector('.gloom')?.getAnimations().forEach(it => it.finish())")


def contrasts(tab, width, height):
    tab.send("Emulation.setDeviceMetricsOverride", width=width, height=height, deviceScaleFactor=2, mobile=False)
    pictures = []
    for visibility in ["hidden", ""]:
        tab.call("""(parts, visibility) => {
          for (const part of document.querySelectorAll(parts)) part.style.visibility = visibility;
        }""", "h1 span, header button svg", visibility)
        top = {"x": 0, "y": 0, "width": width, "height": 110, "scale": 1}
        pictures.append(tab.send("Page.captureScreenshot", clip=top)["data"])
    bare, inked = pictures
    return {part: tab.call(CONTRAST, part, inked, bare) for part in PARTS}


def main():
    address = serve_site()
    faults = []
    with open_tab() as tab:
        for trouble in MISHAPS:
            stage(tab, address, trouble)
            for width, height in WINDOWS:
                for part, contrast in contrasts(tab, width, height).items():
                    if contrast < PARTS[part]:
                        faults.append(f"{trouble} at {width}x{height}: {part} has a contrast of {contrast:.1f}")
    sys.exit("\n".join(faults) or None)


main()
