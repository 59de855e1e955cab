#!/usr/bin/env python3
"""Checks that tabs which save at the same time keep each other's saves.

Each of Chromium's tabs has its own copy of the storage, which falls behind while the tab is busy.
A page test's tabs take turns, so this uses the built site.
"""
import time

from support.chromium import open_browser, serve_site
from support.player import WOLFS_FORD_AT_PAR, click, expect, load, press, texts, type_in_dialog

LINKS = {
    "BRIGHT COMETS": "?letters=BRIGHT+COMETS&seats=5&troubles=GHOST,ICE,STORM",
    "SECRET LETTER": "?letters=SECRET+LETTER&seats=4&troubles=EEL",
    "MODERN PLAITS": "?letters=MODERN+PLAITS&seats=5&troubles=RAT,STORM",
    "FARM GHOSTIES": "?letters=FARM+GHOSTIES&seats=5&troubles=FIRE,FOG",
}
SLOW_LINK = "?letters=ZODXFJ+GPATBK&seats=4&troubles=GOAT"

CLICK_AT = """(selector, moment) => {
  window.clicked = new Promise(done => setTimeout(() => done(document.querySelector(selector).click()), moment - Date.now()));
}"""


def choose_river(tab, card):
    click(tab, ".picker")
    click(tab, card)
    tab.wait_for("#row:focus")


def open_words(tab):
    press(tab, "Words")
    tab.wait_for("dialog input:enabled")


def type_new_word(tab, word):
    open_words(tab)
    type_in_dialog(tab, word)


def click_in_turn(first, second, gap):
    """Clicks in one tab, and in the other `gap` seconds later, however busy the first is."""
    start = time.time() + 0.2
    for (tab, selector), moment in [(first, start), (second, start + gap)]:
        tab.call(CLICK_AT, selector, moment * 1000)
    for tab, _ in [first, second]:
        tab.call("async () => { await clicked; await new Promise(done => setTimeout(done, 200)) }")


def links_opened_together(browser, site):
    with browser.new_tabs(len(LINKS)) as tabs:
        for tab, link in zip(tabs, LINKS.values()):
            tab.send("Page.navigate", url=site + link)
        for tab in tabs:
            tab.wait_for("main:not(:has(dialog)) #row:focus")
        expect([texts(tab, ".picker b")[0] for tab in tabs], list(LINKS), "the tabs show")
        tabs[0].visit(site)
        tabs[0].wait_for("#row:focus")
        expect(texts(tabs[0], ".picker b"), list(LINKS)[:1], "after a reload, the first shows")
        click(tabs[0], ".picker")
        tabs[0].wait_for("#river-1")
        expect(sorted(texts(tabs[0], ".own b")), sorted(LINKS), "My rivers has")


def saved_while_a_river_opens(browser, site, gap, is_win):
    with browser.new_tabs(2) as (first, second):
        first.visit(site + SLOW_LINK)
        first.wait_for("#copy-link")
        choose_river(first, "#river-2")
        second.visit(site)
        choose_river(second, "#river-1")
        if is_win:
            for word in WOLFS_FORD_AT_PAR[:-1]:
                load(second, word)
                click(second, "#row")
            load(second, WOLFS_FORD_AT_PAR[-1])
        else:
            type_new_word(second, "RE")
        click(first, ".picker")
        first.wait_for("#own-1")
        click_in_turn((first, "#own-1"), (second, "#row" if is_win else "dialog form button"), gap)

        second.visit(site)
        choose_river(second, "#river-1")
        if is_win:
            expect(texts(second, ".logbook b"), WOLFS_FORD_AT_PAR, f"after {gap} s, the log has")
            click(second, ".picker")
            second.wait_for("#river-1")
            expect(texts(second, "#river-1 small"), ["5 seats · par 7 · best 7"], "the card has")
        else:
            open_words(second)
            expect(texts(second, "button:has(.mine)"), ["RE mine"], f"after {gap} s, Words has")


def saved_while_a_word_is_checked(browser, site, gap):
    """Both tabs are on one river here, and the first is busy with par while the second saves."""
    with browser.new_tabs(2) as (first, second):
        for tab in [first, second]:
            tab.visit(site + SLOW_LINK)
            tab.wait_for("main:not(:has(dialog)) #copy-link")
        load(second, "BAT")
        type_new_word(first, "TAOG")
        click_in_turn((first, "dialog form button"), (second, "#row"), gap)

        first.visit(site)
        first.wait_for("#row:focus")
        expect(texts(first, ".logbook b"), ["BAT"], f"after {gap} s, the log has")
        press(first, "Restart")
        open_words(first)
        expect(texts(first, "button:has(.mine)"), ["TAOG mine"], f"after {gap} s, Words has")


def main():
    site = serve_site()
    with open_browser() as browser:
        for gap in [0.1, 0.2]:
            for is_win in [True, False]:
                saved_while_a_river_opens(browser, site, gap, is_win)
        saved_while_a_word_is_checked(browser, site, 0.1)
        for _ in range(20):
            links_opened_together(browser, site)


main()
