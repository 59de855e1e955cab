#!/usr/bin/env python3
"""Checks that the page gets by where the browser won't copy a link, or can't load a worker.

A page test's clipboard and workers are simulated, so this uses the built site.
"""
from support.chromium import open_browser, serve_site
from support.player import close_dialog, expect, fill_in, open_form, press, texts, type_in_dialog

QUERY = "?letters=SECRET+LETTER&seats=4&troubles=EEL"


def set_clipboard(tab, answer):
    tab.call(f"() => {{ navigator.clipboard.writeText = () => Promise.{answer}(); document.execCommand = () => false }}")


def copy_link(tab):
    """Returns what the page says of the link."""
    press(tab, "Copy link")
    tab.wait_for(".address")
    tab.wait_until("text => !document.querySelector('dialog').textContent.includes(text)", "Copying")
    return texts(tab, "dialog [role=status]")


def refuses_to_copy(tab, site):
    tab.visit(site + QUERY)
    tab.wait_for("main:not(:has(dialog)) #copy-link")
    set_clipboard(tab, "reject")
    expect(copy_link(tab), ["This browser wouldn’t copy the link, so copy it from here."], "Copy link says")
    expect(texts(tab, ".address"), [site + QUERY], "the link is")


def is_offline(tab, site):
    tab.visit(site)
    tab.wait_for("#row:focus")
    set_clipboard(tab, "resolve")
    tab.send("Network.enable")
    tab.send("Network.emulateNetworkConditions", offline=True, latency=0, downloadThroughput=-1, uploadThroughput=-1)

    fill_in(tab, "SECRET LETTER", 4, ["EEL"])
    press(tab, "Launch")
    tab.wait_for("main:not(:has(dialog)) #copy-link")
    expect(texts(tab, ".score dd"), ["0", "17"], "the score is")

    press(tab, "Words")
    type_in_dialog(tab, "CELT")
    press(tab, "Add")
    tab.wait_for(".mine")
    close_dialog(tab)
    expect(copy_link(tab), ["The link is copied. It has your river, and nothing of your game."], "Copy link says")
    close_dialog(tab)

    open_form(tab)
    press(tab, "Surprise me")
    tab.wait_for(".offered :checked")


def main():
    site = serve_site()
    with open_browser() as browser:
        for check in [refuses_to_copy, is_offline]:
            with browser.new_tabs(1) as [tab]:
                check(tab, site)


main()
