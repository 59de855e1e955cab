"""Plays the built site, and reads it back, for the scripts in test/."""
import sys

WOLFS_FORD_AT_PAR = "AFT AT ABETS AS ALOES SO WORKS".split()

# Finds a button, or a field's label, by what it's called.
FIND_CONTROL = """label => [...document.querySelectorAll("button, label")]
  .find(it => (it.ariaLabel ?? it.textContent.trim()) == label)"""


def expect(found, wanted, what):
    if found != wanted:
        sys.exit(f"{what}: {found}, and not {wanted}")


def click(tab, selector):
    tab.wait_for(selector)
    tab.call("selector => document.querySelector(selector).click()", selector)


def press(tab, label):
    tab.wait_until(FIND_CONTROL, label)
    tab.call(f"label => ({FIND_CONTROL})(label).click()", label)


def load(tab, word):
    for key in word:
        tab.send("Input.dispatchKeyEvent", type="keyDown", key=key)


def type_in_dialog(tab, text):
    """Types in the first field of the dialog that's open."""
    tab.wait_for("dialog input:enabled")
    tab.call("() => document.querySelector('dialog input').focus()")
    tab.send("Input.insertText", text=text)


def close_dialog(tab):
    press(tab, "Close")
    tab.wait_for("main:not(:has(dialog))")


def open_form(tab):
    press(tab, "Choose a river")
    press(tab, "Make a river")


def fill_in(tab, letters, seats, troubles):
    open_form(tab)
    type_in_dialog(tab, letters)
    for label in [f"{seats} seats", *troubles]:
        press(tab, label)


def texts(tab, selector):
    return tab.call("selector => [...document.querySelectorAll(selector)].map(it => it.textContent.trim())", selector)
