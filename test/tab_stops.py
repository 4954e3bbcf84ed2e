#!/usr/bin/env python3
"""Wherever Tab goes, the focus can be seen, and moving it changes neither the moment nor what's saved.

It goes by screenshots, so it fails a ring that isn't drawn, is under the dock or is outside the window.
"""
import sys

sys.dont_write_bytecode = True
from chromium import open_tab
from pixels import contrast, pixels_in

# The focus has to change as many pixels as a thin ring round a slider's thumb would. A dimmed
# button's ring is the faintest, at about 2 to 1.
LEAST_PIXELS, LEAST_CONTRAST = 80, 1.5

# The focused control with room for a ring, as far as the window goes.
AROUND_FOCUS = """() => {
  const box = document.activeElement.getBoundingClientRect()
  const { clientWidth, clientHeight } = document.documentElement
  const x = Math.max(0, box.left - 6), y = Math.max(0, box.top - 6)
  return { x, y, width: Math.min(clientWidth, box.right + 6) - x, height: Math.min(clientHeight, box.bottom + 6) - y }
}"""

LINK = "simplified chemistry"
TAKE_BACK = "Take back: A century of drought, Year 4,500"

faults = []


def shows_focus(tab):
    box = tab.run(AROUND_FOCUS)
    if box["width"] < 1 or box["height"] < 1:
        return False
    [shown] = pixels_in(tab, [box])
    tab.run("() => { window.left = document.activeElement; left.blur() }")
    [without] = pixels_in(tab, [box])
    tab.run("() => left.focus({ preventScroll: true })")
    pairs = (pair for rows in zip(shown, without) for pair in zip(*rows) if pair[0] != pair[1])
    return sum(contrast(*pair) >= LEAST_CONTRAST for pair in pairs) >= LEAST_PIXELS


def walk(tab, scene, first, count, back=False):
    """Tabs through this many stops, and gives their names. With `back`, it then returns by Shift and Tab."""
    before = (tab.moment(), tab.saved())
    tab.tab_to(first)
    names = []
    for step in range(2 * count - 1 if back else count):
        if step > 0:
            tab.press("Tab", shift=step >= count)
        names.append(tab.focused())
        if not shows_focus(tab):
            faults.append(f'{scene}: "{names[-1]}" doesn\'t show the focus, going {"back" if step >= count else "on"}')
    assert (tab.moment(), tab.saved()) == before, f"{scene}: moving the focus changed something"
    return names[:count]


def begin(tab, width, height, droughts):
    tab.resize(width, height, 1)
    tab.open_afresh()
    tab.click("Start a drought")
    for _ in range(droughts - 1):
        tab.click("Prolong the drought")


with open_tab() as tab:
    begin(tab, 1280, 800, droughts=1)
    tab.click("Read the stone")
    assert walk(tab, "the reader", LINK, 27, back=True)[-1] == TAKE_BACK
    assert (tab.moment().year, tab.moment().wait) == ("Year 4,500", "They meet in 4,216 years, 154 days")
    assert "place" not in tab.saved()
    assert tab.run("() => document.querySelectorAll('tbody tr').length") == 1

    # The dock covers much of this window, and the list is cards, which are taller than it.
    begin(tab, 320, 700, droughts=6)
    tab.click("Read the stone")
    assert walk(tab, "a phone", LINK, 26, back=True)[-4:] == ["Your changes", "Sort by", "Go to Year 4,500", TAKE_BACK]

    begin(tab, 900, 600, droughts=26)
    tab.click("2")
    assert walk(tab, "the list's second page", "Your changes", 10)[-1] == "Next page"
    tab.click("Take it all back")
    assert walk(tab, "the dialog", "Cancel", 2)[-1] == "Take them back"

sys.exit("\n".join(faults) or 0)
