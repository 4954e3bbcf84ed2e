#!/usr/bin/env python3
"""In the ordinary theme, the needle has a whole ring while the keyboard is on the timeline."""
import sys

sys.dont_write_bytecode = True
from chromium import open_tab
from pixels import SCALE, commonest, contrast, pixels_in

# This is the page's mint as a pixel: opaque, and then its blue, green and red.
MINT = 0xFFC6E39F

# The width has to be scrubber.stet's `needle_width`, and the first case checks both.
NEEDLE_WIDTH, NEEDLE_HEIGHT = 20, 40

# The ring is looked for this far to each side of the needle's middle, and this far above and below.
ACROSS, DOWN = NEEDLE_WIDTH // 2 + 6, NEEDLE_HEIGHT // 2 + 6

# That box, as far as the window goes.
AROUND_NEEDLE = """(across, down) => {
  const future = document.querySelector(".future").getBoundingClientRect()
  const x = future.x - across, y = future.y + future.height / 2 - down
  const { clientWidth, clientHeight } = document.documentElement
  return { x, y, width: Math.min(2 * across, clientWidth - x), height: Math.min(2 * down, clientHeight - y) }
}"""

NEEDLE_SIZE = """() => {
  const { width, height } = getComputedStyle(document.querySelector(".future"), "::before")
  return [width, height].map(parseFloat)
}"""

TIMELINE = "() => document.querySelector('[aria-label=Timeline]').getBoundingClientRect().toJSON()"
LAYOUT = "() => [...document.querySelectorAll('main, .dock *')].map(it => it.getBoundingClientRect().toJSON())"
SCROLLS_SIDEWAYS = "() => document.documentElement.scrollWidth > document.documentElement.clientWidth"


def is_enclosed(rows, start):
    """Whether every way from this pixel to the edge crosses mint."""
    seen, waiting = {start}, [start]
    while waiting:
        x, y = waiting.pop()
        if not (0 <= y < len(rows) and 0 <= x < len(rows[y])):
            return False
        if rows[y][x] != MINT:
            beside = {(x + across, y + down) for across in (-1, 0, 1) for down in (-1, 0, 1)} - seen
            seen |= beside
            waiting += beside
    return True


def ring(tab):
    """Gives "whole" or "none", or else what's wrong with it."""
    [rows] = pixels_in(tab, [tab.run(AROUND_NEEDLE, ACROSS, DOWN)])
    if not any(MINT in row for row in rows):
        return "none"
    x, y = ACROSS * SCALE, DOWN * SCALE
    if not is_enclosed(rows, (x, y)):
        return "broken"
    if min(rows[y][:x].count(MINT), rows[y][x:].count(MINT)) < 2 * SCALE:
        return "thin"
    return "whole" if contrast(MINT, commonest(rows[0])) >= 3 else "faint"


def expect(found, wanted):
    assert found == wanted, f"found {found}, and not {wanted}"


def places_along(tab, shares):
    box = tab.run(TIMELINE)
    return [{"x": box["x"] + box["width"] * it, "y": box["y"] + 20} for it in shares]


def use_mouse(tab, *shares):
    """Clicks this far along the timeline, and drags through any further places."""
    first, *rest = places = places_along(tab, shares)
    strokes = [("mousePressed", first), *(("mouseMoved", it) for it in rest), ("mouseReleased", places[-1])]
    for stroke, place in strokes:
        tab.call("Input.dispatchMouseEvent", type=stroke, button="left", clickCount=1, **place)


def use_finger(tab, *shares):
    first, *rest = places_along(tab, shares)
    for stroke, touches in [("touchStart", [first]), *(("touchMove", [it]) for it in rest), ("touchEnd", [])]:
        tab.call("Input.dispatchTouchEvent", type=stroke, touchPoints=touches)


def the_needle_is_the_size_assumed_here(tab):
    expect(tab.run(NEEDLE_SIZE), [NEEDLE_WIDTH, NEEDLE_HEIGHT])


def it_comes_and_goes_with_the_focus(tab):
    tab.tab_to("Timeline")
    expect(ring(tab), "whole")
    expect((tab.moment().year, tab.moment().wait), ("Year 4,500", "They meet in 4,111 years, 179 days"))
    expect(tab.saved(), {})
    for shift, name, wanted in [(False, "Centuries", "none"), (True, "Timeline", "whole"), (True, "Play", "none")]:
        tab.press("Tab", shift)
        expect((tab.focused(), ring(tab)), (name, wanted))


def it_follows_the_needle(tab):
    tab.tab_to("Timeline")
    tab.press("ArrowRight")
    expect((tab.moment().year, tab.moment().wait), ("Year 4,502", "They meet in 4,109 years, 47 days"))
    expect(ring(tab), "whole")
    tab.press("Home")
    expect((tab.moment().year, ring(tab)), ("Year 1", "whole"))
    tab.press("End")
    expect(tab.moment(), ("29 June, 16:34:00", "Year 8,611", "They have met, after 8,457,421,508 drops"))
    expect(ring(tab), "whole")


def a_key_brings_it_after_a_click(tab):
    use_mouse(tab, 0.5)
    expect((tab.run("() => document.activeElement.value"), ring(tab)), ("500", "none"))
    tab.press("ArrowRight")
    expect(ring(tab), "whole")


def a_tap_or_a_drag_does_not_bring_it(tab):
    for use, shares in [(use_finger, [0.5]), (use_finger, [0.2, 0.3, 0.4]), (use_mouse, [0.2, 0.3, 0.4])]:
        tab.open_afresh()
        use(tab, *shares)
        assert tab.moment().year != "Year 4,500"
        expect(ring(tab), "none")


def it_is_whole_at_both_ends_on_a_phone(tab):
    tab.resize(320, 700, SCALE)
    tab.tab_to("Timeline")
    for key in ["Home", "End"]:
        tab.press(key)
        expect((ring(tab), tab.run(SCROLLS_SIDEWAYS)), ("whole", False))


def it_is_whole_and_shifts_nothing_in_every_layout(tab):
    """These are both sides of each width at which the dock or the page's margin changes."""
    tab.tab_to("Timeline")
    for key in ["Home", "End"]:
        tab.press(key)
        for width in [320, 359, 360, 600, 601, 800, 801, 1100, 1101, 1920]:
            tab.resize(width, 700, SCALE)
            tab.run("() => scrollTo(0, 0)")
            expect((width, key, ring(tab), tab.run(SCROLLS_SIDEWAYS)), (width, key, "whole", False))
            with_ring = tab.run(LAYOUT)
            tab.run("() => document.activeElement.blur()")
            assert tab.run(LAYOUT) == with_ring, f"the ring shifts something at {width} pixels"
            tab.run("() => document.querySelector('[aria-label=Timeline]').focus()")


def the_ringed_needle_can_be_dragged(tab):
    tab.tab_to("Timeline")
    tab.press("Home")
    use_mouse(tab, 0.01, 0.3, 0.5)
    expect(tab.run("() => document.activeElement.value"), "500")


with open_tab() as tab:
    for case in [
        the_needle_is_the_size_assumed_here,
        it_comes_and_goes_with_the_focus,
        it_follows_the_needle,
        a_key_brings_it_after_a_click,
        a_tap_or_a_drag_does_not_bring_it,
        it_is_whole_at_both_ends_on_a_phone,
        it_is_whole_and_shifts_nothing_in_every_layout,
        the_ringed_needle_can_be_dragged,
    ]:
        tab.resize(1280, 800, SCALE)
        tab.open_afresh()
        case(tab)
