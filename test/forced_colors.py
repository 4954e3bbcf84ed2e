#!/usr/bin/env python3
"""With forced colors, light and dark, marks have a contrast of 3 to 1, and words of 4.5 to 1.

It goes by the pixels of screenshots, since a style doesn't say what's behind it.
"""
import sys

sys.dont_write_bytecode = True
from chromium import open_tab
from pixels import SCALE, commonest, contrast, pixels_in

# The needle is the part before its element, and the others are their elements.
MARKS = {
    "the needle": ".future::before",
    "the drought's pin": ".pin.drought",
    "the cupful's pin": ".pin.cup",
    "the setting's pin": ".pin:not(.drought, .cup)",
    "the meeting dot": ".curves .meeting",
    "the line for the moment": ".curves .now",
}

# A strip down the element's left side, which is wide enough for any of the marks.
FIND_MARK = """selector => {
  const box = document.querySelector(selector.replace("::before", "")).getBoundingClientRect()
  return { x: box.x - 12, y: box.y - 6, width: 32, height: box.height + 12 }
}"""

# Every word is measured, and these have to be among them in Year 2,000.
WORDS = {"2.40 µg", "stays above", "Birch wood", "1,000 yr", "Centuries"}

FIND_WORDS = """() => {
  const texts = document.createTreeWalker(document.querySelector(".instrument"), NodeFilter.SHOW_TEXT)
  const found = [], range = new Range()
  while (texts.nextNode()) {
    const text = texts.currentNode, parent = text.parentElement
    range.selectNode(text)
    const box = range.getClientRects()[0]
    if (box && /\\w/.test(text.data) && !parent.closest(".sr-only, :disabled, [aria-disabled=true]"))
      found.push([text.data.trim(), !!parent.closest("svg"), box.toJSON()])
  }
  return found
}"""

# A pin mustn't take a click from the slider that it lies on.
CLICKED_AT_PIN = """() => {
  const box = document.querySelector(".pin").getBoundingClientRect()
  return document.elementFromPoint(box.x + box.width / 2, box.y + box.height / 2).ariaLabel
}"""

RING_AND_WANTED = """() => {
  const sample = document.body.appendChild(document.createElement("div"))
  sample.style = "forced-color-adjust: none; outline: 2px solid Highlight"
  const both = [getComputedStyle(document.querySelector(".future"), "::before").outline, getComputedStyle(sample).outline]
  sample.remove()
  return both
}"""


def contrast_of_mark(shown, behind):
    """What a mark reaches in nine of every ten of its rows. It has to be 8 pixels tall."""
    rows = [max(map(contrast, one, other)) for one, other in zip(shown, behind) if one != other]
    return sorted(rows)[len(rows) // 10] if len(rows) >= 8 * SCALE else 1


def contrast_in_picture(shown, behind):
    """The least that a word has with anything behind its ink."""
    pairs = [pair for rows in zip(shown, behind) for pair in zip(*rows) if pair[0] != pair[1]]
    if not pairs:
        return 1
    ink = commonest(pixel for pixel, _ in pairs)
    return min(contrast(ink, under) for pixel, under in pairs if pixel == ink)


def contrast_on_page(shown):
    """Outside the pictures, the browser gives a word a plain background."""
    pixels = [pixel for row in shown for pixel in row]
    background = commonest(pixels)
    return max(contrast(it, background) for it in set(pixels))


def measure(tab):
    """Gives the name of each mark and word, its contrast, and the least that it may have."""
    for name, selector in MARKS.items():
        box = tab.run(FIND_MARK, selector)
        [behind] = pixels_in(tab, [box], selector + " { visibility: hidden }")
        [shown] = pixels_in(tab, [box])
        yield name, contrast_of_mark(shown, behind), 3

    words = tab.run(FIND_WORDS)
    boxes = [box for _, _, box in words]
    without = pixels_in(tab, boxes, "text { fill: transparent !important }")
    for (text, is_in_picture, _), shown, behind in zip(words, pixels_in(tab, boxes), without):
        found = contrast_in_picture(shown, behind) if is_in_picture else contrast_on_page(shown)
        yield f'"{text}"', found, 4.5


def scenes(tab):
    """Takes the page to each scene in turn, and gives its name."""
    tab.open_afresh()
    for label in ["Start a drought", "Years", "Borrow a cupful"]:
        tab.click(label)
    tab.go_to_year(7000)
    tab.run("() => document.querySelector('[aria-label=Drip]').focus()")
    tab.press("ArrowRight")
    tab.go_to_year(2000)
    assert WORDS <= {text for text, _, _ in tab.run(FIND_WORDS)}
    assert tab.run(CLICKED_AT_PIN) == "Timeline"
    yield "Year 2,000"

    tab.go_to_year(4500)
    yield "the needle on the drought's pin"

    tab.tab_to("Timeline")
    ring, wanted = tab.run(RING_AND_WANTED)
    assert ring == wanted, f"the focused needle's ring is {ring}, and not {wanted}"

    # By now the stone has grown under the cutaway's labels.
    tab.click("The last drop")
    yield "the last drop"

    # The curves mark the newest band, just under the line for the moment and the meeting dot.
    tab.click("Read the stone")
    yield "the reader"


faults = []
with open_tab() as tab:
    tab.resize(1280, 800, SCALE)
    for theme in ["light", "dark"]:
        features = {"forced-colors": "active", "prefers-color-scheme": theme}
        tab.call("Emulation.setEmulatedMedia", features=[{"name": k, "value": v} for k, v in features.items()])
        for scene in scenes(tab):
            for name, found, least in measure(tab):
                if found < least:
                    faults.append(f"{theme}, {scene}: {name} has {found:.2f} to 1")

sys.exit("\n".join(faults) or 0)
