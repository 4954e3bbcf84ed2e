import test_tabs { BrowserTab, css }
import ../helpers { card, click_at, go_to_year, open_reader, step_back }

with test_tabs

// How thick a band is on the screen. Its box also takes in its sag.
fn pixels_of(tab: BrowserTab, point: Str, band: Str) -> F64 {
  glass = tab.bounding_box(css(".close-up.{point} .depths")).height
  tab.bounding_box(css(".close-up.{point} {band}")).height - glass * sag / (2.0 * radius)
}

// How thick a band is by the scale bar, whose label has to be this one.
fn bars_of(tab: BrowserTab, point: Str, band: Str, label: Str) -> F64 {
  expect tab.texts(css(".close-up.{point} .scale-bar text")) == [label]
  pixels_of(tab, point, band) / tab.bounding_box(css(".close-up.{point} .scale-bar path")).width
}

test "one drop's work is 12 pixels thick, and true to the scale bar, on any screen" {
  set_time_limit(120s)
  tab = open_reader()
  tab.click("The last drop")
  tab.type("Cave air", "400")
  tab.type("Timeline", "1000")
  for (width, height) in [(1280, 720), (1000, 520), (390, 650), (320, 560), (640, 360)] {
    tab.resize(width, height)
    for (point, picometres) in [("stalactite", 92.5), ("stalagmite", 134.0)] {
      expect pixels_of(tab, point, ".lit") >= 12.0
      expect bars_of(tab, point, ".lit", "100 pm").is_near(picometres / 100.0, 0.01)
    }
  }
}

test "the neighbours are to the same scale" {
  set_time_limit(120s)
  tab = open_reader()
  go_to_year(tab, 1150)
  tab.click("Older")
  expect bars_of(tab, "stalactite", ".lit", "2.00 cm").is_near(1.22 / 2.0, 0.01)
  expect bars_of(tab, "stalactite", ".lit + .band", "2.00 cm").is_near(0.596 / 2.0, 0.01)
  expect bars_of(tab, "stalagmite", ".lit + .band", "2.00 cm").is_near(0.785 / 2.0, 0.01)
}

// `down` is in the lens's own units, from its middle.
fn tap_close_up(tab: BrowserTab, point: Str, down: F64) {
  (picture, glass) = (tab.bounding_box(css(".reader")), tab.bounding_box(css(".{point} .depths")))
  y = glass.y - picture.y + glass.height * (radius + down) / (2.0 * radius)
  click_at(tab, css(".reader"), glass.x - picture.x + glass.width / 2.0, y, by: :finger)
}

test "a tap chooses a neighbour, and newer stone is below on the stalactite alone" {
  set_time_limit(120s)
  tab = open_reader()
  step_back(tab, 2)
  for (point, down, number) in [
    ("stalactite", 26.0, 44), ("stalagmite", 38.0, 43), ("stalactite", -26.0, 42),
    ("stalactite", -26.0, 41),
  ] {
    tap_close_up(tab, point, down)
    expect card(tab).title == "Band {number} of 45"
  }
}

test "a drought is a line between its neighbours, which can be tapped" {
  set_time_limit(120s)
  tab = open_reader()
  go_to_year(tab, 101)
  tab.click("Start a drought")
  go_to_year(tab, 301)
  tap_close_up(tab, "stalactite", -13.0)
  expect card(tab).title == "Band 2 of 3" and tab.count(css(".close-up .seam.dry.lit")) == 2
  expect tab.texts(css(".numeral")) == ["1", "3", "1", "3"]
}

test "a band in which no drop has fallen yet is a line, but no drought" {
  tab = open_reader()
  tab.click("The last drop")
  tab.type("Cave air", "400")
  tab.type("Timeline", "999")
  expect tab.count(css(".close-up .seam.lit:not(.dry)")) == 2
  expect card(tab).growth == "0 mm; 0 mm; 0 drops"
  expect card(tab).lime == "0.00 µg; 0.00 µg; 0.00 µg; 0.00 µg"
}
