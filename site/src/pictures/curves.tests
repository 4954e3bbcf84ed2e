import test_tabs { BrowserTab, css, open_tab }
import ../helpers {
  click_at, go_to_year, is_inside, meeting_day, moment, points_of, set_sliders, untended_meeting,
}
import ../rules/samples { fastest, slowest }

with test_tabs

test "the curves touch at the meeting date, and show how it has moved" {
  tab = open_tab("/")
  expect tab.texts(css(".curves h2")) == ["Meeting day 29 June, Year 8,611"]
  expect tab.texts(css(".curves .tick")) == ["2,000", "4,000", "6,000", "8,000", "10,000", "years"]
  expect points_of(tab, ".forecast .line.above").last() == (86.1, 41.83)
  expect points_of(tab, ".forecast .line.below").last() == (86.1, 41.83)
  marker = tab.attribute(css(".curves .meeting"), "style") else panic("there's no marker")
  expect marker.contains("left: 86.1") and marker.contains("top: 41.8")
  expect tab.count(css(".untended")) == 0
  tab.click("Start a drought")
  expect points_of(tab, ".forecast .line.above").last()?.0 == 87.15
  expect points_of(tab, ".untended .line.above").last()?.0 == 86.1
}

test "dragging across the chart moves through time, until it's let go" {
  tab = open_tab("/")
  tab.resize(1440, 900)
  width = tab.bounding_box(css(".plot")).width
  tab.point_at(css(".plot"), width * 0.5, 20.0)
  tab.pointer_down()
  tab.point_at(css(".plot"), width * 0.11, 20.0)
  tab.pointer_up()
  tab.point_at(css(".plot"), width * 0.5, 20.0)
  expect moment(tab).detail == "Old forest overhead"
}

test "a finger that scrolls past the chart leaves the moment alone" {
  tab = open_tab("/")
  tab.resize(1440, 900)
  tab.finger_down(css(".plot"), 30.0, 100.0)
  tab.finger_move(css(".plot"), 31.0, 95.0)
  expect moment(tab).year == "Year 4,500"
}

test "no line crosses the key, whether they meet very early or very late" {
  set_time_limit(120s)
  tab = open_tab("/")
  go_to_year(tab, 1001)
  tab.type("Drip", "30")
  expect_a_clear_key(tab)
  tab.click("Take it back")
  for settings in [fastest, slowest] {
    go_to_year(tab, 1)
    set_sliders(tab, settings)
    tab.click("Days")
    expect_a_clear_key(tab)
  }
}

fn expect_a_clear_key(tab: BrowserTab) {
  for width in [390, 1280] {
    tab.resize(width, 720)
    words = tab.bounding_box(css(".curves .key", text: "if left alone"))
    lines = tab.bounding_boxes(css(".curves .line, .curves .now"))
    expect lines.size == 7 and not lines.any(it => it.overlaps(words))
  }
}

// The line for the present sweeps the whole drawing, so no place inside it is safe for words.
test "all the chart's words are in its panel, outside its drawing and clear of each other" {
  set_time_limit(120s)
  tab = open_tab("/")
  go_to_year(tab, 1)
  for drip in ["600", "70", "30"] {
    tab.type("Drip", drip)
    for width in [360, 390, 601, 981, 1280] {
      tab.resize(width, 720)
      (panel, drawing) = (tab.bounding_box(css(".curves")), tab.bounding_box(css(".plot svg")))
      labels = tab.bounding_boxes(css(".curves :is(h2, text, span:not(:empty))"))
      expect labels.size > 5
      for label in labels {
        expect is_inside(label, panel) and not label.overlaps(drawing)
        expect labels.filter(it => it.overlaps(label)) == [label]
      }
    }
  }
}

// The chart's 100 units are 10,000 years.
test "the curves mark the chosen band's years, while the reader is open" {
  tab = open_tab("/")
  for (key, ends) in [("r", [44.0, 44.99]), ("left", [43.0, 44.0])] {
    tab.press(key)
    expect points_of(tab, ".curves .marked")[..2].map(it => it.0.round_to(2)) == ends
  }

  tab.press("r")
  expect tab.count(css(".curves .marked")) == 0
}

test "a click past the meeting dot goes to the meeting, and the years stretch to a later one" {
  set_time_limit(120s)
  tab = open_tab("/")
  dot = tab.bounding_box(css(".curves .meeting"))
  click_at(tab, css(".plot"), dot.x + dot.width + 10.0 - tab.bounding_box(css(".plot")).x, 20.0)
  expect moment(tab) == untended_meeting
  tab.press_in("Timeline", "left")
  expect tab.texts(css(".plaque text"))
    == ["17.6 pm", "no room for", "an atom", "8,457,421,507", "drops so far"]
  tab.press_in("Timeline", "home")
  set_sliders(tab, slowest)
  expect meeting_day(tab) == "7 June, Year 44,693"
  expect tab.texts(css(".curves .tick"))
    == ["8,000", "16,000", "24,000", "32,000", "40,000", "48,000", "years"]
}
