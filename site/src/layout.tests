// Whether the page fits its window, and keeps what has the focus in sight.
import test_tabs { BoundingBox, BrowserTab, css, open_tab }
import ./helpers { is_inside, moment, store_history }
import ./rules/cave { Act }
import ./rules/samples { all_at, fastest, slowest }

with test_tabs

test "the page fits a phone, a tablet and a laptop" {
  tab = open_tab("/")
  tab.click("Start a drought")
  tab.type("Timeline", "1000")
  for width in [360, 820, 1120] {
    tab.resize(width, 800)
    expect not tab.overflows_horizontally(css("html"))
  }
}

test "the cave, its panels and the timeline fit 1280 by 720, and a phone cuts nothing off" {
  tab = open_tab("/")
  tab.resize(1280, 720)
  tab.click("Borrow a cupful")
  parts = tab.bounding_boxes(css(".scene, .panel, .dock"))
  expect parts.size == 7
  for box in parts {
    expect is_inside(box, BoundingBox { x: 0.0, y: 0.0, width: 1280.0, height: 720.0 })
    expect parts.count(it => it.overlaps(box)) == 1
  }

  tab.resize(390, 800)
  for selector in ["html", ".one-drop", ".sliders", ".cutaway", ".curves", ".ledger"] {
    expect not tab.overflows_horizontally(css(selector))
  }
}

test "whatever Tab reaches is in sight, at any size of window" {
  set_time_limit(240s)
  tab = open_tab("/")
  (width, height) = each((390, 650), (640, 600), (900, 1000), (1000, 520), (1280, 720))
  tab.resize(width, height)
  tab.press("c")

  // The page scrolls by whole pixels, so half of one may be left over.
  window = BoundingBox { x: 0.0, y: 0.0, width: F64(width), height: F64(height) + 0.5 }
  for _ in 0..30 {
    tab.press("tab")
    focused = tab.bounding_box(css(":focus"))
    expect is_inside(focused, window)
    expect focused.overlaps(tab.bounding_box(css(".dock"))) == (tab.count(css(".dock :focus")) == 1)
    if tab.is_focused("Take back: A borrowed cupful, Year 4,500") { break }
  }

  expect tab.is_focused("Take back: A borrowed cupful, Year 4,500")
}

// Each name is inside its button and the window, and names on one line are 6 pixels apart. Above
// 800 pixels, the buttons' own padding is more than that.
fn expect_whole_names(tab: BrowserTab, width: Int) {
  space = if width > 800 { 0.0 } else { 6.0 }
  expect (width, tab.overflows_horizontally(css("html, .stages button, .acts button")))
    == (width, false)
  names = tab.bounding_boxes(css(".stages button"))
  expect (width, names.count(it => it.x >= 0.0 and it.x + it.width <= F64(width))) == (width, 5)
  for index in 1..names.size {
    (before, name) = (names[index - 1], names[index])
    is_clear = name.y >= before.y + before.height or name.x >= before.x + before.width + space
    expect (width, index, is_clear) == (width, index, true)
  }
}

test "at 320 pixels, the stages' names are whole and apart, and the page doesn't scroll sideways" {
  set_time_limit(120s)
  tab = open_tab("/")
  tab.resize(320, 700)
  expect tab.texts(css(".stages button"))
    == ["Centuries", "Years", "Days", "One afternoon", "The last drop"]
  for button in ["Read the stone", "Start a drought", "Back to the cave", "Take it back"] {
    expect_whole_names(tab, 320)
    tab.click(button)
  }

  tab.click("The last drop")
  expect moment(tab).detail == "29 June, 16:33:55" and moment(tab).year == "Year 8,611"
}

// These are phones' widths, and both sides of each width at which the layout changes.
const widths: List<Int> = [
  320, 340, 360, 375, 390, 600, 601, 800, 801, 980, 981, 1100, 1101, 1200, 1201, 1920,
]

// The stages lie differently in the slowest story and the fastest, and a long list has pages.
test "at any width and in any story, the names are whole and the page doesn't scroll sideways" {
  set_time_limit(300s)
  acts: List<Act> = match each(0..4) {
    0 => []
    1 => slowest
    2 => fastest
    else => List.filled(60, Act.drought)
  }

  tab = open_tab("/")
  store_history(tab, all_at(0, acts))
  for scene in 0..3 {
    match scene {
      0 => for key in ["l", "c"] { tab.press(key) }
      1 => for key in ["r", ",", "d"] { tab.press(key) }
      else => tab.type("Timeline", "1000")
    }

    for width in widths {
      tab.resize(width, 700)
      expect_whole_names(tab, width)
    }
  }
}
