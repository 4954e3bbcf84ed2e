// The ways back to the start, from where the timeline is already at or near its left end.
import test_tabs { BrowserTab, css, open_tab, wait }
import ../helpers {
  Pointer, caption, card, click_at, go_to_year, half_a_needle, moment, set_sliders,
}
import ../rules/history { History }
import ../rules/samples { slowest }
import ../rules/timeline { Timeline }

with test_tabs

type Way = key(Text) | click | tap | drag | finger_drag

// The slider reaches half a needle's width past the ruler, so this is the ruler's left end.
const left_end = half_a_needle

fn head_for_the_start(tab: BrowserTab, way: Way) {
  needle = tab.bounding_box(css(".future")).x - tab.bounding_box("Timeline").x
  match way {
    :key(key) => tab.press_in("Timeline", key)
    :click => click_at(tab, "Timeline", left_end, 20.0)
    :tap => click_at(tab, "Timeline", left_end, 20.0, by: :finger)
    :drag => {
      tab.point_at("Timeline", needle, 20.0)
      tab.pointer_down()
      tab.point_at("Timeline", -30.0, 20.0)
      expect moment(tab).year == "Year 1"
      tab.pointer_up()
    }
    :finger_drag => {
      tab.finger_down("Timeline", needle, 20.0)
      tab.finger_move("Timeline", -30.0, 20.0)
      tab.finger_up()
    }
  }
}

test "from Year 10, the keys, a click, a tap and a drag each go to the start, which is remembered" {
  set_time_limit(180s)
  tab = open_tab("/")
  for way in [Way.key("home"), :key("left"), :click, :tap, :drag] {
    go_to_year(tab, 10)
    head_for_the_start(tab, way)
    expect (way, moment(tab).year, moment(tab).wait)
      == (way, "Year 1", "They meet in 8,610 years, 179 days")
    tab.reload()
    expect moment(tab).year == "Year 1"
  }

  go_to_year(tab, 10)
  tab.press_in("Timeline", "right")
  expect moment(tab).year == "Year 17"
}

test "Home goes to the start from Year 80 of the slowest story" {
  set_time_limit(120s)
  tab = open_tab("/")
  go_to_year(tab, 1)
  set_sliders(tab, slowest)
  go_to_year(tab, 80)
  tab.press_in("Timeline", "home")
  expect (moment(tab).year, moment(tab).wait) == ("Year 1", "They meet in 44,692 years, 157 days")
}

const every_way: List<Way> = [
  :key("home"), :key("left"), :key("down"), :key("pagedown"), :click, :tap, :drag, :finger_drag,
]

// The saved place is cleared first, so a "0" there is a move to the very first millisecond.
test "every way to the start gets there, from either end of the first two notches" {
  set_time_limit(300s)
  timeline = Timeline(History {}.ending().time)
  from = each(0, 1, timeline.time_at(1) - 1, timeline.time_at(1), timeline.time_at(2) - 1)
  tab = open_tab("/")
  for way in every_way {
    tab.store(:local, "place", "{from}")
    tab.reload()
    tab.store(:local, "place", none)
    head_for_the_start(tab, way)
    expect (way, tab.stored(:local, "place")) == (way, some("0"))
  }
}

test "in the first notch, a click or a tap anywhere on the needle is one on the left end" {
  set_time_limit(120s)
  tab = open_tab("/")
  tab.resize(390, 1400)
  for x in [1.0, left_end + 2.0, left_end + 9.0] {
    for pointer in [Pointer.finger, :mouse] {
      go_to_year(tab, 10)
      click_at(tab, "Timeline", x, 20.0, by: pointer)
      expect moment(tab).year == "Year 1"
    }
  }
}

test "going to the start is an ordinary move, which pauses play and ends an adjustment" {
  tab = open_tab("/")
  go_to_year(tab, 10)
  tab.type("Drip", "300")
  tab.press_in("Timeline", "home")
  go_to_year(tab, 10)
  tab.type("Drip", "310")
  expect caption(tab).contains("instead of 300")
  tab.set_frame_rate(1)
  tab.click("Play")
  tab.press_in("Timeline", "home")
  wait(3s)
  expect moment(tab).year == "Year 1" and tab.is_visible("Play")
}

test "a scroll, a stray release or another key doesn't go to the start" {
  set_time_limit(120s)
  tab = open_tab("/")
  tab.resize(390, 1400)
  go_to_year(tab, 10)
  for (from, slant) in [(left_end, 0.0), (2.0, -40.0), (15.0, -40.0), (left_end, 90.0)] {
    tab.finger_down("Timeline", from, 20.0)
    tab.finger_move("Timeline", from + slant, -110.0)
    tab.finger_up()
    tab.scroll_by("Timeline", 0.0, -200.0)
  }

  tab.point_at(css(".caption"), 5.0, 5.0)
  tab.pointer_down()
  tab.point_at("Timeline", left_end, 20.0)
  tab.pointer_up()
  tab.point_at("Timeline", left_end, 20.0)
  tab.right_click("Timeline")
  tab.press_in("Timeline", "tab")
  expect moment(tab).year == "Year 10"
}

// At the start, the reader would let go of its band.
test "a click further along doesn't go by way of the start" {
  set_time_limit(120s)
  tab = open_tab("/")
  go_to_year(tab, 5)
  tab.type("Drip", "300")
  go_to_year(tab, 10)
  for button in ["Read the stone", "Older"] { tab.click(button) }

  if each(true, false) { tab.click("Timeline") } else { tab.tap("Timeline") }
  expect moment(tab).year != "Year 10" and card(tab).years == "Year 1 to Year 4; 4 years"
}

test "a slider that's pushed against its low end changes nothing" {
  set_time_limit(120s)
  tab = open_tab("/")
  tab.type("Drip", "30")
  tab.click("Borrow a cupful")
  said = caption(tab)
  tab.press_in("Drip", "home")
  click_at(tab, "Drip", 5.0, 13.0)
  expect caption(tab) == said and moment(tab).year == "Year 4,500"
}
