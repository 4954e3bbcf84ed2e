import test_tabs { css, open_tab, wait }
import ../helpers {
  MomentShown, go_to_year, half_a_needle, meeting_day, moment, number_in, untended_meeting,
}

with test_tabs

test "the timeline runs from the first drop to the last, and slows on the way" {
  tab = open_tab("/")
  tab.type("Timeline", "0")
  expect moment(tab) == MomentShown {
    detail: "Heath overhead",
    year: "Year 1",
    wait: "They meet in 8,610 years, 179 days",
  }

  expect tab.texts(css(".pace b")) == ["326 years"]
  tab.click("One afternoon")
  expect moment(tab)
    == MomentShown { detail: "29 June, 12:34:00", year: "Year 8,611", wait: "They meet in 4 hours" }
  expect tab.texts(css(".pace b")) == ["4 hours"]
  tab.type("Timeline", "999")
  expect moment(tab) == MomentShown {
    detail: "29 June, 16:33:59",
    year: "Year 8,611",
    wait: "They meet in 0.01 seconds",
  }
}

test "the slider reaches half a needle past each end of the ruler" {
  tab = open_tab("/")
  (ruler, slider) = (tab.bounding_box(css(".track")), tab.bounding_box("Timeline"))
  expect needle_width == 2.0 * half_a_needle
  expect (ruler.x - slider.x, slider.width - ruler.width) == (half_a_needle, needle_width)
}

test "the needle follows the pointer along the timeline" {
  tab = open_tab("/")
  track = tab.bounding_box(css(".track"))
  tab.point_at(css(".track"), track.width * 0.1, 15.0)
  tab.pointer_down()
  tab.point_at(css(".track"), track.width * 0.9, 15.0)
  tab.pointer_up()
  expect tab.bounding_box(css(".track .future")).width.is_near(track.width * 0.1, 2.0)
  expect tab.texts(css(".stages [aria-current=true]")) == ["One afternoon"]
}

test "taking hold of the needle stops time before it has moved" {
  tab = open_tab("/")
  needle = tab.bounding_box(css(".future")).x - tab.bounding_box("Timeline").x
  tab.set_frame_rate(1)
  tab.click("Play")
  tab.point_at("Timeline", needle, 20.0)
  tab.pointer_down()
  wait(3s)
  expect moment(tab).year == "Year 4,500"
}

// A notch is 16.3 years, and the birches come after 300.
test "the timeline's ruler shows the hill's ages as far as the meeting" {
  tab = open_tab("/")
  expect tab.count(css(".track .age")) == 87
  expect number_in(tab, ".track .land-heath:nth-child(3) + .land-birches", "x") == 18.0
}

// A notch is 16.3 years here, so 4,499 years is 275 of them.
test "a change's pin stays at its date" {
  tab = open_tab("/")
  tab.click("Borrow a cupful")
  tab.click("Days")
  expect tab.attribute(css(".pin.cup"), "style") == "left: 27.5%;"
}

test "six cupfuls turn the afternoon into an evening, and End goes to the new meeting" {
  tab = open_tab("/")
  for _ in 0..6 { tab.click("Borrow a cupful") }

  expect tab.texts(css(".stages button"))[3] == "One evening"
  tab.press_in("Timeline", "end")
  expect moment(tab) == MomentShown { ..untended_meeting, detail: "4 July, 21:34:00" }
}

test "a change that the meeting has overtaken has no pin, until the meeting moves back" {
  tab = open_tab("/")
  go_to_year(tab, 8000)
  tab.click("Borrow a cupful")
  go_to_year(tab, 1000)
  tab.type("Drip", "300")
  expect meeting_day(tab) == "14 December, Year 6,739" and tab.count(css("tbody tr")) == 2
  expect tab.count(css(".pin")) == 1 and tab.count(css(".pin:not(.cup, .drought)")) == 1
  tab.click("Take it back")
  expect tab.count(css(".pin")) == 1 and tab.count(css(".pin.cup")) == 1
}
