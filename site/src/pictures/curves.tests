import test_tabs { css, open_tab }
import ../helpers { moment, points_of }

with test_tabs

test "the curves touch at the meeting date, and show how it has moved" {
  tab = open_tab("/")
  expect tab.texts(css(".curves h2")) == ["Meeting day 29 June, Year 8,611"]
  expect tab.texts(css(".curves .tick")) == ["2,000", "4,000", "6,000", "8,000", "10,000", "years"]
  expect points_of(tab, ".forecast .line.above").last() == (86.1, 41.83)
  expect points_of(tab, ".forecast .line.below").last() == (86.1, 41.83)
  expect tab.count(css(".untended")) == 0
  tab.click("Start a drought")
  expect points_of(tab, ".forecast .line.above").last()?.0 == 87.15
  expect points_of(tab, ".untended .line.above").last()?.0 == 86.1
}

test "dragging across the chart moves through time, until it's let go" {
  tab = open_tab("/")
  tab.resize(1440, 900)
  width = tab.bounding_box(css(".plot")).width
  tab.point_at(css(".plot"), width * 0.5, 20.0)
  tab.pointer_down()
  tab.point_at(css(".plot"), width * 0.11, 20.0)
  tab.pointer_up()
  tab.point_at(css(".plot"), width * 0.5, 20.0)
  expect moment(tab)[0] == "Old forest overhead"
}

test "a finger that scrolls past the chart leaves the moment alone" {
  tab = open_tab("/")
  tab.resize(1440, 900)
  tab.finger_down(css(".plot"), 30.0, 100.0)
  tab.finger_move(css(".plot"), 31.0, 95.0)
  expect moment(tab)[1] == "Year 4,500"
}
