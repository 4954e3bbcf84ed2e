import test_tabs { css, open_tab }
import ../helpers { is_inside }
import ../rules/calendar { day }
import ../rules/history { History }
import ../rules/timeline { Timeline }

with test_tabs

test "no ring runs through the label" {
  tab = open_tab("/")
  timeline = Timeline(History {}.ending().time)
  for (days, name) in [(117, "a hair"), (60, "a grain of pollen")] {
    tab.type("Timeline", "{timeline.notch_at(timeline.meeting - days * day)}")
    expect tab.texts(css(".lens .name")) == [name]
    label = tab.bounding_box(css(".lens .name"))
    expect is_inside(label, tab.bounding_box(css(".ring-key rect")))
    expect not tab.bounding_boxes(css(".lens .depths, .yardstick")).any(it => it.overlaps(label))
  }
}
