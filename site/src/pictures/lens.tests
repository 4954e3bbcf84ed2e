import test_tabs { css, open_tab }
import ../helpers { is_inside, number_in }
import ../rules/calendar { day }
import ../rules/history { History }
import ../rules/timeline { Timeline }

with test_tabs

test "the lens shows the last drop swell, fall and close the gap" {
  tab = open_tab("/")
  expect tab.count(css(".lens")) == 0
  tab.click("One afternoon")
  expect tab.texts(css(".countdown")) == ["480 drops to go"]

  // 101 nm is drawn as large as 88 cm is in the cave.
  expect tab.texts(css(".power")) == ["× 8.7 million"]
  expect tab.texts(css(".gap .large, .lens .name")) == ["101 nm", "a virus"]
  expect number_in(tab, ".yardstick.named", "r").is_near(84.0 * 30.0 / 101.0, 0.1)
  tab.click("The last drop")
  expect tab.texts(css(".countdown")) == ["1 drop to go"]
  expect tab.count(css(".lens.final .swelling")) == 1
  tab.type("Timeline", "990")
  expect tab.count(css(".lens .falling")) == 1
  expect tab.attribute(css(".tip.below"), "style")?.contains(" 42px") == true
  tab.type("Timeline", "1000")
  expect tab.count(css(".bead")) == 0 and tab.count(css(".lens .touch")) == 1
}

test "no ring runs through the label" {
  tab = open_tab("/")
  timeline = Timeline(History {}.ending().time)
  for (days, name) in [(117, "a hair"), (60, "a grain of pollen")] {
    tab.type("Timeline", "{timeline.notch_at(timeline.meeting - days * day)}")
    expect tab.texts(css(".lens .name")) == [name]
    label = tab.bounding_box(css(".lens .name"))
    expect is_inside(label, tab.bounding_box(css(".ring-key rect")))
    expect not tab.bounding_boxes(css(".lens .depths, .yardstick")).any(it => it.overlaps(label))
  }
}
