import test_tabs { BrowserTab, css }
import ../helpers { Pointer, card, click_at, go_to_year, open_reader, step_back }

with test_tabs

fn height_of(tab: BrowserTab, selector: Str) -> F64 { tab.bounding_box(css(selector)).height }

test "the stones fill the niche, however young they are" {
  set_time_limit(120s)
  tab = open_reader()
  for number in [2, 500, 9000] {
    go_to_year(tab, number)
    drawn = tab.bounding_boxes(css(".cut .band:first-child")).sum(it => it.height)
    expect 0.84 < drawn / height_of(tab, ".niche") < 0.9
  }
}

// Under the heath every century adds the same, so the second of three is the middle third.
test "a click or a tap chooses the band under it, which is lit in both stones" {
  set_time_limit(120s)
  tab = open_reader()
  go_to_year(tab, 301)
  point = each("stalactite", "stalagmite")
  pointer = each(Pointer.mouse, Pointer.finger)
  whole = css(".cut.{point}")
  box = tab.bounding_box(whole)
  for number in [2, 1, 3] {
    from_root = (F64(number) - 0.5) / 3.0
    depth = if point == "stalactite" { from_root } else { 1.0 - from_root }
    click_at(tab, whole, box.width / 2.0, box.height * depth, by: pointer)
    expect card(tab).title == "Band {number} of 3"
    for stone in [".cut.stalactite", ".cut.stalagmite"] {
      lit = height_of(tab, "{stone} .lit") / height_of(tab, "{stone} .band:first-child")
      expect lit.is_near(F64(number) / 3.0, 0.01)
    }
  }
}

test "a band without stone is a line, even if there's no stone at all" {
  tab = open_reader()
  go_to_year(tab, 1)
  expect tab.count(css(".cut")) == 0
  tab.click("Start a drought")
  go_to_year(tab, 50)
  expect tab.count(css(".cut .seam.dry.lit")) == 2 and tab.count(css(".cut .band")) == 0
  go_to_year(tab, 301)
  expect tab.count(css(".cut .seam:not(.lit)")) == 2 and tab.count(css(".cut .band")) == 4
  step_back(tab, 2)
  expect tab.count(css(".cut .lit")) == 2 and tab.count(css(".cut .seam.lit")) == 2
}
