import test_tabs { BrowserTab, css, open_tab }
import ../helpers { caption, go_to_year, invitation, is_inside, moment }

with test_tabs

test "each slider changes the meeting, but only holds from its own year on" {
  (slider, usual, setting, effect) = each(
    ("Drip", "120", "240", "They meet 1,242 years, 229 days sooner."),
    ("Lime in the water", "320", "400", "They meet 1,345 years, 278 days sooner."),
    ("Cave air", "1250", "3000", "They must wait 1,224 years, 300 days longer."),
  )
  tab = open_tab("/")
  go_to_year(tab, 3001)
  tab.type(slider, "450")
  tab.type(slider, setting)
  expect caption(tab).cut_text("from Year 3,001. ").1 == effect
  go_to_year(tab, 3000)
  expect tab.value(slider) == usual
  go_to_year(tab, 5000)
  expect tab.value(slider) == setting
}

test "a slider that's put back leaves history as it was" {
  tab = open_tab("/")
  before = moment(tab)
  tab.type("Drip", "300")
  expect moment(tab) != before
  tab.type("Drip", "120")
  expect moment(tab) == before and caption(tab) == invitation
}

test "a caption doesn't say that they meet no time sooner" {
  tab = open_tab("/")
  tab.type("Timeline", "999")
  tab.type("Drip", "150")
  expect caption(tab).cut_text("from Year 8,611. ").1 == "They meet 0.002 seconds sooner."
}

fn words(tab: BrowserTab) -> Text { tab.texts(css(".sliders .inflow"))[0] }

test "the words give what the hill lets through, and the sliders keep their own readings" {
  tab = open_tab("/")
  readings: List<Text> = ["120 drops an hour", "320 mg a litre", "1,250 ppm CO₂"]
  go_to_year(tab, 1001)
  expect words(tab) == "Under the old forest, the cave gets 96 drops an hour and 416 mg a litre."
  expect tab.texts(css(".sliders .reading")) == readings
  tab.click("Start a drought")
  expect words(tab) == "Under the old forest, in this drought, no water reaches the cave."
  expect tab.texts(css(".sliders .reading")) == readings
  go_to_year(tab, 5000)
  expect words(tab) == "Under the town, the cave gets 84 drops an hour and 272 mg a litre."
}

test "the lime is given exactly, and the drip in the whole drops that fall" {
  tab = open_tab("/")
  go_to_year(tab, 5000)
  tab.type("Lime in the water", "325")
  expect words(tab) == "Under the town, the cave gets 84 drops an hour and 276.25 mg a litre."
  go_to_year(tab, 5500)
  tab.type("Drip", "30")
  expect words(tab) == "Under the ruins, the cave gets 31 drops an hour and 292.5 mg a litre."
}

test "while a cup is held out, the words say that the water goes there" {
  tab = open_tab("/")
  tab.click("Borrow a cupful")
  expect words(tab) == "Under the village, your cup catches 120 drops an hour and 320 mg a litre."
  go_to_year(tab, 4501)
  expect words(tab) == "Under the village, the cave gets 120 drops an hour and 320 mg a litre."
}

test "taking hold of a slider stops time before it has moved" {
  tab = open_tab("/")
  tab.click("Play")

  // The thumb is 90 of the 570 steps along.
  slider = tab.bounding_box("Drip")
  tab.point_at("Drip", slider.width * 90.0 / 570.0 + 4.0, slider.height / 2.0)
  tab.pointer_down()
  expect tab.is_visible("Play") and tab.count(css(".pin")) == 0
}

test "the words fit their panel, and the sliders don't shift as they change" {
  set_time_limit(180s)
  tab = open_tab("/")
  tab.resize(each(390, 981, 1280), 2000)
  go_to_year(tab, 1501)
  sliders = tab.bounding_boxes(css(".sliders input"))
  for step in 0..5 {
    match step {
      0 => tab.type("Drip", "30")
      1 => tab.type("Drip", "600")
      2 => tab.type("Lime in the water", "495")
      3 => tab.click("Borrow a cupful")
      else => tab.click("Start a drought")
    }

    expect tab.bounding_boxes(css(".sliders input")) == sliders
    expect is_inside(tab.bounding_box(css(".inflow b")), tab.bounding_box(css(".sliders")))
    expect not tab.overflows_horizontally(css(".inflow"))
  }
}

test "in a small window, a slider isn't behind the dock when Tab reaches it" {
  tab = open_tab("/")
  tab.resize(390, 650)
  for _ in 0..4 { tab.press("tab") }

  expect tab.is_focused("Cave air")
  expect not tab.bounding_box("Cave air").overlaps(tab.bounding_box(css(".dock")))
}
