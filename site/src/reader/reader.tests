import test_tabs { BoundingBox, BrowserTab, css, open_tab }
import ../helpers { CardShown, card, go_to_year, is_inside, open_reader, stored_text }

with test_tabs

fn is_open(tab: BrowserTab) -> Bool {
  expect tab.count(css(".reader, .scene")) == 1
  tab.count(css(".reader")) == 1
}

test "the reader takes the cave's place, until a button, a key or a reload closes it" {
  tab = open_tab("/")
  tab.press("escape")
  expect not is_open(tab)
  if each(true, false) { tab.click("Read the stone") } else { tab.press("r") }
  expect is_open(tab) and tab.is_focused(css(".reader"))
  match each("button", "reload", "r", "escape") {
    "button" => tab.click("Back to the cave")
    "reload" => tab.reload()
    key => tab.press(key)
  }

  expect not is_open(tab) and stored_text(tab) is none
}

test "a held R only opens the reader, and closing leaves the focus at the cave" {
  tab = open_tab("/")
  tab.key_down("r")
  tab.key_repeat("r")
  tab.key_up("r")
  expect is_open(tab)
  tab.click("Back to the cave")
  expect tab.is_focused(css(".main-picture"))
}

test "the card is about the newest band, which a cupful doesn't divide" {
  tab = open_reader()
  expect card(tab) == CardShown {
    title: "Band 45 of 45",
    years: "Year 4,401 to Year 4,499; 99 years",
    setting: "Village; 120 drops an hour; 320 mg a litre; 1,250 ppm CO₂",
    growth: "8.99 mm; 1.30 cm; 104,068,800 drops",
    lime: "0.25 kg; 1.00 kg; 2.08 kg; 3.33 kg",
  }

  go_to_year(tab, 4450)
  tab.click("Borrow a cupful")
  go_to_year(tab, 4500)
  expect card(tab).title == "Band 45 of 45"
  expect card(tab).growth == "8.99 mm; 1.30 cm; 104,066,300 drops; 2,500 drops"
  expect tab.texts(css(".band-card dt")) == [
    "Hill", "Drip", "Lime", "Air", "Stalactite", "Stalagmite", "Fell", "Borrowed",
    "On the ceiling", "On the floor", "Washed away", "Came in",
  ]
  go_to_year(tab, 1)
  expect card(tab) == CardShown { title: "No stone yet." }
}

test "the newest band ends at the meeting" {
  tab = open_reader()
  tab.type("Timeline", "1000")
  expect card(tab).title == "Band 87 of 87"
  expect card(tab).years == "Year 8,601 to Year 8,611; 10 years, 179 days"
  expect card(tab).growth == "953 µm; 1.38 mm; 11,029,508 drops"
  expect card(tab).lime == "26.47 g; 105.88 g; 220.59 g; 352.94 g"
}

test "a band can be one drop's work" {
  tab = open_reader()
  tab.click("The last drop")
  tab.type("Cave air", "400")
  tab.type("Timeline", "1000")
  expect card(tab) == CardShown {
    title: "Band 88 of 88",
    years: "Year 8,611; 5.00 seconds",
    setting: "Village; 120 drops an hour; 320 mg a litre; 400 ppm CO₂",
    growth: "92.5 pm; 134 pm; 1 drop",
    lime: "2.57 µg; 10.28 µg; 19.15 µg; 32.00 µg",
  }

  tab.click("Older")
  expect card(tab).title == "Band 87 of 88"
    and card(tab).growth == "953 µm; 1.38 mm; 11,029,507 drops"
}

test "the reader is scrolled into view, and its fullest card fits, at any size of window" {
  set_time_limit(120s)
  tab = open_tab("/")
  (width, height) = each((360, 640), (390, 844), (640, 800), (1000, 760), (1280, 720))
  tab.resize(width, height)
  for key in ["c", "."] { tab.press(key) }

  tab.click("Read the stone")
  tab.press("left")
  expect tab.is_visible("Borrowed")

  // The page scrolls by whole pixels, so half of one may be left over.
  in_sight = BoundingBox {
    x: 0.0,
    y: -0.5,
    width: F64(width),
    height: tab.bounding_box(css(".dock")).y + 0.5,
  }

  expect tab.bounding_boxes(css(".lintel, .specimen, .steps")).all(it => is_inside(it, in_sight))
  expect is_inside(tab.bounding_box("Go to its end"), tab.bounding_box(css(".band-card")))
  expect is_inside(tab.bounding_box(css(".band-card")), tab.bounding_box(css(".reader")))
  for selector in ["html", ".band-card"] { expect not tab.overflows_horizontally(css(selector)) }
}

test "random clicking never breaks the reader" {
  set_time_limit(240s)
  tab = open_reader()
  for _ in 0..8 {
    tab.run_random_steps(8)
    tab.press("escape")
    tab.click("Read the stone")
  }
}
