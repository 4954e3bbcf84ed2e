import test_tabs { BrowserTab, css, wait }
import ../helpers {
  CardShown, caption, card, go_to_year, moment, open_reader, set_sliders, step_back, store_history,
  stored_text, take_back_button,
}
import ../rules/calendar { second }
import ../rules/samples { all_at, fastest, slowest }

with test_tabs

fn announced(tab: BrowserTab) -> Text { tab.texts(css(".reader [role=status]")).join("") }

test "an older band is held as time moves, and Go to its end keeps it" {
  tab = open_reader()
  step_back(tab, 33)
  figures = card(tab)
  expect card(tab) == CardShown {
    title: "Band 12 of 45",
    years: "Year 1,101 to Year 1,200; 100 years",
    setting: "Old forest; 96 drops an hour; 416 mg a litre; 1,250 ppm CO₂",
    growth: "1.22 cm; 1.60 cm; 84,096,000 drops",
    lime: "0.34 kg; 1.23 kg; 1.93 kg; 3.50 kg",
  }

  expect moment(tab).year == "Year 4,500"
  tab.click("Go to its end")
  expect moment(tab).year == "Year 1,201" and card(tab).title == "Band 12 of 12"

  // This is past the end, so it doesn't even let go.
  tab.press("right")
  go_to_year(tab, 6000)
  expect card(tab) == CardShown { ..figures, title: "Band 12 of 60" }
  expect stored_text(tab) is none
}

test "going back to the held moment follows the newest again" {
  tab = open_reader()
  step_back(tab, 33)
  go_to_year(tab, 1150)
  expect card(tab).title == "Band 12 of 12"
  expect card(tab).years == "Year 1,101 to Year 1,149; 49 years"
  expect card(tab).growth.starts_with("5.96 mm; 7.85 mm;")
  go_to_year(tab, 1101)
  expect card(tab).title == "Band 11 of 11"
  go_to_year(tab, 6000)
  expect card(tab).title == "Band 60 of 60"
}

test "choosing the newest follows it again, and so does opening the reader afresh" {
  tab = open_reader()
  tab.click("Older")
  for key in each("right", "r r").words() { tab.press(key) }

  go_to_year(tab, 6000)
  expect card(tab).title == "Band 60 of 60"
}

test "dry time is one band, and its first millisecond is held as droughts are taken back" {
  tab = open_reader()
  go_to_year(tab, 1050)
  tab.click("Start a drought")
  tab.click("Prolong the drought")
  go_to_year(tab, 1120)
  tab.type("Drip", "300")
  go_to_year(tab, 4500)
  step_back(tab, 34)
  expect card(tab).title == "Band 11 of 45"
  expect card(tab).years == "Year 1,001 to Year 1,049; 49 years"
  for _ in 0..2 { tab.click("Newer") }

  expect card(tab).title == "Band 13 of 45"
  expect card(tab).years == "Year 1,250 to Year 1,300; 51 years"
  expect card(tab).setting.contains("; 240 drops an hour;")
    and card(tab).growth.starts_with("6.92 mm; 1.31 cm;")
  tab.click("Older")
  expect card(tab) == CardShown {
    title: "Band 12 of 45",
    years: "Year 1,050 to Year 1,249; 200 years; Drought. No stone grew.",
  }

  expect announced(tab) == "Band 12 of 45. Year 1,050 to Year 1,249. Drought. No stone grew."
  tab.click(take_back_button(1))
  expect card(tab) == CardShown {
    title: "Band 12 of 46",
    years: "Year 1,050 to Year 1,149; 100 years; Drought. No stone grew.",
  }

  wait(1s)
  tab.click(take_back_button(1))
  expect card(tab).title == "Band 11 of 46"
  expect card(tab).years == "Year 1,001 to Year 1,100; 100 years"
}

test "reading doesn't end an adjustment" {
  tab = open_reader()
  tab.type("Drip", "310")
  for button in ["Older", "Newer", "Back to the cave", "Read the stone"] { tab.click(button) }

  tab.type("Drip", "300")
  expect caption(tab).starts_with("A drip of 300 drops an hour, from Year 4,500.")
  expect card(tab).title == "Band 45 of 45"
  go_to_year(tab, 4501)
  expect card(tab).title == "Band 46 of 46" and card(tab).years == "Year 4,500; 1 year"
  expect card(tab).growth == "97.2 µm; 199 µm; 2,628,000 drops"
  expect card(tab).lime == "2.70 g; 15.32 g; 66.08 g; 84.10 g"
}

test "Older reaches every band of the slowest story" {
  set_time_limit(480s)
  tab = open_reader()
  go_to_year(tab, 1)
  set_sliders(tab, slowest)
  tab.type("Timeline", "1000")
  expect card(tab).title == "Band 447 of 447"
    and card(tab).years.starts_with("Year 44,601 to Year 44,693;")
  expect card(tab).growth.starts_with("2.20 mm; 1.86 mm;")
  tab.focus("Older")
  for number in reverse 1..447 {
    tab.press("enter")
    expect tab.texts(css(".band-card h3")) == ["Band {number} of 447"]
    if number != 48 { continue }

    expect card(tab).years == "Year 4,701 to Year 4,800; 100 years"
    expect card(tab).setting == "Town; 21 drops an hour; 187 mg a litre; 3,000 ppm CO₂"
    expect card(tab).growth == "1.31 mm; 993 µm; 18,396,000 drops"
    expect card(tab).lime == "36.30 g; 76.42 g; 231.29 g; 344.01 g"
  }
}

test "the arrows step while the focus is in the reader, and stop at the ends" {
  tab = open_reader()
  go_to_year(tab, 250)
  tab.press("left")
  expect card(tab).title == "Band 3 of 3"
  tab.focus("Older")
  for (key, number) in [
    ("right", 3), ("left", 2), ("left", 1), ("left", 1), ("enter", 1), ("right", 2),
  ] {
    tab.press(key)
    expect card(tab).title == "Band {number} of 3"
  }
}

test "reading doesn't pause play, and only a step is announced" {
  tab = open_reader()
  tab.set_frame_rate(5)
  tab.click("Play")
  for key in ["r", "r"] { tab.press(key) }

  wait(1s)
  expect announced(tab) == "" and card(tab).title != "Band 45 of 45"
  tab.press("left")
  (said, title) = (announced(tab), card(tab).title)
  expect said.starts_with(title.cut_text(" of").0)
  wait(1s)
  expect announced(tab) == said and card(tab).title != title and tab.is_visible("Pause")
  tab.click("Go to its end")
  expect tab.is_visible("Play")
}

test "another tab's change keeps the held moment, unless they now meet before it" {
  tab = open_reader()
  tab.click("Older")
  expect announced(tab)
    == "Band 44 of 45. Year 4,301 to Year 4,400. Village. 9.08 mm on the stalactite and 1.31 cm on the stalagmite."
  store_history(tab, all_at(second, [:air(1300)]))
  expect card(tab).title == "Band 45 of 46"
  expect card(tab).years == "Year 4,301 to Year 4,400; 100 years"
  store_history(tab, all_at(second, fastest))
  expect moment(tab).wait.starts_with("They have met, after")
  store_history(tab, [])
  expect moment(tab).year == "Year 4,500" and card(tab).title == "Band 45 of 45"
}

test "an arrow with Alt is left to the browser" {
  tab = open_reader()
  tab.press("alt+left")
  expect card(tab).title == "Band 45 of 45"
  tab.press("left")
  expect card(tab).title == "Band 44 of 45"
  expect card(tab).years == "Year 4,301 to Year 4,400; 100 years"
}
