// The lines of the bands without stone, on the stones and in the close-ups.
import json
import test_tabs { BrowserTab, css, open_tab }
import ../helpers { card, go_to_year, step_back }
import ../rules/calendar { hour, year }
import ../rules/history { Change, History }

with test_tabs

const pictures: List<Text> = [
  ".cut.stalactite", ".cut.stalagmite", ".close-up.stalactite", ".close-up.stalagmite",
]

// How many orange lines and how many blue ones each of the four pictures has.
fn expect_lines(tab: BrowserTab, orange: Int, blue: Int) {
  for picture in pictures {
    counts = [".seam.dry", ".seam:not(.dry)"].map(it => tab.count(css("{picture} {it}")))
    expect (picture, counts) == (picture, [orange, blue])
  }
}

// Presses where the picture's line is nearest the tip of its stone.
fn press_line(tab: BrowserTab, picture: Str, is_finger: Bool) {
  (reader, line) = (css(".reader"), tab.bounding_boxes(css("{picture} .seam"))[0])
  tip = if picture.ends_with("stalactite") { line.y + line.height - 0.5 } else { line.y + 0.5 }
  frame = tab.bounding_box(reader)
  (x, y) = (line.x + line.width / 2.0 - frame.x, tip - frame.y)
  if is_finger {
    tab.finger_down(reader, x, y)
    tab.finger_up()
  } else {
    tab.point_at(reader, x, y)
    tab.pointer_down()
    tab.pointer_up()
  }
}

test "a drought just before two wet seconds is an orange line, which a click or a tap chooses" {
  set_time_limit(180s)
  tab = open_tab("/")
  for button in ["The last drop", "Start a drought", "The last drop", "Read the stone"] {
    tab.click(button)
  }

  expect card(tab)[0] == "Band 89 of 89" and tab.count(css(".seam.lit:not(.dry)")) == 4
  tab.click("Older")
  expect card(tab)[0] == "Band 88 of 89" and tab.count(css(".seam.lit.dry")) == 4
  expect_lines(tab, 1, 0)
  for picture in pictures {
    for is_finger in [false, true] {
      tab.click("Older")
      expect card(tab)[0] == "Band 87 of 89"
      expect_lines(tab, 1, 0)
      press_line(tab, picture, is_finger)
      expect card(tab)[0] == "Band 88 of 89"
    }
  }
}

fn read_in_year(number: Int, changes: List<Change>) -> BrowserTab {
  tab = open_tab("/")
  tab.store(:local, "history", json.encode(History { changes }))
  go_to_year(tab, number)
  tab.click("Read the stone")
  tab
}

test "a shared line stands for its drought, until its wet band is chosen" {
  set_time_limit(180s)
  tab = read_in_year(1300, [
    Change { at: 1049 * year, act: :drought },
    Change { at: 1149 * year, act: :cup },
    Change { at: 1149 * year + hour, act: :drip(200) },
  ])
  step_back(tab, 2)
  for picture in pictures {
    step_back(tab, 2)
    expect card(tab)[0] == "Band 11 of 15"
    expect_lines(tab, 1, 0)
    press_line(tab, picture, false)
    expect card(tab)[0] == "Band 12 of 15" and card(tab)[1].starts_with("Year 1,050 to Year 1,149;")
    tab.click("Newer")
    expect card(tab)[..2] == ["Band 13 of 15", "Year 1,150; 1 hour"]
    expect card(tab)[3] == "0 mm; 0 mm; 0 drops; 96 drops"
    expect_lines(tab, 0, 1)
    press_line(tab, picture, false)
    expect card(tab)[0] == "Band 13 of 15"
  }
}
