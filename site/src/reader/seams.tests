// The lines of the bands without stone, on the stones and in the close-ups.
import test_tabs { BrowserTab, css, open_tab }
import ../helpers { Pointer, card, click_at, go_to_year, step_back, store_history }
import ../rules/calendar { century, hour, minute, year }
import ../rules/history { Change }

with test_tabs

const pictures: List<Text> = [
  ".cut.stalactite", ".cut.stalagmite", ".close-up.stalactite", ".close-up.stalagmite",
]

// How many orange lines and how many blue ones each of the four pictures has.
fn expect_lines(tab: BrowserTab, orange: Int, blue: Int) {
  for picture in pictures {
    counts = [".seam.dry", ".seam:not(.dry)"].map(it => tab.count(css("{picture} {it}")))
    expect (picture, counts) == (picture, [orange, blue])
  }
}

// Clicks or taps where the picture's line is nearest the tip of its stone.
fn click_line(tab: BrowserTab, picture: Str, pointer: Pointer) {
  (reader, line) = (css(".reader"), tab.bounding_boxes(css("{picture} .seam"))[0])
  tip = if picture.ends_with("stalactite") { line.y + line.height - 0.5 } else { line.y + 0.5 }
  frame = tab.bounding_box(reader)
  click_at(tab, reader, line.x + line.width / 2.0 - frame.x, tip - frame.y, by: pointer)
}

test "a drought just before two wet seconds is an orange line, which a click or a tap chooses" {
  set_time_limit(180s)
  tab = open_tab("/")
  for button in ["The last drop", "Start a drought", "The last drop", "Read the stone"] {
    tab.click(button)
  }

  expect card(tab).title == "Band 89 of 89" and tab.count(css(".seam.lit:not(.dry)")) == 4
  tab.click("Older")
  expect card(tab).title == "Band 88 of 89" and tab.count(css(".seam.lit.dry")) == 4
  expect_lines(tab, 1, 0)
  for picture in pictures {
    for pointer in Pointer.all {
      tab.click("Older")
      expect card(tab).title == "Band 87 of 89"
      expect_lines(tab, 1, 0)
      click_line(tab, picture, pointer)
      expect card(tab).title == "Band 88 of 89"
    }
  }
}

test "a shared line stands for its drought, until its wet band is chosen" {
  set_time_limit(180s)
  tab = open_tab("/")
  store_history(tab, [
    Change { at: 1049 * year, act: :drought },
    Change { at: 1149 * year, act: :cup },
    Change { at: 1149 * year + hour, act: :drip(200) },
  ])
  go_to_year(tab, 1300)
  tab.click("Read the stone")
  step_back(tab, 2)
  for picture in pictures {
    step_back(tab, 2)
    expect card(tab).title == "Band 11 of 15"
    expect_lines(tab, 1, 0)
    click_line(tab, picture, :mouse)
    expect card(tab).title == "Band 12 of 15"
      and card(tab).years.starts_with("Year 1,050 to Year 1,149;")
    tab.click("Newer")
    expect card(tab).title == "Band 13 of 15" and card(tab).years == "Year 1,150; 1 hour"
    expect card(tab).growth == "0 mm; 0 mm; 0 drops; 96 drops"
    expect_lines(tab, 0, 1)
    click_line(tab, picture, :mouse)
    expect card(tab).title == "Band 13 of 15"
  }
}

// `dry` and `wet` have no stone, and a `film` has a drop or two, which is far too thin to see.
type Kind = dry | wet | film

// Bands of these kinds from Year 51 on, with thick ones before and after.
fn changes_for(kinds: [Kind]) -> List<Change> {
  var changes = List<Change>(), at = 50 * year + 1
  for index, kind in kinds {
    changes.push(Change { at, act: if kind == :dry { :drought } else { :air(400 + 50 * index) } })
    at += match kind {
      :dry => century
      :wet => 1
      :film => minute
    }
  }

  changes + [Change { at, act: :air(3000) }]
}

fn choose_band(tab: BrowserTab, number: Int) {
  loop {
    shown = tab.texts(css(".band-card h3"))[0].words().list()[1].to_int() else panic("no band")
    if shown == number { return }
    tab.click(if shown > number { "Older" } else { "Newer" })
  }
}

test "of any bands in one place, the line on top is the chosen, the newest drought or the newest" {
  set_time_limit(300s)
  kinds = [each(Kind.dry, Kind.wet), each(Kind.dry, Kind.wet, Kind.film), each(Kind.dry, Kind.wet)]

  // Two droughts on end are one band.
  if kinds[1] == :dry and kinds.count(it => it == :dry) > 1 { return }

  tab = open_tab("/")
  store_history(tab, changes_for(kinds))
  go_to_year(tab, 300)
  tab.click("Read the stone")
  for chosen in 1..=4 {
    // Band 1 is thick, and the three are Bands 2 to 4.
    is_line_chosen = chosen > 1 and kinds[chosen - 2] != :film
    expected = if is_line_chosen {
      chosen
    } else {
      (kinds.find_last_where(it => it == :dry) else 2) + 2
    }

    for picture in pictures {
      choose_band(tab, chosen)
      top = "{picture} {if picture.starts_with(".cut") { "" } else { "[clip-path]" }} > :last-child"
      expect tab.count(css("{top}.dry, {top} .dry")) == Int(kinds[expected - 2] == :dry)
      expect tab.count(css("{picture} .seam")) == 1 + Int(kinds[1] == :film)
      tab.click(css(top))
      expect card(tab).title.starts_with("Band {expected} of")
    }
  }
}
