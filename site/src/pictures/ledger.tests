import test_tabs { css, open_tab }
import ../helpers { go_to_year, number_in }
import ../rules/samples { hundredths_in }

with test_tabs

// The first year has 1,156,320 drops. Of each one's 25,600 ng, 1,623 stay above and 6,757 below.
test "the ledger starts empty, and counts a borrowed cupful as washed away" {
  tab = open_tab("/")
  go_to_year(tab, 2)
  expect tab.texts(css(".ledger dd")) == ["1.88 g", "7.81 g", "19.91 g", "29.60 g"]
  expect ["above", "below", "away"].map(it => number_in(tab, ".ledger rect.{it}", "width"))
    == [63.0, 264.0, 673.0]
  expect ["below", "away"].map(it => number_in(tab, ".ledger rect.{it}", "x")) == [63.0, 327.0]
  go_to_year(tab, 1)
  expect tab.texts(css(".ledger dd")) == ["0.00 µg", "0.00 µg", "0.00 µg", "0.00 µg"]
  tab.click("Borrow a cupful")
  go_to_year(tab, 2)
  expect tab.texts(css(".ledger dd"))
    == ["1.87 g", "7.80 g", "19.93 g", "with 2,500 borrowed drops", "29.60 g"]
}

test "each part is its own weight to the nearest hundredth, and what came in is their sum" {
  tab = open_tab("/")
  for (number, figures) in [
    (34, "61.93 g, 257.84 g, 657.09 g, 976.86 g"),
    (35, "0.06 kg, 0.27 kg, 0.68 kg, 1.01 kg"),
    (142, "0.26 kg, 1.10 kg, 2.81 kg, 4.17 kg"),
    (143, "0.27 kg, 1.11 kg, 2.83 kg, 4.21 kg"),
    (4743, "13.26 kg, 51.19 kg, 97.56 kg, 162.01 kg"),
    (4744, "13.27 kg, 51.20 kg, 97.58 kg, 162.05 kg"),
  ] {
    go_to_year(tab, number)
    expect tab.texts(css(".ledger dd")).join(", ") == figures
  }
}

test "no figure falls as the timeline is stepped from the years to the meeting" {
  set_time_limit(180s)
  tab = open_tab("/")
  tab.click("Years")
  first = tab.value("Timeline").to_int() else panic("the timeline has no notch")
  var before = tab.texts(css(".ledger dd"))
  for notch in first + 1..=1000 {
    tab.type("Timeline", "{notch}")
    after = tab.texts(css(".ledger dd"))
    for row in 0..4 {
      expect hundredths_in(after[row]) >= hundredths_in(before[row])
    }

    before = after
  }

  expect before == ["23.24 kg", "89.49 kg", "172.05 kg", "284.78 kg"]
}
