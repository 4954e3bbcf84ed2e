import test_tabs { css, open_tab }
import ../helpers { go_to_year, moment, store_history }
import ../rules/history { Change }

with test_tabs

test "the enlarged drop's figures, grains and crusts agree, and follow the sliders" {
  tab = open_tab("/")
  expect tab.texts(css(".one-drop h2")) == ["One drop carries 32.00 µg of lime"]
  expect tab.texts(css(".one-drop .amount")) == ["2.40 µg", "20.00 µg", "9.60 µg"]
  expect ["above", "away", "below"].map(it => tab.count(css(".grain.{it}"))) == [5, 40, 19]
  expect tab.attribute(css(".old-stone.upper"), "transform") == "translate(0 -2.4)"
  expect tab.attribute(css(".old-stone.lower"), "transform") == "translate(0 9.6)"
  tab.type("Lime in the water", "400")
  expect tab.texts(css(".one-drop .amount")) == ["3.20 µg", "24.00 µg", "12.80 µg"]
}

test "a borrowed drop leaves no stone, and in a drought there's no drop" {
  tab = open_tab("/")
  tab.click("Borrow a cupful")
  expect tab.texts(css(".one-drop .amount")) == ["0.00 µg", "32.00 µg", "0.00 µg"]
  tab.click("Start a drought")
  expect tab.texts(css(".one-drop h2")) == ["No drop until Year 4,600"]
  expect tab.count(css(".grain")) == 0
}

// The ledger would give this drop's 8,265 ng as 8.27 µg, and its total as 30.41.
test "the enlarged drop's parts give way to its true total" {
  tab = open_tab("/")
  go_to_year(tab, 1501)
  expect tab.texts(css(".one-drop h2")) == ["One drop carries 30.40 µg of lime"]
  expect tab.texts(css(".one-drop .amount")) == ["1.92 µg", "20.22 µg", "8.26 µg"]
}

test "the next drop is promised for the end of a drought that's prolonged later on" {
  tab = open_tab("/")
  go_to_year(tab, 1001)
  tab.click("Start a drought")
  go_to_year(tab, 1050)
  tab.click("Prolong the drought")
  go_to_year(tab, 1020)
  expect tab.texts(css(".one-drop h2")) == ["No drop until Year 1,201"]
}

// With this change, the last drop lands just as the village gives way to the town.
test "the last drop is shown as it was, even if the hill changes as it lands" {
  tab = open_tab("/")
  store_history(tab, [Change { at: 255_007_441_470_000, act: :air(3000) }])
  for notch in ["999", "1000"] {
    tab.type("Timeline", notch)
    expect tab.texts(css(".one-drop .amount")) == ["2.05 µg", "21.75 µg", "8.20 µg"]
  }

  expect moment(tab).detail == "1 January, 00:00:00" and moment(tab).year == "Year 8,701"
}
