import test_tabs { css, open_tab }
import ../helpers { go_to_year }

with test_tabs

test "a cup that's held out in a drought hangs empty until the water comes back" {
  tab = open_tab("/")
  tab.click("Start a drought")
  tab.click("Borrow a cupful")
  for (number, cups, trickles) in [(4500, 1, 0), (4599, 1, 0), (4600, 1, 1), (4601, 0, 0)] {
    go_to_year(tab, number)
    expect (tab.count(css(".scene .cup")), tab.count(css(".scene .trickle"))) == (cups, trickles)
  }

  go_to_year(tab, 4600)
  expect tab.texts(css(".sliders .inflow"))
    == ["Under the village, your cup catches 120 drops an hour and 320 mg a litre."]
}
