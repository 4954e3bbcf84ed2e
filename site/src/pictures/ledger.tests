import test_tabs { css, open_tab }
import ../helpers { go_to_year, number_in }

with test_tabs

// The first year has 1,156,320 drops. Of each one's 25,600 ng, 1,623 stay above and 6,757 below.
test "the ledger starts empty, and counts a borrowed cupful as washed away" {
  tab = open_tab("/")
  go_to_year(tab, 2)
  expect tab.texts(css(".ledger dd")) == ["1.88 g", "7.81 g", "19.91 g", "29.60 g"]
  expect ["above", "below", "away"].map(it => number_in(tab, ".ledger rect.{it}", "width"))
    == [63.0, 264.0, 673.0]
  go_to_year(tab, 1)
  expect tab.texts(css(".ledger dd")) == ["0.00 µg", "0.00 µg", "0.00 µg", "0.00 µg"]
  tab.click("Borrow a cupful")
  go_to_year(tab, 2)
  expect tab.texts(css(".ledger dd"))
    == ["1.87 g", "7.80 g", "19.93 g", "with 2,500 borrowed drops", "29.60 g"]
}
