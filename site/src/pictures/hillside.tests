import test_tabs { css, open_tab }
import ../helpers { go_to_year }

with test_tabs

test "forests and villages come and go on the hill" {
  tab = open_tab("/")
  for (number, counts) in [
    (1200, [44, 0, 0]),
    (2100, [8, 10, 0]),
    (2500, [0, 0, 9]),
    (5000, [0, 20, 0]),
  ] {
    go_to_year(tab, number)
    expect [".oak", ".house", ".wall"].map(it => tab.count(css(it))) == counts
  }
}
