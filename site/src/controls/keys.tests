import test_tabs { open_tab }
import ../helpers { go_to_year, moment }

with test_tabs

test "a century earlier stops at the start, and a century later at the meeting" {
  tab = open_tab("/")
  go_to_year(tab, 60)
  tab.press(",")
  expect moment(tab)[1..] == ["Year 1", "They meet in", "8,610 years, 179 days"]
  go_to_year(tab, 8600)
  tab.press(".")
  expect moment(tab)
    == ["29 June, 16:34:00", "Year 8,611", "They have met, after", "8,457,421,508 drops"]
}
