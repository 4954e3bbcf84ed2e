import test_tabs { open_tab }
import ../helpers { go_to_year, moment, untended_meeting }

with test_tabs

test "a century earlier stops at the start, and a century later at the meeting" {
  tab = open_tab("/")
  go_to_year(tab, 60)
  tab.press(",")
  expect moment(tab).year == "Year 1" and moment(tab).wait == "They meet in 8,610 years, 179 days"
  go_to_year(tab, 8600)
  tab.press(".")
  expect moment(tab) == untended_meeting
}
