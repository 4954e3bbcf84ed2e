import test_tabs { css, open_tab }
import ../helpers { go_to_year, listed, moment, untended_meeting }

with test_tabs

test "the keys move through time and reach in, but leave a field its own keys" {
  tab = open_tab("/")
  for key in [",", ",", ".", "d"] { tab.press(key) }

  tab.press_in("Go to year", "c")
  expect listed(tab).map(it => "{it.what}, {it.when}") == ["A century of drought, Year 4,400"]
  expect tab.count(css(".pin")) == 1
}

test "a century earlier stops at the start, and a century later at the meeting" {
  tab = open_tab("/")
  go_to_year(tab, 60)
  tab.press(",")
  expect moment(tab).year == "Year 1" and moment(tab).wait == "They meet in 8,610 years, 179 days"
  go_to_year(tab, 8600)
  tab.press(".")
  expect moment(tab) == untended_meeting
}

test "a key that's held down only acts once" {
  tab = open_tab("/")
  for key in ["d", "c", "p"] {
    tab.key_down(key)
    tab.key_repeat(key)
    tab.key_up(key)
  }

  expect tab.count(css(".pin")) == 2 and tab.is_visible("Pause")
}
