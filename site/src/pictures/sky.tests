import test_tabs { open_tab }
import ../helpers { moment, number_in }

with test_tabs

test "the sky keeps the same time as the clock" {
  tab = open_tab("/")
  tab.type("Timeline", "756")

  // They meet at 16:34, so this is a little after midnight.
  expect moment(tab).wait == "They meet in 15 hours, 50 minutes"
    and number_in(tab, ".night", "opacity") > 0.5
  tab.click("One afternoon")
  expect number_in(tab, ".night", "opacity") == 0.0
}
