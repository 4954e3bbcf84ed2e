import test_tabs { open_tab }
import ../helpers { go_to_year, moment, untended_meeting }

with test_tabs

test "a year after the meeting goes to the meeting, and one that isn't a year goes nowhere" {
  tab = open_tab("/")
  for mistake in ["", "0", "-5", "soon"] {
    tab.type("Go to year", mistake)
    tab.click("Go")
    expect moment(tab).year == "Year 4,500"
  }

  tab.type("Go to year", "2,500")
  tab.click("Go")
  expect moment(tab).year == "Year 2,500"
  go_to_year(tab, 999_999_999_999)
  expect moment(tab) == untended_meeting
}

test "a half-typed year survives a change to history" {
  tab = open_tab("/")
  tab.type("Go to year", "25")
  tab.click("Borrow a cupful")
  expect tab.value("Go to year") == "25"
}
