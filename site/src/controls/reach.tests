import test_tabs { css, open_tab }
import ../helpers { caption, meeting_day }

with test_tabs

test "taking back a nudge restores the setting before it" {
  tab = open_tab("/")
  tab.type("Drip", "300")
  tab.reload()
  tab.type("Drip", "310")
  (said, listed) = (caption(tab), tab.texts(css("tbody td")))
  tab.click("Take it back")
  expect (tab.value("Drip"), meeting_day(tab)) == ("300", "4 June, Year 7,523")
  tab.reload()
  expect (tab.value("Drip"), meeting_day(tab)) == ("300", "4 June, Year 7,523")
  expect said
    == "A drip of 310 drops an hour instead of 300, from Year 4,500. "
      + "They meet 18 years, 259 days sooner."
  expect listed.size == 4 and listed[2] == "They meet 1,106 years, 284 days sooner."
}
