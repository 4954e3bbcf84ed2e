import test_tabs { BrowserTab, css, open_blank_tab, open_tab, wait }
import ./helpers { caption, go_to_year, invitation, meeting_day, moment }
import ./rules/calendar { year }
import ./rules/history { History }

with test_tabs

const meeting = History {}.ending().time

fn opened_with(stored_key: Str, text: Str) -> BrowserTab {
  tab = open_blank_tab()
  tab.store(:local, stored_key, text)
  tab.visit("/")
  tab
}

test "the page opens paused at the place that's remembered, from the first moment to the last" {
  (time, shown) = each(
    (0, "Heath overhead; Year 1; They meet in; 8,610 years, 179 days"),
    (meeting - 1, "29 June, 16:33:59; Year 8,611; They meet in; 0.001 seconds"),
  )
  tab = opened_with("place", "{time}")
  wait(1s)
  expect moment(tab).join("; ") == shown and tab.is_visible("Play")
}

test "a place that can't be used is passed over without a word" {
  tab = open_tab("/")
  go_to_year(tab, 1050)
  tab.click("Start a drought")
  tab.store(:local, "place", none)
  tab.reload()
  usual = tab.screen()
  expect moment(tab)[1] == "Year 4,500" and caption(tab) == invitation
  expect tab.texts(css("tbody td"))[..2] == ["Year 1,050", "A century of drought"]
  for text in [
    "soon",
    "",
    "-1",
    "1.5",
    "null",
    "{9000 * year}",
    "{Int.max_value()}",
    "9".repeat(30),
  ] {
    tab.store(:local, "place", text)
    tab.reload()
    expect (text, tab.screen()) == (text, usual)
  }
}

test "a history that was saved before there were places opens where it did" {
  tab = opened_with(
    "history",
    `{"changes":[{"at":0,"act":{"drip":600}},{"at":0,"act":{"lime":500}},{"at":0,"act":{"air":400}}]}`,
  )
  expect (moment(tab)[1], meeting_day(tab)) == ("Year 1,528", "5 June, Year 3,055")
  expect tab.stored_keys(:local) == ["history"]
}

test "a place is still used if the changes can't be read" {
  tab = opened_with("place", "{1199 * year}")
  tab.store(:local, "history", "soon")
  tab.reload()
  expect moment(tab)[1] == "Year 1,200"
  expect caption(tab) == "Your saved changes couldn't be read, so the cave starts afresh."
}
