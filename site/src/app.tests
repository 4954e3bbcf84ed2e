// The page as a whole. The tests of each part are beside that part's code.
import test_tabs { css, open_tab, wait }
import ./helpers {
  MomentShown, caption, go_to_year, listed, meeting_day, moment, stored_text, take_back_button,
  untended_meeting,
}

with test_tabs

test "the first visit in README.md comes out as it's written" {
  tab = open_tab("/")
  expect moment(tab).year == "Year 4,500"
    and moment(tab).wait == "They meet in 4,111 years, 179 days"
  go_to_year(tab, 1001)
  expect moment(tab).detail == "Old forest overhead"
  expect tab.texts(css(".inflow b")) == ["96 drops an hour and 416 mg a litre."]
  tab.click("Start a drought")
  expect caption(tab)
    == "A century of drought, from Year 1,001. They must wait 144 years, 189 days longer."
  expect meeting_day(tab) == "5 January, Year 8,756"
  tab.click("The last drop")
  expect moment(tab).wait == "They meet in 5.00 seconds"
  expect tab.texts(css(".gap .large, .countdown")) == ["12.8 pm", "1 drop to go"]
  tab.set_frame_rate(10)
  tab.click("Play")
  wait(6s)
  expect moment(tab) == MomentShown {
    detail: "5 January, 11:08:34",
    year: "Year 8,756",
    wait: "They have met, after 8,507,896,200 drops",
  }

  expect caption(tab).starts_with("That was the last drop.")
  tab.click(take_back_button(1))
  expect moment(tab) == untended_meeting
}

test "wandering through time changes nothing, and nor does a reload" {
  tab = open_tab("/")
  go_to_year(tab, 2000)
  tab.click("Start a drought")
  go_to_year(tab, 4500)
  tab.reload()
  before = tab.screen()
  expect moment(tab).wait == "They meet in 4,216 years, 154 days"
  for notch in ["1000", "0", "873", "12"] { tab.type("Timeline", notch) }

  go_to_year(tab, 4500)
  expect tab.screen() == before
}

test "every way of moving through time moves, and leaves what's saved and listed alone" {
  tab = open_tab("/")
  tab.type("Drip", "200")
  go_to_year(tab, 2000)
  tab.click("Start a drought")
  go_to_year(tab, 6000)
  tab.click("Borrow a cupful")
  (stored, rows) = (stored_text(tab), listed(tab))
  expect stored is not none and rows.size == 3
  for way in 0..10 {
    before = moment(tab)
    match way {
      0 => tab.type("Timeline", "12")
      1 => tab.click("Days")
      2 => go_to_year(tab, 1000)
      3 => tab.click("Go to Year 2,000")
      4 => tab.press(",")
      5 => tab.press(".")
      6 => tab.press("l")
      7 => tab.press("p")
      8 => tab.type("Timeline", "1000")
      else => tab.click("Play from the first drop")
    }

    wait(200ms)
    expect moment(tab) != before
    expect stored_text(tab) == stored and listed(tab) == rows
  }
}

test "random clicking never breaks the page" {
  set_time_limit(120s)
  open_tab("/").run_random_steps(80)
}
