import test_tabs { css, open_tab, wait }
import ./helpers { moment, untended_meeting }

with test_tabs

test "playing stops at the meeting, and can start again from the first drop" {
  tab = open_tab("/")
  tab.set_frame_rate(10)
  tab.click("The last drop")
  tab.click("Play")
  wait(6s)
  expect moment(tab) == untended_meeting
  tab.click("Play from the first drop")
  wait(1s)
  expect moment(tab).detail == "Heath overhead"
}

test "pausing stops time, and so does taking hold of the timeline" {
  tab = open_tab("/")
  tab.click("Play")
  wait(500ms)
  if each(true, false) { tab.click("Pause") } else { tab.type("Timeline", "100") }
  paused = moment(tab)
  wait(1s)
  expect moment(tab) == paused and paused.year != "Year 4,500" and tab.is_visible("Play")
}

test "the whole story plays in about seventy seconds" {
  set_time_limit(120s)
  tab = open_tab("/")
  tab.set_frame_rate(5)
  tab.click("Centuries")
  tab.click("Play")
  for (pause, stage) in [
    (20s, "Centuries"),
    (21s, "Years"),
    (9s, "Days"),
    (10s, "One afternoon"),
    (9s, "The last drop"),
  ] {
    wait(pause)
    expect tab.texts(css(".stages [aria-current=true]")) == [stage]
  }

  wait(4s)
  expect tab.is_visible("Play from the first drop")
}

test "reaching in stops time" {
  tab = open_tab("/")
  tab.click("Play")
  wait(200ms)
  tab.click("Start a drought")
  expect tab.is_visible("Play")
}

test "a tab that's hidden while it plays doesn't miss the last drop" {
  tab = open_tab("/")
  tab.click("The last drop")
  tab.click("Play")
  wait(100ms)
  tab.hide()
  wait(1m)
  tab.show()
  wait(100ms)
  expect tab.texts(css(".countdown")) == ["1 drop to go"] and tab.is_visible("Pause")
}
