import test_tabs { BrowserTab, css, open_blank_tab, open_tab, wait }
import ./helpers {
  MomentShown, caption, card, every_slider, go_to_year, invitation, listed, meeting_day, moment,
  open_reader, set_sliders, step_back, store_text, stored_history, stored_text,
}
import ./rules/calendar { year }
import ./rules/history { History }
import ./rules/samples { fastest }

with test_tabs

const meeting = History {}.ending().time

fn opened_at(time: Time) -> BrowserTab {
  tab = open_blank_tab()
  tab.store(:local, "place", "{time}")
  tab.visit("/")
  tab
}

test "with nothing saved, the page opens in Year 4,500, and stands still" {
  tab = open_tab("/")
  wait(2s)
  expect moment(tab) == MomentShown {
    detail: "Village overhead",
    year: "Year 4,500",
    wait: "They meet in 4,111 years, 179 days",
  }
}

test "the page opens paused at the place that's remembered, from the first moment to the last" {
  (time, detail, year_shown, to_go) = each(
    (0, "Heath overhead", "Year 1", "They meet in 8,610 years, 179 days"),
    (meeting - 1, "29 June, 16:33:59", "Year 8,611", "They meet in 0.001 seconds"),
  )
  tab = opened_at(time)
  wait(1s)
  expect moment(tab) == MomentShown { detail, year: year_shown, wait: to_go }
    and tab.is_visible("Play")
}

test "a place that can't be used is passed over without a word" {
  tab = open_tab("/")
  go_to_year(tab, 1050)
  tab.click("Start a drought")
  tab.store(:local, "place", none)
  tab.reload()
  usual = tab.screen()
  expect moment(tab).year == "Year 4,500" and caption(tab) == invitation
  expect listed(tab).map(it => "{it.what}, {it.when}") == ["A century of drought, Year 1,050"]
  for text in [
    "soon",
    "",
    "-1",
    "1.5",
    "null",
    "{9000 * year}",
    "{Int.max_value()}",
    "9".repeat(30),
  ] {
    tab.store(:local, "place", text)
    tab.reload()
    expect (text, tab.screen()) == (text, usual)
  }
}

test "a history that was saved before there were places opens where it did" {
  tab = open_blank_tab()
  store_text(
    tab,
    `{"changes":[{"at":0,"act":{"drip":600}},{"at":0,"act":{"lime":500}},{"at":0,"act":{"air":400}}]}`,
  )
  tab.visit("/")
  expect (moment(tab).year, meeting_day(tab)) == ("Year 1,528", "5 June, Year 3,055")
  expect tab.stored_keys(:local) == ["history"]
}

test "a place is still used if the changes can't be read" {
  tab = opened_at(1199 * year)
  store_text(tab, "soon")
  tab.reload()
  expect moment(tab).year == "Year 1,200"
  expect caption(tab) == "Your saved changes couldn't be read, so the cave starts afresh."
}

test "a reload comes back to the year that you went to, which isn't a change" {
  tab = open_tab("/")
  expect moment(tab).year == "Year 4,500"
  go_to_year(tab, 1200)
  for _ in 0..2 {
    tab.reload()
    expect moment(tab).year == "Year 1,200"
    expect moment(tab).wait == "They meet in 7,411 years, 179 days"
    expect tab.texts(css(".ledger dd")) == ["3.37 kg", "12.79 kg", "23.50 kg", "39.66 kg"]
    expect tab.has_text(css(".changes"), "You haven't changed anything.")
    expect caption(tab) == invitation and stored_text(tab) is none
  }
}

test "a later visit comes back to the last drop" {
  tab = open_tab("/")
  tab.click("The last drop")
  tab.reload()
  expect moment(tab) == MomentShown {
    detail: "29 June, 16:33:55",
    year: "Year 8,611",
    wait: "They meet in 5.00 seconds",
  }

  expect tab.is_visible("Play")
  shown = tab.screen()
  tab.close()
  wait(24h)
  expect open_tab("/").screen() == shown
}

test "a reload keeps your place but not the reader or the caption, even once it's all taken back" {
  tab = open_tab("/")
  go_to_year(tab, 1050)
  tab.click("Start a drought")
  go_to_year(tab, 1100)
  tab.click("Read the stone")
  expect tab.is_visible("Take it back")
  tab.reload()
  expect moment(tab).year == "Year 1,100"
  expect moment(tab).wait == "They meet in 7,656 years, 4 days"
  expect (tab.count(css(".scene")), tab.count(css(".reader"))) == (1, 0)
  expect tab.is_visible("Prolong the drought") and not tab.is_visible("Take it back")
  expect tab.count(css("tbody tr")) == 1
  tab.click("Take it all back")
  tab.click("Take them back")
  tab.reload()
  expect moment(tab).year == "Year 1,100"
  expect moment(tab).wait == "They meet in 7,511 years, 179 days"
}

test "the very first moment is a place too" {
  tab = open_tab("/")
  go_to_year(tab, 1)
  set_sliders(tab, fastest)
  tab.reload()
  expect moment(tab).year == "Year 1" and moment(tab).wait == "They meet in 3,054 years, 155 days"
}

test "the latest move in any tab sets the place, and moves no other tab" {
  first = open_tab("/")
  go_to_year(first, 2000)
  second = open_tab("/")
  expect moment(second).year == "Year 2,000"
  go_to_year(second, 7000)
  second.click("Borrow a cupful")
  first.hide()
  wait(1s)
  first.show()
  expect moment(first).year == "Year 2,000"
  first.reload()
  expect moment(first).year == "Year 7,000"

  // The second is there already, but asking to go there is still its latest move.
  go_to_year(first, 3000)
  go_to_year(second, 7000)
  expect moment(open_tab("/")).year == "Year 7,000" and moment(first).year == "Year 3,000"
}

test "going to a band's end is a move" {
  tab = open_reader()
  while not card(tab).title.starts_with("Band 12 of") { step_back(tab, 1) }

  tab.click("Go to its end")
  tab.reload()
  expect moment(tab).year == "Year 1,201" and tab.count(css(".reader")) == 0
  tab.click("Read the stone")
  expect card(tab).title == "Band 12 of 12"
}

test "each way of going to a moment is remembered" {
  tab = open_tab("/")
  tab.click("Borrow a cupful")
  tab.reload()
  for way in 0..7 {
    before = moment(tab)
    match way {
      0 => tab.type("Timeline", "999")
      1 => tab.click("Days")
      2 => tab.press(",")
      3 => tab.click("Go to Year 4,500")
      4 => tab.press(".")
      5 => tab.press("l")
      else => tab.type("Timeline", "12")
    }

    shown = moment(tab)
    tab.reload()
    expect shown != before and moment(tab) == shown
  }
}

test "a drag across the curves is remembered before it's let go" {
  tab = open_tab("/")
  tab.point_at(css(".plot"), 20.0, 20.0)
  tab.pointer_down()
  tab.point_at(css(".plot"), 60.0, 20.0)
  shown = moment(tab)
  expect shown.year != "Year 4,500" and moment(open_tab("/")) == shown
}

test "nothing but a move sets the place, so another tab's later one stands" {
  tab = open_tab("/")
  expect tab.stored(:local, "place") is none
  go_to_year(tab, 2000)
  go_to_year(open_tab("/"), 7000)
  tab.type("Drip", "300")
  for button in [
    "Start a drought",
    "Borrow a cupful",
    "Take it back",
    "Take back: A century of drought, Year 2,000",
    "Take it all back",
    "Take them back",
    "Read the stone",
    "Older",
    "Back to the cave",
  ] {
    tab.click(button)
    wait(1s)
  }

  tab.close()
  expect moment(open_tab("/")).year == "Year 7,000"
}

test "after a move to the meeting, the page opens as if it had no place" {
  tab = open_tab("/")
  usual = tab.screen()
  go_to_year(tab, 2000)
  if each(true, false) { tab.type("Timeline", "1000") } else { go_to_year(tab, 20_000) }
  tab.reload()
  expect tab.screen() == usual and tab.stored(:local, "place") == "{meeting}"
}

test "a place that the meeting has come before is passed over, but not forgotten" {
  tab = open_tab("/")
  tab.click("Start a drought")
  go_to_year(tab, 8700)
  tab.click("Take it back")
  tab.reload()
  expect moment(tab).year == "Year 4,500"
  tab.click("Start a drought")
  tab.reload()
  expect moment(tab).year == "Year 8,700"
}

test "the page says nothing if the browser won't keep the place" {
  (tab, roomy) = (open_tab("/"), open_tab("/", browser: "roomy"))
  tab.set_storage_full(true)
  for it in [tab, roomy] {
    it.set_frame_rate(5)
    go_to_year(it, 1200)
    it.click("Play")
  }

  wait(1100ms)
  for it in [tab, roomy] { it.click("Pause") }
  expect tab.screen() == roomy.screen() and tab.stored(:local, "place") is none
}

test "another tab's move leaves an adjustment alone, even one that couldn't be saved" {
  tab = open_tab("/")
  tab.set_storage_full(each(true, false))
  tab.type("Drip", "300")
  shown = tab.screen()
  tab.store(:local, "place", "0")
  wait(1s)
  expect tab.screen() == shown and tab.is_visible("Take it back")
}

// The days that are left, as the top of the page gives them while there are years to go.
fn days_to_go(tab: BrowserTab) -> Int {
  numbers = moment(tab).wait.replace(",", "").words().list().filter_map(it => it.to_int())
  365 * numbers[0] + (numbers.get(1) else 0)
}

test "a reload while playing comes back paused, no more than a second of play behind" {
  tab = open_tab("/")
  tab.set_frame_rate(each(1, 7, 30))
  tab.click("Play")
  wait(each(4s, 4.3s))
  earliest = days_to_go(tab)
  wait(1s)
  latest = days_to_go(tab)
  tab.reload()
  wait(1s)
  expect earliest > latest and earliest >= days_to_go(tab) >= latest and tab.is_visible("Play")
}

// A change is dated at the very millisecond that's shown.
fn millisecond_shown(tab: BrowserTab) -> Int {
  tab.click("Borrow a cupful")
  at = stored_history(tab).changes.last()?.at else panic("the cupful wasn't saved")
  tab.click("Take it back")
  at
}

test "however playing is stopped, a reload comes back to that very millisecond" {
  tab = open_tab("/")
  tab.set_frame_rate(10)
  tab.click("Start a drought")
  tab.click("Play")
  wait(850ms)
  match each(0..4) {
    0 => tab.click("Pause")
    1 => tab.press_in("Pause", "p")
    2 => tab.type("Drip", "300")
    else => tab.click("Take it back")
  }

  stopped = millisecond_shown(tab)
  tab.reload()
  expect stopped > 4499 * year and millisecond_shown(tab) == stopped
}

test "playing takes the place from another tab as soon as it starts" {
  tab = open_tab("/")
  go_to_year(tab, 2000)
  go_to_year(open_tab("/"), 7000)
  tab.click("Play")
  tab.reload()
  expect moment(tab).year == "Year 2,000"
}

test "playing to the end is remembered, and so is starting again" {
  tab = open_tab("/")
  tab.set_frame_rate(10)
  tab.type("Timeline", "999")
  tab.click("Play")
  wait(400ms)
  expect tab.stored(:local, "place") == "{meeting}"
  tab.click("Play from the first drop")
  tab.reload()
  expect moment(tab).year == "Year 1" and tab.is_visible("Play")
}

test "a tab that was hidden while it played doesn't write over a later move" {
  (player, other) = (open_tab("/"), open_tab("/"))
  player.click("Play")
  wait(300ms)
  player.hide()
  go_to_year(other, 2000)
  wait(1m)
  player.close()
  other.reload()
  expect moment(other).year == "Year 2,000"
}

test "two tabs play at once as each would alone, and a third stays where it is" {
  (early, late, still) = (open_tab("/"), open_tab("/"), open_tab("/"))
  alone = open_tab("/", browser: "alone")
  for tab in [early, alone] { go_to_year(tab, 1000) }
  for tab in [early, late, alone] {
    tab.set_frame_rate(5)
    tab.click("Play")
  }

  wait(2100ms)
  for tab in [early, alone] { tab.click("Pause") }
  expect moment(early) == moment(alone) and moment(early).year != "Year 1,000"
  wait(1s)
  late.click("Pause")
  expect moment(still).year == "Year 4,500" and moment(open_tab("/")) == moment(late)
}

test "playing saves about twice a second, and not for each frame" {
  tab = open_tab("/")
  tab.click("Play")
  var places = Set<Text?>()
  for _ in 0..42 {
    places.add(tab.stored(:local, "place"))
    wait(30ms)
  }

  expect places.size == 3
}

test "with no place and a meeting by Year 4,500, the page opens halfway, and a change doesn't move it" {
  tab = open_tab("/")
  go_to_year(tab, 1)
  set_sliders(tab, fastest)
  tab.store(:local, "place", none)
  tab.reload()
  expect (moment(tab).year, meeting_day(tab)) == ("Year 1,528", "5 June, Year 3,055")
  expect not every_slider.any(it => tab.is_disabled(it))
  tab.click("Start a drought")
  expect moment(tab).year == "Year 1,528"
  open_tab("/").click("Take back: A drip of 600 drops an hour, Year 1")
  wait(1s)
  expect tab.value("Drip") == "120" and moment(tab).year == "Year 1,528"
}
