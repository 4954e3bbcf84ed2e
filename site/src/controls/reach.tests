import test_tabs { BrowserTab, css, open_tab, wait }
import ../helpers {
  caption, go_to_year, invitation, listed, meeting_day, moment, store_text, stored_text,
  take_back_button,
}

with test_tabs

test "a cupful costs 2,500 drops' time, and two cost twice that" {
  tab = open_tab("/")
  tab.click("One afternoon")
  tab.click("Borrow a cupful")
  expect caption(tab)
    == "A borrowed cupful, in Year 8,611. They must wait 20 hours, 50 minutes longer."
  expect tab.count(css(".scene .cup")) == 1 and tab.count(css(".scene .stream")) == 0
  tab.click("Borrow a cupful")
  expect moment(tab).wait == "They meet in 1 day, 21 hours"
  tab.click("Take it back")
  expect moment(tab).wait == "They meet in 1 day"
}

test "a drought under the forest costs more than a century" {
  tab = open_tab("/")
  go_to_year(tab, 1001)
  tab.click("Start a drought")
  expect caption(tab)
    == "A century of drought, from Year 1,001. They must wait 144 years, 189 days longer."
  tab.click("Prolong the drought")
  for (number, dry_hills) in [(1000, 0), (1200, 1), (1201, 0)] {
    go_to_year(tab, number)
    expect tab.count(css(".hillside.dry")) == dry_hills
    expect tab.count(css(".scene .stream")) == 1 - dry_hills
  }
}

test "the last drop can be kept waiting, but nothing can be changed once it has landed" {
  tab = open_tab("/")
  tab.type("Timeline", "999")
  tab.click("Borrow a cupful")
  expect moment(tab).wait == "They meet in 20 hours, 50 minutes"
  tab.type("Timeline", "1000")
  expect caption(tab).starts_with("That was the last drop.")
  expect ["Borrow a cupful", "Start a drought", "Drip"].all(it => tab.is_disabled(it))
}

test "taking back a nudge restores the setting before it" {
  tab = open_tab("/")
  tab.type("Drip", "300")
  tab.reload()
  tab.type("Drip", "310")
  (said, effects) = (caption(tab), listed(tab).map(it => it.effect))
  tab.click("Take it back")
  expect (tab.value("Drip"), meeting_day(tab)) == ("300", "4 June, Year 7,523")
  tab.reload()
  expect (tab.value("Drip"), meeting_day(tab)) == ("300", "4 June, Year 7,523")
  expect said
    == "A drip of 310 drops an hour instead of 300, from Year 4,500. "
      + "They meet 18 years, 259 days sooner."
  expect effects == ["They meet 1,106 years, 284 days sooner."]
}

fn rows(tab: BrowserTab) -> List<Text> { listed(tab).map(it => "{it.what}, {it.when}") }

fn reopened_at_300() -> BrowserTab {
  tab = open_tab("/")
  tab.type("Drip", "300")
  tab.reload()
  tab
}

test "the caption takes back a run of moves, and the row takes back the whole setting" {
  (button, left) =
    each(("Take it back", "300"), ("Take back: A drip of 330 drops an hour, Year 4,500", "120"))
  tab = open_tab("/")
  tab.type("Drip", "300")
  for number in [2000, 4500] { go_to_year(tab, number) }
  for drip in ["310", "320", "330"] { tab.type("Drip", drip) }

  expect caption(tab).cut_text("330 drops an hour ").1
    == "instead of 300, from Year 4,500. They meet 53 years, 106 days sooner."
  tab.click(button)
  expect (tab.value("Drip"), caption(tab)) == (left, invitation)
}

test "moves that follow straight on are taken back together" {
  tab = open_tab("/")
  for drip in ["300", "310"] { tab.type("Drip", drip) }

  expect caption(tab)
    == "A drip of 310 drops an hour, from Year 4,500. They meet 1,106 years, 284 days sooner."
  tab.click("Take it back")
  expect (tab.value("Drip"), meeting_day(tab)) == ("120", "29 June, Year 8,611")
  expect rows(tab).is_empty()
}

test "an adjustment that removes its row has a caption, which brings the row back" {
  tab = reopened_at_300()
  tab.type("Drip", "120")
  expect rows(tab).is_empty()
  expect caption(tab)
    == "A drip of 120 drops an hour instead of 300, from Year 4,500. "
      + "They must wait 1,088 years, 25 days longer."
  tab.click("Take it back")
  expect tab.value("Drip") == "300" and rows(tab) == ["A drip of 300 drops an hour, Year 4,500"]
}

test "the lime and the air name the number that they replaced, but not one from an earlier year" {
  (slider, first, second, title, instead) = each(
    ("Lime in the water", "400", "450", "Water with 450 mg of lime a litre", "instead of 400"),
    ("Cave air", "2000", "1500", "Air with 1,500 ppm of CO₂", "instead of 2,000"),
  )
  tab = open_tab("/")
  tab.type(slider, first)
  tab.reload()
  tab.type(slider, second)
  expect caption(tab).starts_with("{title} {instead}, from Year 4,500.")
  tab.click("Take it back")
  go_to_year(tab, 4501)
  tab.type(slider, second)
  expect caption(tab).starts_with("{title}, from Year 4,501.")
}

test "moving in time, another change or taking something back ends an adjustment" {
  tab = open_tab("/")
  tab.click("Borrow a cupful")
  tab.type("Drip", "300")
  match each(0..5) {
    0 => for key in [",", "."] { tab.press_in("Play", key) }
    1 => {
      tab.click("Play")
      wait(200ms)
      go_to_year(tab, 4500)
    }
    2 => tab.click("Start a drought")
    3 => for air in ["2000", "1250"] { tab.type("Cave air", air) }
    else => tab.click("Take back: A borrowed cupful, Year 4,500")
  }

  tab.type("Drip", "310")
  tab.click("Take it back")
  expect tab.value("Drip") == "300"
}

test "several drags and keys make one adjustment" {
  tab = reopened_at_300()
  for x in [20.0, 60.0] {
    tab.point_at("Drip", x, 13.0)
    tab.pointer_down()
    tab.point_at("Drip", x + 15.0, 13.0)
    tab.pointer_up()
    tab.press_in("Drip", "left")
  }

  tab.click("Take it back")
  expect tab.value("Drip") == "300"
}

test "a nudge that's put back or taken back keeps a row that an earlier year has made needless" {
  tab = reopened_at_300()
  go_to_year(tab, 2000)
  tab.type("Drip", "300")
  go_to_year(tab, 4500)
  stored = stored_text(tab)
  tab.type("Drip", "310")
  if each(true, false) { tab.type("Drip", "300") } else { tab.click("Take it back") }
  expect stored_text(tab) == stored and rows(tab).size == 2
  expect caption(tab) == invitation and not tab.is_visible("Take it back")
}

test "taking everything back leaves no caption that could bring a row back" {
  tab = reopened_at_300()
  tab.click("Borrow a cupful")
  tab.type("Drip", "120")
  tab.click("Take it all back")
  tab.click("Take them back")
  expect caption(tab) == invitation
}

test "Take it back keeps what another tab has added, and doesn't restore what it has taken back" {
  (tab, other) = (reopened_at_300(), open_tab("/"))
  tab.click("Start a drought")
  tab.type("Drip", each("310", "120"))
  other.click("Borrow a cupful")
  other.click("Take back: A century of drought, Year 4,500")
  tab.click("Take it back")
  wait(1s)
  expect rows(other) == ["A drip of 300 drops an hour, Year 4,500", "A borrowed cupful, Year 4,500"]
}

test "once another tab has set the same slider, that setting is the one to go back to" {
  (tab, other) = (reopened_at_300(), open_tab("/"))
  tab.type("Drip", "310")
  other.type("Drip", "400")
  other.reload()
  theirs = each("500", "310", "120")
  other.type("Drip", theirs)
  wait(1s)
  expect caption(tab) == invitation and not tab.is_visible("Take it back")
  tab.type("Drip", "320")
  tab.click("Take it back")
  expect tab.value("Drip") == theirs
}

test "a caption whose row has gone gives the setting that another tab has put in force" {
  (tab, other) = (reopened_at_300(), open_tab("/"))
  tab.type("Drip", "120")
  go_to_year(other, 2000)
  other.type("Drip", "200")
  wait(1s)
  expect caption(tab).starts_with("A drip of 200 drops an hour instead of 300, from Year 4,500.")
  tab.click("Take it back")
  expect rows(tab)
    == ["A drip of 200 drops an hour, Year 2,000", "A drip of 300 drops an hour, Year 4,500"]
}

test "Take it back leaves you where you are, or at the meeting if that's sooner" {
  (wanted, shown) = each((7000, "Year 7,000"), (8000, "Year 7,523"))
  tab = reopened_at_300()
  tab.type("Drip", "120")
  go_to_year(tab, wanted)
  tab.click("Take it back")
  expect moment(tab).year == shown
}

test "a prolonged drought is captioned from the end of the last, and listed where you reached in" {
  (first, second, words) = each(
    (1001, 1050, "from Year 1,101. They must wait 186 years, 216 days longer."),
    (4500, 4500, "from Year 4,600. They must wait 147 years, 1 day longer."),
  )
  tab = open_tab("/")
  go_to_year(tab, first)
  tab.click("Start a drought")
  go_to_year(tab, second)
  tab.click("Prolong the drought")
  expect caption(tab) == "Another century of drought, {words}"
  expect rows(tab) == [first, second].map(it => "A century of drought, Year {it.with_commas()}")
}

fn has_no_caption(tab: BrowserTab) -> Bool {
  caption(tab) == invitation and not tab.is_visible("Take it back")
}

test "a caption goes for good when another tab takes back a like change, by any button" {
  set_time_limit(120s)
  (first, again, wait_left) = each(
    ("Start a drought", "Prolong the drought", "4,216 years, 154 days"),
    ("Borrow a cupful", "Borrow a cupful", "4,111 years, 180 days"),
  )
  (tab, other) = (open_tab("/"), open_tab("/"))
  tab.click(first)
  other.click(again)
  expect tab.is_visible("Take it back")
  other.click(each(take_back_button(1), take_back_button(2), "Take it back"))
  for it in [tab, other] {
    expect has_no_caption(it)
      and rows(it).size == 1
      and moment(it).wait == "They meet in {wait_left}"
  }

  other.click(again)
  expect has_no_caption(tab) and rows(tab).size == 2
}

test "a caption stays when another tab takes back a change of another kind or moment" {
  (tab, other) = (open_tab("/"), open_tab("/"))
  tab.click("Start a drought")
  for button in ["Borrow a cupful", "Take it back"] { other.click(button) }

  go_to_year(other, 6000)
  for button in ["Start a drought", "Take it back"] { other.click(button) }

  expect caption(tab)
    == "A century of drought, from Year 4,500. They must wait 104 years, 340 days longer."
  tab.click("Take it back")
  expect rows(tab).is_empty() and moment(tab).wait == "They meet in 4,111 years, 179 days"
}

test "taking back a prolonged drought leaves the first" {
  tab = open_tab("/")
  for button in ["Start a drought", "Prolong the drought", "Take it back"] { tab.click(button) }

  expect rows(tab) == ["A century of drought, Year 4,500"]
}

test "a hidden tab's caption goes too, and a tab that hasn't heard takes no second twin back" {
  (tab, other) = (open_tab("/"), open_tab("/"))
  tab.click("Start a drought")
  one_drought = stored_text(tab) else panic("the drought wasn't saved")
  if each(true, false) {
    tab.hide()
    for button in ["Prolong the drought", "Take it back"] { other.click(button) }

    tab.show()
  } else {
    other.click("Prolong the drought")
    store_text(tab, one_drought, is_heard: false)
    tab.click("Take it back")
  }

  expect has_no_caption(tab) and stored_text(tab) == one_drought
}
