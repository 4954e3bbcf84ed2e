import test_tabs { BrowserTab, css, open_tab, wait }
import ../helpers {
  MomentShown, go_to_year, listed, moment, store_history, stored_text, take_back_button, text_of,
  untended_meeting,
}
import ../rules/history { History }
import ../rules/samples { all_at }

with test_tabs

test "changes are listed by date with their costs, and each can be visited or taken back" {
  tab = open_tab("/")
  tab.click("Borrow a cupful")
  go_to_year(tab, 2000)
  tab.click("Start a drought")

  // The drought moves the meeting to a town's time, when a cupful takes half as long again to make
  // up.
  expect tab.texts(css("tbody td")) == [
    "Year 2,000",
    "A century of drought",
    "They must wait 104 years, 340 days longer.",
    "Take back",
    "Year 4,500",
    "A borrowed cupful",
    "They must wait 1 day, 6 hours longer.",
    "Take back",
  ]
  expect tab.count(css(".pin")) == 2
  tab.click("Take back: A century of drought, Year 2,000")
  tab.click("Go to Year 4,500")
  expect moment(tab) == MomentShown {
    detail: "Village overhead",
    year: "Year 4,500",
    wait: "They meet in 4,111 years, 180 days",
  }

  expect tab.count(css(".pin")) == 1
}

test "a change that the meeting has overtaken says so, and counts again if the meeting moves back" {
  tab = open_tab("/")
  go_to_year(tab, 8500)
  tab.click("Borrow a cupful")
  go_to_year(tab, 1)
  tab.type("Lime in the water", "500")
  expect tab.is_visible("They have already met by then.")
  tab.click("Take it back")
  expect tab.is_visible("They must wait 20 hours, 50 minutes longer.")
}

test "taking everything back asks first, and leaves nobody stranded past the meeting" {
  tab = open_tab("/")
  tab.click("Start a drought")
  go_to_year(tab, 8700)
  tab.click("Take it all back")
  tab.click("Cancel")
  expect moment(tab).year == "Year 8,700"
  tab.click("Take it all back")
  tab.click("Take them back")
  expect moment(tab) == untended_meeting
  expect tab.count(css("tbody td")) == 0
}

test "taking back a second change doesn't carry you on to a year that the first took away" {
  tab = open_tab("/")
  tab.type("Lime in the water", "500")
  tab.click("Start a drought")
  tab.type("Timeline", "1000")
  tab.click("Take back: A century of drought, Year 4,500")
  shown = moment(tab).year
  tab.click("Take back: Water with 500 mg of lime a litre, Year 4,500")
  expect moment(tab).year == shown
}

// The last drop closes the gap whatever it carries, and twice the drip halves its last five
// seconds.
test "each slider's change is named, and says so if it makes no difference" {
  tab = open_tab("/")
  tab.click("The last drop")
  tab.type("Drip", "240")
  tab.type("Lime in the water", "450")
  tab.type("Cave air", "1500")
  expect listed(tab).map(it => "{it.what}. {it.effect}") == [
    "A drip of 240 drops an hour. They meet 2.50 seconds sooner.",
    "Water with 450 mg of lime a litre. It makes no difference to their wait.",
    "Air with 1,500 ppm of CO₂. It makes no difference to their wait.",
  ]
}

test "thirty cupfuls all count, though they take two pages" {
  tab = open_tab("/")
  for _ in 0..30 { tab.click("Borrow a cupful") }

  expect tab.count(css("tbody tr")) == 25
    and moment(tab).wait == "They meet in 4,111 years, 205 days"
}

test "a double click on Take back takes back one change" {
  tab = open_tab("/")
  for number in [1000, 2000, 3000] {
    go_to_year(tab, number)
    tab.click("Borrow a cupful")
  }

  tab.double_click("Take back: A borrowed cupful, Year 1,000")
  expect listed(tab).map(it => it.when) == ["Year 2,000", "Year 3,000"]
}

// These are in order of date, with ties and twins.
const crowded: List<Change> = [
  Change { at: 0, act: :cup },
  Change { at: 0, act: :cup },
  Change { at: 0, act: :cup },
  Change { at: 1, act: :cup },
  Change { at: calendar.year, act: :drought },
  Change { at: calendar.year, act: :drip(200) },
]

fn crowded_without(row: Int) -> List<Change> { crowded[..row - 1] + crowded[row..] }

test "a button that's pressed twice takes back its own change, and no other" {
  tab = open_tab("/")
  for row in 1..=crowded.size {
    for by_key in [false, true] {
      store_history(tab, crowded)
      wait(1s)
      if by_key {
        tab.press_in(take_back_button(row), "enter")
        tab.press("enter")
      } else {
        tab.double_click(take_back_button(row))
      }

      expect stored_text(tab) == text_of(crowded_without(row))
    }
  }
}

test "the focus stays with its change, whichever other one a second tab takes back" {
  tab = open_tab("/")
  for row in [1, 4, 6] {
    store_history(tab, crowded)
    tab.focus("Take back: A century of drought, Year 2")
    store_history(tab, crowded_without(row))
    expect tab.is_focused("Take back: A century of drought, Year 2")
  }
}

test "on a page that opened halfway to an early meeting, taking a change back doesn't move you" {
  tab = open_tab("/")
  go_to_year(tab, 1)
  tab.type("Drip", "600")
  tab.type("Lime in the water", "500")
  tab.store(:local, "place", none)
  tab.reload()
  expect moment(tab).year == "Year 1,574"
  tab.click("Take back: A drip of 600 drops an hour, Year 1")
  expect moment(tab).year == "Year 1,574"
}

test "however you came to a moment, taking back leaves you there, or at the meeting if that's sooner" {
  changes = all_at(0, [:drip(600), :lime(500), :drought])
  (button, kept_from, kept_to) = each(
    ("Take back: A drip of 600 drops an hour, Year 1", 1, 3),
    ("Take back: A century of drought, Year 1", 0, 2),
    ("Take it all back", 0, 0),
  )
  tab = open_tab("/")
  go_to_year(tab, 8000)
  store_history(tab, changes)
  match each(0..4) {
    0 => tab.reload()
    1 => tab.type("Timeline", "1000")
    2 => go_to_year(tab, 2000)
    else => {}  // Another tab has brought the meeting here.
  }

  before = year_shown(tab)
  tab.click(button)
  if button == "Take it all back" { tab.click("Take them back") }
  meeting = History { changes: changes[kept_from..kept_to] }.ending().time
  expect year_shown(tab) == min(before, calendar.year_of(meeting))
}

fn year_shown(tab: BrowserTab) -> Int {
  moment(tab).year.replace("Year ", "").replace(",", "").to_int() else panic("there's no year")
}

test "in a list that's sorted by what was done, a row's button takes back its own change" {
  tab = open_tab("/")
  tab.click("Borrow a cupful")
  go_to_year(tab, 2000)
  tab.click("Start a drought")
  go_to_year(tab, 6000)
  tab.type("Drip", "200")
  tab.click(css("th button", text: "What"))
  expect listed(tab).map(it => "{it.what}. {it.effect}") == [
    "A borrowed cupful. They must wait 17 hours, 21 minutes longer.",
    "A century of drought. They must wait 83 years, 128 days longer.",
    "A drip of 200 drops an hour. They meet 536 years, 244 days sooner.",
  ]
  tab.click(take_back_button(1))
  expect listed(tab).map(it => it.what) == ["A century of drought", "A drip of 200 drops an hour"]
  expect listed(tab)[1].effect == "They meet 536 years, 243 days sooner."
  expect moment(tab).year == "Year 6,000"
  expect moment(tab).wait == "They meet in 2,179 years, 276 days"
}

test "taking back the only row of the second page shows the first" {
  set_time_limit(120s)
  tab = open_tab("/")
  for number in 1001..=1026 {
    go_to_year(tab, number)
    tab.click("Borrow a cupful")
  }

  tab.click("Next page")
  expect tab.texts(css("tbody td"))
    == ["Year 1,026", "A borrowed cupful", "They must wait 1 day, 9 hours longer.", "Take back"]
  tab.click(take_back_button(1))
  expect listed(tab).map(it => it.when)
    == List.filled_by(25, it => "Year {(1001 + it).with_commas()}")
  expect not tab.is_visible("Next page")
    and moment(tab).wait == "They meet in 7,585 years, 214 days"
}
