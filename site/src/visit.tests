import test_tabs { css, open_tab, wait }
import ./helpers {
  MomentShown, caption, go_to_year, invitation, listed, meeting_day, moment, number_in, set_sliders,
  store_history, store_text, stored_text, text_of,
}
import ./rules/samples { all_at, fastest, in_year }

with test_tabs

test "a cupful costs 2,500 drops' time, and two cost twice that" {
  tab = open_tab("/")
  tab.click("One afternoon")
  tab.click("Borrow a cupful")
  expect caption(tab)
    == "A borrowed cupful, in Year 8,611. They must wait 20 hours, 50 minutes longer."
  expect tab.count(css(".scene .cup")) == 1 and tab.count(css(".scene .stream")) == 0
  tab.click("Borrow a cupful")
  expect moment(tab).wait == "They meet in 1 day, 21 hours"
  tab.click("Take it back")
  expect moment(tab).wait == "They meet in 1 day"
}

test "a drought under the forest costs more than a century" {
  tab = open_tab("/")
  go_to_year(tab, 1001)
  tab.click("Start a drought")
  expect caption(tab)
    == "A century of drought, from Year 1,001. They must wait 144 years, 189 days longer."
  tab.click("Prolong the drought")
  for (number, dry_hills) in [(1000, 0), (1200, 1), (1201, 0)] {
    go_to_year(tab, number)
    expect tab.count(css(".hillside.dry")) == dry_hills
    expect tab.count(css(".scene .stream")) == 1 - dry_hills
  }
}

test "each slider changes the meeting, but only holds from its own year on" {
  (slider, usual, setting, effect) = each(
    ("Drip", "120", "240", "They meet 1,242 years, 229 days sooner."),
    ("Lime in the water", "320", "400", "They meet 1,345 years, 278 days sooner."),
    ("Cave air", "1250", "3000", "They must wait 1,224 years, 300 days longer."),
  )
  tab = open_tab("/")
  go_to_year(tab, 3001)
  tab.type(slider, "450")
  tab.type(slider, setting)
  expect caption(tab).cut_text("from Year 3,001. ").1 == effect
  go_to_year(tab, 3000)
  expect tab.value(slider) == usual
  go_to_year(tab, 5000)
  expect tab.value(slider) == setting
}

test "a slider that's put back leaves history as it was" {
  tab = open_tab("/")
  before = moment(tab)
  tab.type("Drip", "300")
  expect moment(tab) != before
  tab.type("Drip", "120")
  expect moment(tab) == before and caption(tab) == invitation
}

test "reaching in stops time" {
  tab = open_tab("/")
  tab.click("Play")
  wait(200ms)
  tab.click("Start a drought")
  expect tab.is_visible("Play")
}

test "a key that's held down only acts once" {
  tab = open_tab("/")
  for key in ["d", "c", "p"] {
    tab.key_down(key)
    tab.key_repeat(key)
    tab.key_up(key)
  }

  expect tab.count(css(".pin")) == 2 and tab.is_visible("Pause")
}

test "a tab that's hidden while it plays doesn't miss the last drop" {
  tab = open_tab("/")
  tab.click("The last drop")
  tab.click("Play")
  wait(100ms)
  tab.hide()
  wait(1m)
  tab.show()
  wait(100ms)
  expect tab.texts(css(".countdown")) == ["1 drop to go"] and tab.is_visible("Pause")
}

test "the last drop can be kept waiting, but nothing can be changed once it has landed" {
  tab = open_tab("/")
  tab.type("Timeline", "999")
  tab.click("Borrow a cupful")
  expect moment(tab).wait == "They meet in 20 hours, 50 minutes"
  tab.type("Timeline", "1000")
  expect caption(tab).starts_with("That was the last drop.")
  expect ["Borrow a cupful", "Start a drought", "Drip"].all(it => tab.is_disabled(it))
}

test "wandering through time changes nothing, and nor does a reload" {
  tab = open_tab("/")
  go_to_year(tab, 2000)
  tab.click("Start a drought")
  go_to_year(tab, 4500)
  tab.reload()
  before = tab.screen()
  expect moment(tab).wait == "They meet in 4,216 years, 154 days"
  for notch in ["1000", "0", "873", "12"] { tab.type("Timeline", notch) }

  go_to_year(tab, 4500)
  expect tab.screen() == before
}

test "every way of moving through time moves, and leaves what's saved and listed alone" {
  tab = open_tab("/")
  tab.type("Drip", "200")
  go_to_year(tab, 2000)
  tab.click("Start a drought")
  go_to_year(tab, 6000)
  tab.click("Borrow a cupful")
  (stored, rows) = (stored_text(tab), listed(tab))
  expect stored is not none and rows.size == 3
  for way in 0..10 {
    before = moment(tab)
    match way {
      0 => tab.type("Timeline", "12")
      1 => tab.click("Days")
      2 => go_to_year(tab, 1000)
      3 => tab.click("Go to Year 2,000")
      4 => tab.press(",")
      5 => tab.press(".")
      6 => tab.press("l")
      7 => tab.press("p")
      8 => tab.type("Timeline", "1000")
      else => tab.click("Play from the first drop")
    }

    wait(200ms)
    expect moment(tab) != before
    expect stored_text(tab) == stored and listed(tab) == rows
  }
}

test "each control records its own act, at the very millisecond that's shown" {
  tab = open_tab("/")
  tab.click("The last drop")
  at = History {}.ending().time - 5000
  for key in ["c", "d"] { tab.press(key) }

  tab.type("Drip", "400")
  tab.type("Lime in the water", "450")
  tab.type("Cave air", "500")
  tab.click("Prolong the drought")
  tab.click("Borrow a cupful")
  acts = [Act.cup, :drought, :drip(400), :lime(450), :air(500), :drought, :cup]
  expect stored_text(tab) == text_of(all_at(at, acts))
}

test "two tabs tend the same cave" {
  (one, other) = (open_tab("/"), open_tab("/"))
  one.click("Borrow a cupful")
  other.click("Borrow a cupful")
  wait(1s)
  expect moment(one).wait == "They meet in 4,111 years, 181 days" and moment(other) == moment(one)
}

test "a tab that's playing follows another's change, and doesn't write over it" {
  (player, tender) = (open_tab("/"), open_tab("/"))
  player.set_frame_rate(10)
  player.click("Days")
  player.click("Play")
  wait(200ms)
  tender.type("Lime in the water", "500")
  tender.type("Timeline", "1000")
  wait(1s)
  expect moment(player) == moment(tender) and player.is_visible("Play from the first drop")
  expect stored_text(player) == text_of([in_year(4500, :lime(500))])
}

test "saved changes at the end of time leave the story alone" {
  tab = open_tab("/")
  before = moment(tab)
  store_history(tab, all_at(Int.max_value(), [:drought, :cup, :drip(30)]))
  tab.reload()
  expect moment(tab) == before
  expect tab.count(css("td", text: "They have already met by then.")) == 3
}

test "a saved history that breaks the rules is ignored" {
  tab = open_tab("/")
  before = moment(tab)
  tab.type("Drip", "240")
  text = stored_text(tab) else panic("nothing was saved")
  store_text(tab, text.replace("240", "0"))
  tab.reload()
  expect moment(tab) == before
}

const sliders: List<Text> = ["Drip", "Lime in the water", "Cave air", "Timeline"]

// One swipe is straight, and the other slants as a thumb's does.
test "wherever a finger starts to scroll, the history, the moment and the sliders stay as they are" {
  set_time_limit(180s)
  tab = open_tab("/")
  tab.resize(390, 1400)
  tab.type("Drip", "200")
  (stored, shown) = (stored_text(tab), moment(tab))
  settings = sliders.map(it => tab.value(it))
  expect tab.count(css("input[type=range]")) == sliders.size
  for target in sliders + [css(".plot"), "Borrow a cupful", "Days", "Take it back"] {
    for slant in [0.0, 90.0] {
      tab.finger_down(target, 15.0, 10.0)
      tab.finger_move(target, 15.0 + slant, -110.0)
      tab.finger_up()
      tab.scroll_by(target, 0.0, -200.0)
      expect (target, stored_text(tab), moment(tab)) == (target, stored, shown)
      expect sliders.map(it => tab.value(it)) == settings
    }
  }
}

test "a finger can drag or tap each slider, and the keys still move it after a scroll" {
  set_time_limit(180s)
  tab = open_tab("/")
  tab.resize(390, 1400)
  for (slider, lowest, middle, next) in [
    ("Drip", "30", "320", "330"),
    ("Lime in the water", "220", "360", "365"),
    ("Cave air", "400", "1700", "1750"),
    ("Timeline", "0", "500", "501"),
  ] {
    var shown: List<MomentShown> = [moment(tab)]
    tab.finger_down(slider, 100.0, 10.0)
    tab.finger_move(slider, 1.0, 10.0)
    expect tab.value(slider) == lowest
    shown.push(moment(tab))
    tab.finger_up()

    tab.tap(slider)
    expect tab.value(slider) == middle
    shown.push(moment(tab))

    tab.finger_down(slider, 15.0, 10.0)
    tab.finger_move(slider, 15.0, -50.0)
    tab.finger_up()
    tab.press_in(slider, "right")
    expect tab.value(slider) == next
    shown.push(moment(tab))
    expect Set.of(shown).size == 4
  }
}

test "time stands still while any slider is held by its thumb" {
  set_time_limit(120s)
  tab = open_tab("/")
  tab.set_frame_rate(1)
  for slider in sliders {
    field = "input[aria-label='{slider}']"
    (low, high) = (number_in(tab, field, "min"), number_in(tab, field, "max"))
    setting = tab.value(slider).to_float() else panic("{slider} has no setting")
    along = (setting - low) / (high - low)
    tab.click("Play")
    tab.point_at(slider, 10.0 + along * (tab.bounding_box(slider).width - 20.0), 13.0)
    tab.pointer_down()
    wait(3s)
    expect (slider, moment(tab).year, tab.count(css(".pin"))) == (slider, "Year 4,500", 0)
    tab.pointer_up()
  }
}

test "a caption doesn't say that they meet no time sooner" {
  tab = open_tab("/")
  tab.type("Timeline", "999")
  tab.type("Drip", "150")
  expect caption(tab).cut_text("from Year 8,611. ").1 == "They meet 0.002 seconds sooner."
}

const unread_notice = "Your saved changes couldn't be read, so the cave starts afresh."

fn with_a_drip_of_0() -> Text { text_of([in_year(1, :drip(240))]).replace("240", "0") }

test "the page says that a saved history couldn't be read, until the next change" {
  tab = open_tab("/")
  expect caption(tab) == invitation
  store_text(tab, with_a_drip_of_0())
  tab.reload()
  expect caption(tab) == unread_notice
  go_to_year(tab, 2000)
  expect caption(tab) == unread_notice
  tab.click("Borrow a cupful")
  expect caption(tab).starts_with("A borrowed cupful, in Year 2,000.")
  tab.reload()
  expect caption(tab) == invitation
}

test "whatever can't be read is announced and kept, and any change ends the notice for good" {
  (text, change) = each(
    (with_a_drip_of_0(), "Borrow a cupful"),
    (`{"changes":[{"at":-1,"act":"cup"}]}`, "Start a drought"),
    (`{"changes":[{"at":0,"act":"flood"}]}`, "Drip"),
    (`{"changes":[{"at":0,`, "Lime in the water"),
    ("", "Cave air"),
  )
  tab = open_tab("/")
  store_text(tab, text)
  tab.reload()
  expect caption(tab) == unread_notice and stored_text(tab) == text

  if sliders.has(change) { tab.type(change, "400") } else { tab.click(change) }
  tab.click("Take it back")
  expect caption(tab) == invitation and tab.stored(:local, "history.unread") == text
}

test "a history that an earlier version saved is read without a notice" {
  tab = open_tab("/")
  store_text(tab, `{"changes":[{"at":141880464000000,"act":{"drip":300}}]}`)
  tab.reload()
  expect caption(tab) == invitation and meeting_day(tab) == "4 June, Year 7,523"
}

test "a tab that still has its history doesn't say that it couldn't be read" {
  tab = open_tab("/")
  tab.type("Drip", "300")
  tab.reload()
  store_text(tab, with_a_drip_of_0())
  expect tab.value("Drip") == "300" and caption(tab) == invitation
}

test "a change ends the notice of unread changes, even if it's another tab's or can't be saved" {
  tab = open_tab("/")
  store_text(tab, with_a_drip_of_0())
  tab.reload()
  if each(true, false) {
    open_tab("/").click("Borrow a cupful")
  } else {
    tab.set_storage_full(true)
    tab.click("Borrow a cupful")
    tab.click("Take it back")
  }

  wait(1s)
  expect caption(tab) == invitation
}

test "with no place and a meeting by Year 4,500, the page opens halfway, and a change doesn't move it" {
  tab = open_tab("/")
  go_to_year(tab, 1)
  set_sliders(tab, fastest)
  tab.store(:local, "place", none)
  tab.reload()
  expect (moment(tab).year, meeting_day(tab)) == ("Year 1,528", "5 June, Year 3,055")
  expect not sliders.any(it => tab.is_disabled(it))
  tab.click("Start a drought")
  expect moment(tab).year == "Year 1,528"
  open_tab("/").click("Take back: A drip of 600 drops an hour, Year 1")
  wait(1s)
  expect tab.value("Drip") == "120" and moment(tab).year == "Year 1,528"
}
