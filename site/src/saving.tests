// What's saved of history, how tabs share it, and what happens if it can't be read.
import test_tabs { css, open_tab, wait }
import ./helpers {
  caption, every_slider, go_to_year, invitation, meeting_day, moment, store_history, store_text,
  stored_text, text_of,
}
import ./rules/cave { Act }
import ./rules/history { History }
import ./rules/samples { all_at, in_year }

with test_tabs

test "each control records its own act, at the very millisecond that's shown" {
  tab = open_tab("/")
  tab.click("The last drop")
  at = History {}.ending().time - 5000
  for key in ["c", "d"] { tab.press(key) }

  tab.type("Drip", "400")
  tab.type("Lime in the water", "450")
  tab.type("Cave air", "500")
  tab.click("Prolong the drought")
  tab.click("Borrow a cupful")
  acts = [Act.cup, :drought, :drip(400), :lime(450), :air(500), :drought, :cup]
  expect stored_text(tab) == text_of(all_at(at, acts))
}

test "two tabs tend the same cave" {
  (one, other) = (open_tab("/"), open_tab("/"))
  one.click("Borrow a cupful")
  other.click("Borrow a cupful")
  wait(1s)
  expect moment(one).wait == "They meet in 4,111 years, 181 days" and moment(other) == moment(one)
}

test "a tab that's playing follows another's change, and doesn't write over it" {
  (player, tender) = (open_tab("/"), open_tab("/"))
  player.set_frame_rate(10)
  player.click("Days")
  player.click("Play")
  wait(200ms)
  tender.type("Lime in the water", "500")
  tender.type("Timeline", "1000")
  wait(1s)
  expect moment(player) == moment(tender) and player.is_visible("Play from the first drop")
  expect stored_text(player) == text_of([in_year(4500, :lime(500))])
}

test "saved changes at the end of time leave the story alone" {
  tab = open_tab("/")
  before = moment(tab)
  store_history(tab, all_at(Int.max_value(), [:drought, :cup, :drip(30)]))
  tab.reload()
  expect moment(tab) == before
  expect tab.count(css("td", text: "They have already met by then.")) == 3
}

test "a saved history that breaks the rules is ignored" {
  tab = open_tab("/")
  before = moment(tab)
  tab.type("Drip", "240")
  text = stored_text(tab) else panic("nothing was saved")
  store_text(tab, text.replace("240", "0"))
  tab.reload()
  expect moment(tab) == before
}

const unread_notice = "Your saved changes couldn't be read, so the cave starts afresh."

fn with_a_drip_of_0() -> Text { text_of([in_year(1, :drip(240))]).replace("240", "0") }

test "the page says that a saved history couldn't be read, until the next change" {
  tab = open_tab("/")
  expect caption(tab) == invitation
  store_text(tab, with_a_drip_of_0())
  tab.reload()
  expect caption(tab) == unread_notice
  go_to_year(tab, 2000)
  expect caption(tab) == unread_notice
  tab.click("Borrow a cupful")
  expect caption(tab).starts_with("A borrowed cupful, in Year 2,000.")
  tab.reload()
  expect caption(tab) == invitation
}

test "whatever can't be read is announced and kept, and any change ends the notice for good" {
  (text, change) = each(
    (with_a_drip_of_0(), "Borrow a cupful"),
    (`{"changes":[{"at":-1,"act":"cup"}]}`, "Start a drought"),
    (`{"changes":[{"at":0,"act":"flood"}]}`, "Drip"),
    (`{"changes":[{"at":0,`, "Lime in the water"),
    ("", "Cave air"),
  )
  tab = open_tab("/")
  store_text(tab, text)
  tab.reload()
  expect caption(tab) == unread_notice and stored_text(tab) == text

  if every_slider.has(change) { tab.type(change, "400") } else { tab.click(change) }
  tab.click("Take it back")
  expect caption(tab) == invitation and tab.stored(:local, "history.unread") == text
}

test "a history that an earlier version saved is read without a notice" {
  tab = open_tab("/")
  store_text(tab, `{"changes":[{"at":141880464000000,"act":{"drip":300}}]}`)
  tab.reload()
  expect caption(tab) == invitation and meeting_day(tab) == "4 June, Year 7,523"
}

test "a tab that still has its history doesn't say that it couldn't be read" {
  tab = open_tab("/")
  tab.type("Drip", "300")
  tab.reload()
  store_text(tab, with_a_drip_of_0())
  expect tab.value("Drip") == "300" and caption(tab) == invitation
}

test "a change ends the notice of unread changes, even if it's another tab's or can't be saved" {
  tab = open_tab("/")
  store_text(tab, with_a_drip_of_0())
  tab.reload()
  if each(true, false) {
    open_tab("/").click("Borrow a cupful")
  } else {
    tab.set_storage_full(true)
    tab.click("Borrow a cupful")
    tab.click("Take it back")
  }

  wait(1s)
  expect caption(tab) == invitation
}
