import json
import test_tabs { BoundingBox, BrowserTab, css, open_tab }
import ./rules/cave { Act }
import ./rules/history { Change, History }

pub fn go_to_year(tab: BrowserTab, number: Int) {
  tab.type("Go to year", "{number}")
  tab.click("Go")
}

pub const every_slider: List<Text> = ["Drip", "Lime in the water", "Cave air", "Timeline"]

// In pixels. This has to be half of scrubber.stet's `needle_width`, and scrubber.tests checks that.
pub const half_a_needle = 10.0

pub fn set_sliders(tab: BrowserTab, settings: [Act]) {
  for setting in settings {
    match setting {
      :drip(drip) => tab.type("Drip", "{drip}")
      :lime(lime) => tab.type("Lime in the water", "{lime}")
      :air(air) => tab.type("Cave air", "{air}")
      :drought | :cup => panic("that isn't a slider's setting")
    }
  }
}

pub type Pointer = mouse | finger

// A click, or by a finger a tap. The point is in pixels from the target's top left corner.
pub fn click_at(tab: BrowserTab, target: Str, x: F64, y: F64, by: Pointer = :mouse) {
  match by {
    :mouse => {
      tab.point_at(target, x, y)
      tab.pointer_down()
      tab.pointer_up()
    }
    :finger => {
      tab.finger_down(target, x, y)
      tab.finger_up()
    }
  }
}

// An open page hears of this as it would of another tab's save.
pub fn store_history(tab: BrowserTab, changes: [Change]) { store_text(tab, text_of(changes)) }

pub fn stored_history(tab: BrowserTab) -> History {
  text = stored_text(tab) else return History {}
  json.try_decode<History>(text) else panic("the page saved what it can't read")
}

// These three are for tests of the very text that a history is saved as.
pub fn store_text(tab: BrowserTab, text: Str, is_heard: Bool = true) {
  tab.store(:local, "history", text, is_heard: is_heard)
}

pub fn stored_text(tab: BrowserTab) -> Text? { tab.stored(:local, "history") }

pub fn text_of(changes: [Change]) -> Text { json.encode(History { changes }) }

// The masthead's words. `detail` is what's overhead, or else the day and the hour.
pub data MomentShown { detail: Text, year: Text, wait: Text }

pub fn moment(tab: BrowserTab) -> MomentShown {
  [detail, year, lead, figure] = tab.texts(css("header dt, header dd")) else panic("no masthead")
  MomentShown { detail, year, wait: "{lead} {figure}" }
}

pub const untended_meeting = MomentShown {
  detail: "29 June, 16:34:00",
  year: "Year 8,611",
  wait: "They have met, after 8,457,421,508 drops",
}

pub const invitation = "Reach into any century, and see how much longer they must wait."

pub fn caption(tab: BrowserTab) -> Text { tab.texts(css(".caption [role=status]"))[0] }

pub fn meeting_day(tab: BrowserTab) -> Text { tab.texts(css(".curves h2 small"))[0] }

pub data RowShown { when: Text, what: Text, effect: Text }

// The rows on the list's current page.
pub fn listed(tab: BrowserTab) -> List<RowShown> {
  tab.texts(css("tbody td"))
    .chunks(4)
    .map(cells => RowShown { when: cells[0], what: cells[1], effect: cells[2] })
}

// The list's rows are counted from 1.
pub fn take_back_button(row: Int) -> Text { css("tbody tr:nth-child({row}) button.small") }

pub fn open_reader() -> BrowserTab {
  tab = open_tab("/")
  tab.click("Read the stone")
  tab
}

pub fn step_back(tab: BrowserTab, bands: Int) {
  for _ in 0..bands { tab.click("Older") }
}

// The reader's card. Each part's lines are joined by "; ", and a part that isn't there is empty.
// `years` goes on to say how long the band lasted, and whether it was a drought.
pub data CardShown {
  title: Text,
  years: Text = "",
  setting: Text = "",
  growth: Text = "",
  lime: Text = "",
}

pub fn card(tab: BrowserTab) -> CardShown {
  CardShown {
    title: card_part(tab, "h3"),
    years: card_part(tab, "p"),
    setting: card_part(tab, ".setting dd"),
    growth: card_part(tab, ".grown dd"),
    lime: card_part(tab, ".lime dd"),
  }
}

fn card_part(tab: BrowserTab, selector: Str) -> Text {
  tab.texts(css(".band-card {selector}")).join("; ")
}

pub fn number_in(tab: BrowserTab, selector: Str, name: Str) -> F64 {
  tab.attribute(css(selector), name)?.to_float() else panic("{selector} has no number as {name}")
}

// Reads the points of a path that's written as "M x,y x,y".
pub fn points_of(tab: BrowserTab, selector: Str) -> List<(F64, F64)> {
  path = tab.attribute(css(selector), "d") else panic("{selector} isn't a path")
  path.words().list().filter_map(word => {
    (x, y) = word.cut(',')
    some((try x.to_float(), try y?.to_float()))
  })
}

// How long a stone is drawn, in centimetres. The cave's 200 are 380 units.
pub fn drawn_length(tab: BrowserTab, selector: Str) -> F64 {
  (points_of(tab, selector).map(it => it.1).max() else panic("{selector} is empty")) / 1.9
}

pub fn is_inside(inner: BoundingBox, outer: BoundingBox) -> Bool {
  outer.x <= inner.x <= outer.x + outer.width - inner.width
    and outer.y <= inner.y <= outer.y + outer.height - inner.height
}
