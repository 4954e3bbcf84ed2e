import test_tabs { BoundingBox, BrowserTab, css, open_tab }

pub fn go_to_year(tab: BrowserTab, number: Int) {
  tab.type("Go to year", "{number}")
  tab.click("Go")
}

pub fn moment(tab: BrowserTab) -> List<Text> { tab.texts(css("header dt, header dd")) }

pub const invitation = "Reach into any century, and see how much longer they must wait."

pub fn caption(tab: BrowserTab) -> Text { tab.texts(css(".caption [role=status]"))[0] }

pub fn meeting_day(tab: BrowserTab) -> Text { tab.texts(css(".curves h2 small"))[0] }

// The button in a row of the list, counted from 1.
pub fn take_back_row(number: Int) -> Text { css("tbody tr:nth-child({number}) button.small") }

pub fn open_reader() -> BrowserTab {
  tab = open_tab("/")
  tab.click("Read the stone")
  tab
}

pub fn step_back(tab: BrowserTab, bands: Int) {
  for _ in 0..bands { tab.click("Older") }
}

// The reader's card, with a line each for its title, years, setting, growth and lime.
pub fn card(tab: BrowserTab) -> List<Text> {
  ["h3", "p", ".setting dd", ".grown dd", ".lime dd"]
    .map(it => tab.texts(css(".band-card {it}")).join("; "))
    .filter(it => not it.is_empty())
}

pub fn number_in(tab: BrowserTab, selector: Str, name: Str) -> F64 {
  tab.attribute(css(selector), name)?.to_float() else panic("{selector} has no number as {name}")
}

// Reads "1,234.50 kg" as 123,450.
pub fn hundredths_in(weight: Str) -> Int {
  weight.cut(' ').0.replace(",", "").replace(".", "").to_int() else panic("{weight} isn't a weight")
}

// Reads the points of a path that's written as "M x,y x,y".
pub fn points_of(tab: BrowserTab, selector: Str) -> List<(F64, F64)> {
  path = tab.attribute(css(selector), "d") else panic("{selector} isn't a path")
  path.words().list().filter_map(word => {
    (x, y) = word.cut(',')
    some((try x.to_float(), try y?.to_float()))
  })
}

// How long a stone is drawn, in centimetres. The cave's 200 are 380 units.
pub fn drawn_length(tab: BrowserTab, selector: Str) -> F64 {
  (points_of(tab, selector).map(it => it.1).max() else panic("{selector} is empty")) / 1.9
}

pub fn is_inside(inner: BoundingBox, outer: BoundingBox) -> Bool {
  outer.x <= inner.x <= outer.x + outer.width - inner.width
    and outer.y <= inner.y <= outer.y + outer.height - inner.height
}
