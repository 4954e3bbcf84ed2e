import random
import test_tabs { BoundingBox, BrowserTab, css, open_tab, wait }
import ./helpers {
  MomentShown, drawn_length, go_to_year, is_inside, listed, moment, number_in, points_of,
  store_history, untended_meeting,
}
import ./rules/calendar { year }
import ./rules/cave { Act }
import ./rules/history { Change, History }
import ./rules/timeline { Timeline }

with test_tabs

test "the page opens halfway, and stands still" {
  tab = open_tab("/")
  wait(2s)
  expect moment(tab) == MomentShown {
    detail: "Village overhead",
    year: "Year 4,500",
    wait: "They meet in 4,111 years, 179 days",
  }
}

test "the timeline runs from the first drop to the last, and slows on the way" {
  tab = open_tab("/")
  tab.type("Timeline", "0")
  expect moment(tab) == MomentShown {
    detail: "Heath overhead",
    year: "Year 1",
    wait: "They meet in 8,610 years, 179 days",
  }

  expect tab.texts(css(".pace b")) == ["326 years"]
  tab.click("One afternoon")
  expect moment(tab)
    == MomentShown { detail: "29 June, 12:34:00", year: "Year 8,611", wait: "They meet in 4 hours" }
  expect tab.texts(css(".pace b")) == ["4 hours"]
  tab.type("Timeline", "999")
  expect moment(tab) == MomentShown {
    detail: "29 June, 16:33:59",
    year: "Year 8,611",
    wait: "They meet in 0.01 seconds",
  }
}

test "playing stops at the meeting, and can start again from the first drop" {
  tab = open_tab("/")
  tab.set_frame_rate(10)
  tab.click("The last drop")
  tab.click("Play")
  wait(6s)
  expect moment(tab) == untended_meeting
  tab.click("Play from the first drop")
  wait(1s)
  expect moment(tab).detail == "Heath overhead"
}

test "pausing stops time, and so does taking hold of the timeline" {
  tab = open_tab("/")
  tab.click("Play")
  wait(500ms)
  if each(true, false) { tab.click("Pause") } else { tab.type("Timeline", "100") }
  paused = moment(tab)
  wait(1s)
  expect moment(tab) == paused and paused.year != "Year 4,500" and tab.is_visible("Play")
}

test "a year after the meeting goes to the meeting, and one that isn't a year goes nowhere" {
  tab = open_tab("/")
  for mistake in ["", "0", "-5", "soon"] {
    tab.type("Go to year", mistake)
    tab.click("Go")
    expect moment(tab).year == "Year 4,500"
  }

  tab.type("Go to year", "2,500")
  tab.click("Go")
  expect moment(tab).year == "Year 2,500"
  go_to_year(tab, 999_999_999_999)
  expect moment(tab) == untended_meeting
}

test "the cave draws each stone at its length, and its plaques give the gap and the drops" {
  tab = open_tab("/")
  expect drawn_length(tab, ".scene .stalactite").is_near(45.64, 0.05)
  expect drawn_length(tab, ".scene .stalagmite").is_near(63.56, 0.05)
  expect tab.texts(css(".plaque text"))
    == ["90.8 cm", "room for", "a sheep", "4,461,292,800", "drops so far"]
  tab.type("Timeline", "1000")
  expect (
    drawn_length(tab, ".scene .stalactite") + drawn_length(tab, ".scene .stalagmite")
  ).is_near(200.0, 0.1)
  expect tab.texts(css(".gap text")) == ["no gap, but", "one column"]
}

test "forests and villages come and go on the hill" {
  tab = open_tab("/")
  for (number, counts) in [
    (1200, [44, 0, 0]),
    (2100, [8, 10, 0]),
    (2500, [0, 0, 9]),
    (5000, [0, 20, 0]),
  ] {
    go_to_year(tab, number)
    expect [".oak", ".house", ".wall"].map(it => tab.count(css(it))) == counts
  }
}

test "the needle follows the pointer along the timeline" {
  tab = open_tab("/")
  track = tab.bounding_box(css(".track"))
  tab.point_at(css(".track"), track.width * 0.1, 15.0)
  tab.pointer_down()
  tab.point_at(css(".track"), track.width * 0.9, 15.0)
  tab.pointer_up()
  expect tab.bounding_box(css(".track .future")).width.is_near(track.width * 0.1, 2.0)
  expect tab.texts(css(".stages [aria-current=true]")) == ["One afternoon"]
}

test "the lens shows the last drop swell, fall and close the gap" {
  tab = open_tab("/")
  expect tab.count(css(".lens")) == 0
  tab.click("One afternoon")
  expect tab.texts(css(".countdown")) == ["480 drops to go"]

  // 101 nm is drawn as large as 88 cm is in the cave.
  expect tab.texts(css(".power")) == ["× 8.7 million"]
  expect tab.texts(css(".gap .large, .lens .name")) == ["101 nm", "a virus"]
  expect number_in(tab, ".yardstick.named", "r").is_near(84.0 * 30.0 / 101.0, 0.1)
  tab.click("The last drop")
  expect tab.texts(css(".countdown")) == ["1 drop to go"]
  expect tab.count(css(".lens.final .swelling")) == 1
  tab.type("Timeline", "990")
  expect tab.count(css(".lens .falling")) == 1
  expect tab.attribute(css(".tip.below"), "style")?.contains(" 42px") == true
  tab.type("Timeline", "1000")
  expect tab.count(css(".bead")) == 0 and tab.count(css(".lens .touch")) == 1
}

test "the cave, the cutaway, the curves and the ledger show the same moment" {
  tab = open_tab("/")
  tab.type("Drip", "200")
  go_to_year(tab, 2222)
  tab.click("Start a drought")
  for notch in ["400", "60", "1000", "155", "700"] {
    tab.type("Timeline", notch)
    above = drawn_length(tab, ".scene .stalactite")
    below = drawn_length(tab, ".scene .stalagmite")
    expect drawn_length(tab, ".cutaway .stalactite .band:first-child") == above
    expect drawn_length(tab, ".cutaway .stalagmite .band:first-child") == below

    // The chart has 100 units for 200 cm, counted down from the ceiling.
    upper = points_of(tab, ".past .line.above").last() else panic("there's no upper curve")
    lower = points_of(tab, ".past .line.below").last() else panic("there's no lower curve")
    expect above.is_near(2.0 * upper.1, 0.05) and below.is_near(200.0 - 2.0 * lower.1, 0.05)
    expect number_in(tab, ".curves .now", "x1").is_near(upper.0, 0.01)

    // A kilogram makes 3.6 cm of stalactite, or 1.3 cm of stalagmite.
    kilograms = tab.texts(css(".ledger dd")).filter_map(it => it.strip_suffix(" kg")?.to_float())
    expect above.is_near(3.6 * kilograms[0], 0.05) and below.is_near(1.3 * kilograms[1], 0.05)
  }
}

// The dates are in no order, and close enough that they often tie or fall in a drought.
test "whatever was saved, each picture shows the moment that was asked for" {
  set_time_limit(120s)
  var rng = random.new(each(1, 2, 3, 4))
  var history = History {}
  from = rng.below(6000)
  for act in [Act.cup, :drought, :drip(300), :drought, :lime(250), :air(2000), :cup] {
    history.changes.push(Change { at: (from + 70 * rng.below(8)) * year, act })
  }

  tab = open_tab("/")
  store_history(tab, history.changes)
  for change in history.changes {
    go_to_year(tab, change.at / year + 1)
    expect_pictures_of(tab, history, change.at)
  }

  for notch in [0, 500 + rng.below(500), 1000] {
    tab.type("Timeline", "{notch}")
    expect_pictures_of(tab, history, Timeline(history.ending().time).time_at(notch))
  }
}

fn expect_pictures_of(tab: BrowserTab, history: History, time: Int) {
  (cave, ending) = (history.cave_at(time), history.ending())
  expect moment(tab).year == "Year {(cave.time / year + 1).with_commas()}"
  expect tab.texts(css(".drops text"))[0] == cave.stone.drops_fallen.with_commas()
  for selector in [".hillside.dry", ".puddle.dry", ".one-drop .water.dry"] {
    expect tab.count(css(selector)) == Int(cave.is_dry())
  }

  expect tab.count(css(".scene .cup")) == Int(cave.stone.drops_owed > 0)
  (above, below) = (F64(cave.stone.ceiling) * 3.6e-12, F64(cave.stone.floor) * 1.3e-12)
  expect drawn_length(tab, ".scene .stalactite").is_near(above, 0.05)
  expect drawn_length(tab, ".scene .stalagmite").is_near(below, 0.05)
  expect points_of(tab, ".past .line.above").last()?.1.is_near(above / 2.0, 0.01) == true
  expect points_of(tab, ".past .line.below").last()?.1.is_near(100.0 - below / 2.0, 0.01) == true
  if time > 0 {
    expect drawn_length(tab, ".cutaway .stalactite .band:first-child").is_near(above, 0.05)
    expect drawn_length(tab, ".cutaway .stalagmite .band:first-child").is_near(below, 0.05)
  }

  // The lens comes out for the last 20 cm.
  to_go = ending.stone.drops_fallen - cave.stone.drops_fallen
  expect tab.texts(css(".countdown")).join("").cut(' ').0
    == if above + below > 180.0 and to_go > 0 { to_go.with_commas() } else { "" }
}

// Five seconds before it lands, a drop of thirty is five sixths full. The enlarged one has a radius
// of 39 when it's full, hangs at 107.1, and sinks by 20 in a fall that takes 640 ms.
test "the cave, the lens and the enlarged drop agree on where the last drop is" {
  tab = open_tab("/")
  tab.click("The last drop")
  expect tab.count(css(".scene .swelling")) == 2 and tab.count(css(".falling")) == 0
  expect enlarged_drop(tab).radius.is_near(39.0 * (5.0 / 6.0).sqrt(), 0.01)
  tab.type("Timeline", "999")
  expect tab.count(css(".scene .falling")) == 2 and tab.count(css(".swelling")) == 0
  expect enlarged_drop(tab).depth.is_near(107.1 + 20.0 * (630.0 / 640.0).powi(2), 0.01)
  tab.type("Timeline", "1000")
  expect enlarged_drop(tab).depth.is_near(127.1, 0.01)
}

data Placement { depth: F64, radius: F64 }

// Reads "translate(x depth) scale(radius)".
fn enlarged_drop(tab: BrowserTab) -> Placement {
  text = tab.attribute(css(".one-drop g:has(> .water)"), "transform") else panic("there's no drop")
  numbers = text.replace("(", " ").replace(")", " ").words().list().filter_map(it => it.to_float())
  Placement { depth: numbers[1], radius: numbers[2] }
}

// A notch is 16.3 years, and the birches come after 300.
test "the timeline's ruler shows the hill's ages as far as the meeting" {
  tab = open_tab("/")
  expect tab.count(css(".track .age")) == 87
  expect number_in(tab, ".track .land-heath:nth-child(3) + .land-birches", "x") == 18.0
}

test "the keys move through time and reach in, but leave a field its own keys" {
  tab = open_tab("/")
  for key in [",", ",", ".", "d"] { tab.press(key) }

  tab.press_in("Go to year", "c")
  expect listed(tab).map(it => "{it.what}, {it.when}") == ["A century of drought, Year 4,400"]
  expect tab.count(css(".pin")) == 1
}

test "the page fits a phone, a tablet and a laptop" {
  tab = open_tab("/")
  tab.click("Start a drought")
  tab.type("Timeline", "1000")
  for width in [360, 820, 1120] {
    tab.resize(width, 800)
    expect not tab.overflows_horizontally(css("html"))
  }
}

test "the cave, its panels and the timeline fit 1280 by 720, and a phone cuts nothing off" {
  tab = open_tab("/")
  tab.resize(1280, 720)
  tab.click("Borrow a cupful")
  parts = tab.bounding_boxes(css(".scene, .panel, .dock"))
  expect parts.size == 7
  for box in parts {
    expect is_inside(box, BoundingBox { x: 0.0, y: 0.0, width: 1280.0, height: 720.0 })
    expect parts.count(it => it.overlaps(box)) == 1
  }

  tab.resize(390, 800)
  for selector in ["html", ".one-drop", ".sliders", ".cutaway", ".curves", ".ledger"] {
    expect not tab.overflows_horizontally(css(selector))
  }
}

test "the whole story plays in about seventy seconds" {
  set_time_limit(120s)
  tab = open_tab("/")
  tab.set_frame_rate(5)
  tab.click("Centuries")
  tab.click("Play")
  for (pause, stage) in [
    (20s, "Centuries"),
    (21s, "Years"),
    (9s, "Days"),
    (10s, "One afternoon"),
    (9s, "The last drop"),
  ] {
    wait(pause)
    expect tab.texts(css(".stages [aria-current=true]")) == [stage]
  }

  wait(4s)
  expect tab.is_visible("Play from the first drop")
}

test "random clicking never breaks the page" {
  set_time_limit(120s)
  open_tab("/").run_random_steps(80)
}

test "the sky keeps the same time as the clock" {
  tab = open_tab("/")
  tab.type("Timeline", "756")

  // They meet at 16:34, so this is a little after midnight.
  expect moment(tab).wait == "They meet in 15 hours, 50 minutes"
    and number_in(tab, ".night", "opacity") > 0.5
  tab.click("One afternoon")
  expect number_in(tab, ".night", "opacity") == 0.0
}

// A notch is 16.3 years here, so 4,499 years is 275 of them.
test "a change's pin stays at its date" {
  tab = open_tab("/")
  tab.click("Borrow a cupful")
  tab.click("Days")
  expect tab.attribute(css(".pin.cup"), "style") == "left: 27.5%;"
}

test "a half-typed year survives a change to history" {
  tab = open_tab("/")
  tab.type("Go to year", "25")
  tab.click("Borrow a cupful")
  expect tab.value("Go to year") == "25"
}

test "whatever Tab reaches is in sight, at any size of window" {
  set_time_limit(240s)
  tab = open_tab("/")
  (width, height) = each((390, 650), (640, 600), (900, 1000), (1000, 520), (1280, 720))
  tab.resize(width, height)
  tab.press("c")

  // The page scrolls by whole pixels, so half of one may be left over.
  window = BoundingBox { x: 0.0, y: 0.0, width: F64(width), height: F64(height) + 0.5 }
  for _ in 0..30 {
    tab.press("tab")
    focused = tab.bounding_box(css(":focus"))
    expect is_inside(focused, window)
    expect focused.overlaps(tab.bounding_box(css(".dock"))) == (tab.count(css(".dock :focus")) == 1)
    if tab.is_focused("Take back: A borrowed cupful, Year 4,500") { break }
  }

  expect tab.is_focused("Take back: A borrowed cupful, Year 4,500")
}

test "taking hold of the needle stops time before it has moved" {
  tab = open_tab("/")
  needle = tab.bounding_box(css(".future")).x - tab.bounding_box("Timeline").x
  tab.set_frame_rate(1)
  tab.click("Play")
  tab.point_at("Timeline", needle, 20.0)
  tab.pointer_down()
  wait(3s)
  expect moment(tab).year == "Year 4,500"
}
