// Whether the pictures agree with each other, when their drawings and figures are read back.
import random
import test_tabs { BrowserTab, css, open_tab }
import ../helpers { drawn_length, go_to_year, moment, number_in, points_of, store_history }
import ../rules/calendar { year }
import ../rules/cave { Act }
import ../rules/history { Change, History }
import ../rules/timeline { Timeline }

with test_tabs

test "the cave, the cutaway, the curves and the ledger show the same moment" {
  tab = open_tab("/")
  tab.type("Drip", "200")
  go_to_year(tab, 2222)
  tab.click("Start a drought")
  for notch in ["400", "60", "1000", "155", "700"] {
    tab.type("Timeline", notch)
    above = drawn_length(tab, ".scene .stalactite")
    below = drawn_length(tab, ".scene .stalagmite")
    expect drawn_length(tab, ".cutaway .stalactite .layer:first-child") == above
    expect drawn_length(tab, ".cutaway .stalagmite .layer:first-child") == below

    // The chart has 100 units for 200 cm, counted down from the ceiling.
    upper = points_of(tab, ".past .line.above").last() else panic("there's no upper curve")
    lower = points_of(tab, ".past .line.below").last() else panic("there's no lower curve")
    expect above.is_near(2.0 * upper.1, 0.05) and below.is_near(200.0 - 2.0 * lower.1, 0.05)
    expect number_in(tab, ".curves .now", "x1").is_near(upper.0, 0.01)

    // A kilogram makes 3.6 cm of stalactite, or 1.3 cm of stalagmite.
    kilograms = tab.texts(css(".ledger dd")).filter_map(it => it.strip_suffix(" kg")?.to_float())
    expect above.is_near(3.6 * kilograms[0], 0.05) and below.is_near(1.3 * kilograms[1], 0.05)
  }
}

// The dates are in no order, and close enough that they often tie or fall in a drought.
test "whatever was saved, each picture shows the moment that was asked for" {
  set_time_limit(120s)
  var rng = random.new(each(1, 2, 3, 4))
  var history = History {}
  from = rng.below(6000)
  for act in [Act.cup, :drought, :drip(300), :drought, :lime(250), :air(2000), :cup] {
    history.changes.push(Change { at: (from + 70 * rng.below(8)) * year, act })
  }

  tab = open_tab("/")
  store_history(tab, history.changes)
  for change in history.changes {
    go_to_year(tab, change.at / year + 1)
    expect_pictures_of(tab, history, change.at)
  }

  for notch in [0, 500 + rng.below(500), 1000] {
    tab.type("Timeline", "{notch}")
    expect_pictures_of(tab, history, Timeline(history.ending().time).time_at(notch))
  }
}

fn expect_pictures_of(tab: BrowserTab, history: History, time: Int) {
  (cave, ending) = (history.cave_at(time), history.ending())
  expect moment(tab).year == "Year {(cave.time / year + 1).with_commas()}"
  expect tab.texts(css(".drops text"))[0] == cave.stone.drops_fallen.with_commas()
  for selector in [".hillside.dry", ".puddle.dry", ".one-drop .water.dry"] {
    expect tab.count(css(selector)) == Int(cave.is_dry())
  }

  expect tab.count(css(".scene .cup")) == Int(cave.stone.drops_owed > 0)
  (above, below) = (F64(cave.stone.ceiling) * 3.6e-12, F64(cave.stone.floor) * 1.3e-12)
  expect drawn_length(tab, ".scene .stalactite").is_near(above, 0.05)
  expect drawn_length(tab, ".scene .stalagmite").is_near(below, 0.05)
  expect points_of(tab, ".past .line.above").last()?.1.is_near(above / 2.0, 0.01) == true
  expect points_of(tab, ".past .line.below").last()?.1.is_near(100.0 - below / 2.0, 0.01) == true
  if time > 0 {
    expect drawn_length(tab, ".cutaway .stalactite .layer:first-child").is_near(above, 0.05)
    expect drawn_length(tab, ".cutaway .stalagmite .layer:first-child").is_near(below, 0.05)
  }

  // The lens comes out for the last 20 cm.
  to_go = ending.stone.drops_fallen - cave.stone.drops_fallen
  expect tab.texts(css(".countdown")).join("").cut(' ').0
    == if above + below > 180.0 and to_go > 0 { to_go.with_commas() } else { "" }
}

// Five seconds before it lands, a drop of thirty is five sixths full. The enlarged one has a radius
// of 39 when it's full, hangs at 107.1, and sinks by 20 in a fall that takes 640 ms.
test "the cave, the lens and the enlarged drop agree on where the last drop is" {
  tab = open_tab("/")
  tab.click("The last drop")
  expect tab.count(css(".scene .swelling")) == 2 and tab.count(css(".falling")) == 0
  expect enlarged_drop(tab).radius.is_near(39.0 * (5.0 / 6.0).sqrt(), 0.01)
  tab.type("Timeline", "999")
  expect tab.count(css(".scene .falling")) == 2 and tab.count(css(".swelling")) == 0
  expect enlarged_drop(tab).depth.is_near(107.1 + 20.0 * (630.0 / 640.0).powi(2), 0.01)
  tab.type("Timeline", "1000")
  expect enlarged_drop(tab).depth.is_near(127.1, 0.01)
}

data Placement { depth: F64, radius: F64 }

// Reads "translate(x depth) scale(radius)".
fn enlarged_drop(tab: BrowserTab) -> Placement {
  text = tab.attribute(css(".one-drop g:has(> .water)"), "transform") else panic("there's no drop")
  numbers = text.replace("(", " ").replace(")", " ").words().list().filter_map(it => it.to_float())
  Placement { depth: numbers[1], radius: numbers[2] }
}
