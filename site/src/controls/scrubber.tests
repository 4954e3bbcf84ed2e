import test_tabs { BrowserTab, css, open_tab }
import ../helpers { go_to_year, moment }

with test_tabs

type Way = key(Text) | click | tap | drag | finger_drag

// The slider reaches half a needle's width past the ruler, so this is the ruler's left end.
const left_end = 10.0

fn head_for_the_start(tab: BrowserTab, way: Way) {
  needle = tab.bounding_box(css(".future")).x - tab.bounding_box("Timeline").x
  match way {
    :key(key) => tab.press_in("Timeline", key)
    :click | :drag => {
      tab.point_at("Timeline", if way == :drag { needle } else { left_end }, 20.0)
      tab.pointer_down()
      if way == :drag { tab.point_at("Timeline", -30.0, 20.0) }
      tab.pointer_up()
    }
    :tap | :finger_drag => {
      tab.finger_down("Timeline", if way == :tap { left_end } else { needle }, 20.0)
      if way == :finger_drag { tab.finger_move("Timeline", -30.0, 20.0) }
      tab.finger_up()
    }
  }
}

test "from Year 10, the keys, a click, a tap and a drag each go to the start, which is remembered" {
  set_time_limit(180s)
  tab = open_tab("/")
  for way in [Way.key("home"), :key("left"), :click, :tap, :drag] {
    go_to_year(tab, 10)
    head_for_the_start(tab, way)
    expect (way, moment(tab)[1], moment(tab)[3]) == (way, "Year 1", "8,610 years, 179 days")
    tab.reload()
    expect moment(tab)[1] == "Year 1"
  }

  go_to_year(tab, 10)
  tab.press_in("Timeline", "right")
  expect moment(tab)[1] == "Year 17"
}

test "Home goes to the start from Year 80 of the slowest story" {
  set_time_limit(120s)
  tab = open_tab("/")
  go_to_year(tab, 1)
  for (slider, setting) in [("Drip", "30"), ("Lime in the water", "220"), ("Cave air", "3000")] {
    tab.type(slider, setting)
  }

  go_to_year(tab, 80)
  tab.press_in("Timeline", "home")
  expect (moment(tab)[1], moment(tab)[3]) == ("Year 1", "44,692 years, 157 days")
}
