import test_tabs { css, open_tab, wait }
import ../helpers { MomentShown, every_slider, half_a_needle, moment, number_in, stored_text }

with test_tabs

// One swipe is straight, and the other slants as a thumb's does.
test "wherever a finger starts to scroll, the history, the moment and the sliders stay as they are" {
  set_time_limit(180s)
  tab = open_tab("/")
  tab.resize(390, 1400)
  tab.type("Drip", "200")
  (stored, shown) = (stored_text(tab), moment(tab))
  settings = every_slider.map(it => tab.value(it))
  expect tab.count(css("input[type=range]")) == every_slider.size
  for target in every_slider + [css(".plot"), "Borrow a cupful", "Days", "Take it back"] {
    for slant in [0.0, 90.0] {
      tab.finger_down(target, 15.0, 10.0)
      tab.finger_move(target, 15.0 + slant, -110.0)
      tab.finger_up()
      tab.scroll_by(target, 0.0, -200.0)
      expect (target, stored_text(tab), moment(tab)) == (target, stored, shown)
      expect every_slider.map(it => tab.value(it)) == settings
    }
  }
}

test "a finger can drag or tap each slider, and the keys still move it after a scroll" {
  set_time_limit(180s)
  tab = open_tab("/")
  tab.resize(390, 1400)
  for (slider, lowest, middle, next) in [
    ("Drip", "30", "320", "330"),
    ("Lime in the water", "220", "360", "365"),
    ("Cave air", "400", "1700", "1750"),
    ("Timeline", "0", "500", "501"),
  ] {
    var shown: List<MomentShown> = [moment(tab)]
    tab.finger_down(slider, 100.0, 10.0)
    tab.finger_move(slider, 1.0, 10.0)
    expect tab.value(slider) == lowest
    shown.push(moment(tab))
    tab.finger_up()

    tab.tap(slider)
    expect tab.value(slider) == middle
    shown.push(moment(tab))

    tab.finger_down(slider, 15.0, 10.0)
    tab.finger_move(slider, 15.0, -50.0)
    tab.finger_up()
    tab.press_in(slider, "right")
    expect tab.value(slider) == next
    shown.push(moment(tab))
    expect Set.of(shown).size == 4
  }
}

test "time stands still while any slider is held by its thumb" {
  set_time_limit(120s)
  tab = open_tab("/")
  tab.set_frame_rate(1)
  for slider in every_slider {
    field = "input[aria-label='{slider}']"
    (low, high) = (number_in(tab, field, "min"), number_in(tab, field, "max"))
    setting = tab.value(slider).to_float() else panic("{slider} has no setting")
    along = (setting - low) / (high - low)
    tab.click("Play")

    // The other sliders' thumbs are about as wide as the needle.
    travel = tab.bounding_box(slider).width - 2.0 * half_a_needle
    tab.point_at(slider, half_a_needle + along * travel, 13.0)
    tab.pointer_down()
    wait(3s)
    expect (slider, moment(tab).year, tab.count(css(".pin"))) == (slider, "Year 4,500", 0)
    tab.pointer_up()
  }
}

test "a finger that scrolls the page from the drip's slider changes nothing" {
  tab = open_tab("/")
  tab.resize(390, 900)
  tab.finger_down("Drip", 120.0, 13.0)
  tab.finger_move("Drip", 120.0, -100.0)
  tab.finger_up()
  expect stored_text(tab) is none
}
