// A plain model of "Take it back", which just remembers the list from before the latest adjustment.
import random
import test_tabs { BrowserTab, css, open_tab, wait }
import ../helpers {
  caption, go_to_year, invitation, moment, store_history, stored_history, take_back_button,
}
import ../rules/calendar { year }
import ../rules/history { Change, History }
import ../rules/measures

with test_tabs

type Step =
  | slide(slider: Text, setting: Text)
  | go(Int)
  | press(Text)
  | cup_in_another_tab
  | reload
  | take_back_a_row
  | take_it_back

data Model { shown: Int = 4500, sliding: Text? = none, before: History? = none }

// There are few years and settings, so that moves often meet, and come back to where they began.
fn draw_step(edit rng: random.Rng) -> Step {
  match rng.below(16) {
    0..=6 => :slide("Drip", ["120", "300", "310"][rng.below(3)])
    7 | 8 => :slide("Cave air", ["1250", "2000"][rng.below(2)])
    9 | 10 => :go([2000, 4500][rng.below(2)])
    11 => :press(["c", "d"][rng.below(2)])
    12 => :cup_in_another_tab
    13 => if rng.below(2) == 0 { :reload } else { :take_back_a_row }
    else => :take_it_back
  }
}

fn Model.follow(edit self, tab: BrowserTab, step: Step) {
  match step {
    :slide(slider, setting) => if tab.value(slider) != setting {
      if @sliding != slider {
        self = Model { ..self, sliding: slider, before: stored_history(tab) }
      }

      tab.type(slider, setting)
      expect tab.value(slider) == setting
    }
    :go(number) => {
      if number != @shown { self = Model { ..self, shown: number, sliding: none } }
      go_to_year(tab, number)
    }
    :press(key) => {
      self = Model { shown: @shown, before: stored_history(tab) }
      tab.press_in("Play", key)
    }
    :cup_in_another_tab => {
      cup = Change { at: 4499 * year + 1, act: :cup }
      if edit @before is some(before) { before.changes.push(cup) }
      store_history(tab, stored_history(tab).changes + [cup])
    }
    :reload => {
      self = Model { shown: @shown }
      tab.reload()
    }
    :take_back_a_row => if tab.count(css("tbody tr")) > 0 {
      self = Model { shown: @shown }
      tab.click(take_back_button(1))
    }
    :take_it_back => if @before is some(before) and before != stored_history(tab) {
      tab.click("Take it back")
      expect stored_history(tab) == before
      self = Model { shown: @shown }
    }
  }
}

fn Model.expect_caption(self, tab: BrowserTab) {
  now = stored_history(tab)
  before = @before else now
  expect tab.is_visible("Take it back") == (before != now)
  expect (caption(tab) == invitation) == (before == now)
  if before == now { return }

  delay = now.ending().time - before.ending().time
  span = measures.span(delay.abs())
  expect caption(tab).cut_text(". ").1
    == if delay > 0 {
      "They must wait {span} longer."
    } else if delay < 0 {
      "They meet {span} sooner."
    } else {
      "It makes no difference to their wait."
    }
}

test "whatever is done, Take it back undoes just the latest adjustment, by the caption's span" {
  set_time_limit(240s)
  var rng = random.new(each(1, 2, 3, 4)), model = Model {}
  tab = open_tab("/")
  for _ in 0..60 {
    model.follow(tab, draw_step(edit rng))
    wait(1s)
    model.expect_caption(tab)
    expect moment(tab).year == "Year {model.shown.with_commas()}"
  }
}
