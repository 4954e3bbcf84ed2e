// A plain model of whose caption stays, while three tabs make and take back droughts and cupfuls.
import random
import test_tabs { BrowserTab, open_tab, wait }
import ../helpers { caption, go_to_year, invitation, stored_text, take_back_button, text_of }
import ../rules/cave { Act }
import ../rules/history { Change }
import ../rules/samples { in_year }

with test_tabs

// `captions` has the change that each tab's caption is about.
data Model { changes: List<Change> = [], captions: List<Change?> = [none, none, none] }

// There are few kinds of change, so that most have a twin.
fn Model.take_a_step(edit self, tabs: [BrowserTab], edit rng: random.Rng) {
  who = rng.below(tabs.size)
  tab = tabs[who]
  match rng.below(12) {
    0..=5 => {
      number = [2000, 4500, 4500][rng.below(3)]
      (key, act) = [("d", Act.drought), ("c", Act.cup)][rng.below(2)]
      go_to_year(tab, number)
      tab.press_in("Play", key)
      change = in_year(number, act)
      @changes.push(change)
      @captions[who] = change
    }
    6..=8 => if not @changes.is_empty() {
      row = rng.below(@changes.size)
      tab.click(take_back_button(row + 1))
      @take_back(who, @changes.sorted_by(it => it.at)[row])
    }
    9 | 10 => if @captions[who] is some(change) {
      tab.click("Take it back")
      @take_back(who, change)
    }
    else => if not @changes.is_empty() {
      for button in ["Take it all back", "Take them back"] { tab.click(button) }

      self = Model {}
    }
  }
}

fn Model.take_back(edit self, who: Int, take change: Change) {
  _ = @changes.remove(@changes.find_last_where(it => it == change) else panic("it isn't listed"))
  for index, edit about in @captions {
    if index == who or about == change { about = none }
  }
}

test "whatever three tabs do, a caption stays until a like change is taken back, and no longer" {
  set_time_limit(240s)
  var rng = random.new(each(1, 2, 3)), model = Model {}
  tabs = [open_tab("/"), open_tab("/"), open_tab("/")]
  for _ in 0..30 {
    model.take_a_step(tabs, edit rng)
    wait(1s)
    expect (stored_text(tabs[0]) else text_of([])) == text_of(model.changes)
    for who, tab in tabs {
      expect tab.is_visible("Take it back") == (model.captions[who] is not none)
      expect (caption(tab) == invitation) == (model.captions[who] is none)
    }
  }
}
