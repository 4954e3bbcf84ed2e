part of adjustment

pub proof fn a_move_sets_its_slider(start: History, change: Change, ongoing: Adjustment?) {
  spec shown = with_moved(start, change, ongoing).cave_at(change.at)
  claim change.act is :drought | :cup or shown.has_met() or shown.is_set_to(change.act)

  before = if ongoing is some(run) and replaces(change, run.change) {
    run.undone_in(start)
  } else {
    start
  }

  if settings_in(before, change).last() == change {
    history.the_last_setting_holds(before, change)
  } else {
    history.a_slider_takes_its_setting(before, change)
  }
}

pub proof fn a_move_leaves_the_past_alone(
  start: History,
  change: Change,
  ongoing: Adjustment?,
  time: Time,
) {
  require time < change.at
  claim with_moved(start, change, ongoing).cave_at(time) == start.cave_at(time)

  if change.act is :drought | :cup {
    history.a_change_leaves_the_past_alone(start, change, time)
  } else {
    history.settings_leave_the_past_alone(with_moved(start, change, ongoing), start, change, time)
  }
}

pub proof fn taking_it_back_leaves_the_past_alone(
  adjustment: Adjustment,
  now: History,
  time: Time,
) {
  require time < adjustment.change.at
  claim adjustment.undone_in(now).cave_at(time) == now.cave_at(time)

  if adjustment.change.act is :drought | :cup {
    history.a_change_leaves_the_past_alone(now, adjustment.change, time)
  } else {
    history.settings_leave_the_past_alone(adjustment.undone_in(now), now, adjustment.change, time)
  }
}

// Whatever this tab has seen, its drought or cupful stands through any change that another tab
// makes or takes back, except the taking back of a like one.
pub proof fn only_losing_a_twin_ends_it(adjustment: Adjustment, now: History, other: Change) {
  require adjustment.change.act is :drought | :cup
  claim if adjustment.seen_in(now) is some(seen) {
    seen.stands_in(without(now, other)) == (other != adjustment.change)
      and seen.stands_in(with_moved(now, other, none))
  }
}

// Wherever the settings are put among the other changes, each kind can be picked out again.
proof fn putting_settings_back(others: [Change], before: History, change: Change, place: Int) {
  require 0 <= place <= others.size, every other in others { not is_overruled(other, change) }

  spec settings = before.changes.filter(it => is_overruled(it, change))
  spec joined = others[..place] + settings + others[place..]
  claim joined.filter(it => not is_overruled(it, change)) == others
  claim joined.filter(it => is_overruled(it, change)) == settings

  filter_none(settings, it => not is_overruled(it, change))
  filter_all(settings, it => is_overruled(it, change))
  filter_none(others[..place], it => is_overruled(it, change))
  filter_none(others[place..], it => is_overruled(it, change))
  filter_all(others[place..], it => not is_overruled(it, change))
}

fn with_moved(take start: History, change: Change, ongoing: Adjustment?) -> History {
  _ = adjust(edit start, change, ongoing)
  start
}

fn without(take start: History, change: Change) -> History {
  start.take_back(change)
  start
}
