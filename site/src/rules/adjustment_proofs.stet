part of adjustment

pub proof fn a_move_sets_its_slider(start: History, change: Change, ongoing: Adjustment?) {
  spec shown = with_moved(start, change, ongoing).cave_at(change.at)
  claim change.act is :drought | :cup or shown.has_met() or shown.is_set_to(change.act)

  before = if ongoing is some(:run(run)) and is_replaced(run.change, change) {
    run.undone_in(start)
  } else {
    start
  }

  if settings_in(before, change).last() == change {
    history.the_last_setting_holds(before, change)
  } else {
    history.a_slider_takes_its_setting(before, change)
  }
}

pub proof fn a_move_leaves_the_past_alone(
  start: History,
  change: Change,
  ongoing: Adjustment?,
  time: Time,
) {
  require time < change.at
  claim with_moved(start, change, ongoing).cave_at(time) == start.cave_at(time)

  if change.act is :drought | :cup {
    history.a_change_leaves_the_past_alone(start, change, time)
  } else {
    history.settings_leave_the_past_alone(with_moved(start, change, ongoing), start, change, time)
  }
}

pub proof fn taking_it_back_leaves_the_past_alone(
  adjustment: Adjustment,
  now: History,
  time: Time,
) {
  require time < adjustment.change().at
  claim adjustment.undone_in(now).cave_at(time) == now.cave_at(time)

  if adjustment is :one_off(_) {
    history.a_change_leaves_the_past_alone(now, adjustment.change(), time)
  } else {
    history.settings_leave_the_past_alone(adjustment.undone_in(now), now, adjustment.change(), time)
  }
}

// Whatever this tab has seen, its drought or cupful stands through any change that another tab
// makes or takes back, except the taking back of a like one.
pub proof fn only_losing_a_twin_ends_it(adjustment: Adjustment, now: History, other: Change) {
  require adjustment is :one_off(_)
  claim if adjustment.seen_in(now) is some(seen) {
    seen.stands_in(without(now, other)) == (other != adjustment.change())
      and seen.stands_in(with_moved(now, other, none))
  }
}

fn with_moved(take start: History, change: Change, ongoing: Adjustment?) -> History {
  _ = adjust(edit start, change, ongoing)
  start
}

fn without(take start: History, change: Change) -> History {
  start.take_back(change)
  start
}
