part of history

// A slider that's moved shows its new setting, whatever else was done at that moment.
pub proof fn a_slider_takes_its_setting(history: History, change: Change) {
  spec shown = with_added(history, change).cave_at(change.at)
  claim change.act is :drought | :cup or shown.has_met() or shown.is_set_to(change.act)

  kept = history.changes.filter(it => not is_overruled(it, change))
  story.the_next_change(kept, change)
}

// The last setting that a slider was given at a moment is the one that it shows there.
pub proof fn the_last_setting_holds(history: History, change: Change) {
  require history.changes.filter(it => is_overruled(it, change)).last() == change

  spec shown = history.cave_at(change.at)
  claim shown.has_met() or shown.is_set_to(change.act)

  arrived = if change.at == 0 {
    SlowCave {}
  } else {
    story_at(history.changes, change.at - 1).tick()
  }

  later_acts_keep_a_setting(arrived, history.changes, change)
}

proof fn later_acts_keep_a_setting(arrived: SlowCave, changes: [Change], change: Change) {
  require changes.filter(it => is_overruled(it, change)).last() == change

  spec cave = with_changes(arrived, made_at(changes, change.at))
  claim cave.with_act(change.act).dials == cave.dials

  if changes.last() != change {
    later_acts_keep_a_setting(arrived, changes[..changes.size - 1], change)
  }
}

// Each slider stays where it is until that same slider is moved again.
pub proof fn a_slider_holds(history: History, earlier: Time, later: Time) {
  require earlier <= later

  spec before = history.cave_at(earlier).dials
  spec after = history.cave_at(later).dials
  claim are_held(before, after, history.changes, earlier, later)

  dials_are_held(history.changes, earlier, later)
}

spec fn are_held(before: Dials, after: Dials, changes: [Change], earlier: Int, later: Int) -> Bool {
  (after.drip == before.drip or was_done(:drip(after.drip), changes, earlier, later))
    and (after.lime == before.lime or was_done(:lime(after.lime), changes, earlier, later))
    and (after.air == before.air or was_done(:air(after.air), changes, earlier, later))
}

spec fn was_done(act: Act, changes: [Change], earlier: Int, later: Int) -> Bool {
  any change in changes { change.act == act and earlier < change.at <= later }
}

// No lime comes in for a hundred years after a drought is started, whatever else is done.
pub proof fn a_drought_lasts_a_century(history: History, start: Time, time: Time) {
  require history.changes.has(Change { at: start, act: :drought }), start <= time <= start + century
  claim history.cave_at(time).stone.arrived == history.cave_at(start).stone.arrived

  the_story_stays_dry(history.changes, start, time)
}

proof fn dials_are_held(changes: [Change], earlier: Int, later: Int) {
  require 0 <= earlier <= later
  claim are_held(
    story_at(changes, earlier).dials,
    story_at(changes, later).dials,
    changes,
    earlier,
    later,
  )

  if later > earlier {
    dials_are_held(changes, earlier, later - 1)
    only_changes_move_dials(story_at(changes, later - 1).tick(), made_at(changes, later))
  }
}

proof fn only_changes_move_dials(cave: SlowCave, changes: [Change]) {
  spec dials = with_changes(cave, changes).dials
  claim dials.drip == cave.dials.drip or any change in changes { change.act == :drip(dials.drip) }
  claim dials.lime == cave.dials.lime or any change in changes { change.act == :lime(dials.lime) }
  claim dials.air == cave.dials.air or any change in changes { change.act == :air(dials.air) }

  if changes.size > 0 { only_changes_move_dials(cave, changes[..changes.size - 1]) }
}

proof fn the_story_stays_dry(changes: [Change], start: Time, time: Int) {
  require changes.has(Change { at: start, act: :drought }), start <= time <= start + century

  spec before = story_at(changes, start)
  spec after = story_at(changes, time)
  claim after.has_met() or after.dry_until >= start + century
  claim after.stone == SlowStone { ..before.stone, drops_owed: after.stone.drops_owed }

  arrived = if time == 0 { SlowCave {} } else { story_at(changes, time - 1).tick() }
  story.the_clock_is_right(changes, time)
  story.changes_take_no_time(arrived, made_at(changes, time))
  no_change_shortens_a_drought(arrived, made_at(changes, time))
  if time > start {
    the_story_stays_dry(changes, start, time - 1)
    story.the_clock_is_right(changes, time - 1)
  }
}

proof fn droughts_only_lengthen(changes: [Change], earlier: Time, later: Int) {
  claim later < earlier
    or story_at(changes, later).dry_until >= story_at(changes, earlier).dry_until

  if later > earlier {
    droughts_only_lengthen(changes, earlier, later - 1)
    no_change_shortens_a_drought(story_at(changes, later - 1).tick(), made_at(changes, later))
  }
}

proof fn no_change_shortens_a_drought(cave: SlowCave, changes: [Change]) {
  spec dry_until = with_changes(cave, changes).dry_until
  claim dry_until >= cave.dry_until
  claim every change in changes {
    change.act is not :drought or cave.has_met() or dry_until >= cave.time + century
  }

  if changes.size > 0 {
    no_change_shortens_a_drought(cave, changes[..changes.size - 1])
    story.changes_take_no_time(cave, changes[..changes.size - 1])
  }
}
