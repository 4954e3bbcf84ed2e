part of story

// A moment depends only on what was done until then.
pub proof fn same_changes_same_story(one: [Change], other: [Change], time: Int) {
  require time >= 0, every at in 0..=time { made_at(one, at) == made_at(other, at) }
  claim story_at(one, time) == story_at(other, time)

  if time > 0 { same_changes_same_story(one, other, time - 1) }
}

pub proof fn changes_take_no_time(cave: SlowCave, changes: [Change]) {
  spec changed = with_changes(cave, changes)
  claim changed.time == cave.time and changed.has_met() == cave.has_met()
  claim if cave.has_met() { changed == cave }
  claim changed.stone == SlowStone { ..cave.stone, drops_owed: changed.stone.drops_owed }
  claim cave.finished.is_prefix_of(changed.finished)

  if changes.size > 0 { changes_take_no_time(cave, changes[..changes.size - 1]) }
}

// The clock keeps time until the meeting, and has stood still since then.
pub proof fn the_clock_is_right(changes: [Change], time: Int) {
  require time >= 0

  spec cave = story_at(changes, time)
  claim 0 <= cave.time <= time and story_at(changes, cave.time) == cave
  claim if cave.has_met() { cave.growing is none } else { cave.time == time }

  if time > 0 {
    the_clock_is_right(changes, time - 1)
    changes_take_no_time(story_at(changes, time - 1).tick(), made_at(changes, time))
  } else {
    changes_take_no_time(SlowCave {}, made_at(changes, time))
  }
}

pub proof fn nothing_follows_the_meeting(changes: [Change], earlier: Int, later: Int) {
  require 0 <= earlier <= later
  claim if story_at(changes, earlier).has_met() {
    story_at(changes, later) == story_at(changes, earlier)
  }

  if later > earlier {
    nothing_follows_the_meeting(changes, earlier, later - 1)
    changes_take_no_time(story_at(changes, later - 1).tick(), made_at(changes, later))
  }
}

// After the last change, the cave just runs on.
pub proof fn time_runs_on(changes: [Change], earlier: Int, later: Int) {
  require 0 <= earlier <= later, every change in changes { change.at <= earlier }

  spec cave = story_at(changes, earlier)
  claim story_at(changes, later) == cave.after(later - cave.time)

  the_clock_is_right(changes, earlier)
  if later > earlier {
    time_runs_on(changes, earlier, later - 1)
  } else {
    the_meeting_lasts(cave, later - cave.time)
  }
}

// One turn of a replay.
pub proof fn the_next_change(changes: [Change], next: Change) {
  claim story_at(changes + [next], next.at) == story_at(changes, next.at).with_act(next.act)

  if next.at > 0 {
    same_changes_same_story(changes + [next], changes, next.at - 1)
  }
}

pub proof fn the_story_starts_bare(changes: [Change]) {
  claim not story_at(changes, 0).has_met()

  changes_take_no_time(SlowCave {}, made_at(changes, 0))
}

pub spec fn has_grown(later: SlowCave, earlier: SlowCave) -> Bool {
  later.stone.ceiling >= earlier.stone.ceiling
    and later.stone.floor >= earlier.stone.floor
    and later.stone.washed >= earlier.stone.washed
    and later.stone.drops_fallen >= earlier.stone.drops_fallen
    and earlier.finished.is_prefix_of(later.finished)
}

pub proof fn the_next_moment(changes: [Change], time: Int) {
  require time >= 0

  spec now = story_at(changes, time)
  spec next = story_at(changes, time + 1)
  claim has_grown(next, now)
  claim if next.has_met() and not now.has_met() {
    next.stone.drops_fallen == now.stone.drops_fallen + 1
  }

  changes_take_no_time(now.tick(), made_at(changes, time + 1))
}

pub proof fn the_story_only_adds(changes: [Change], earlier: Int, later: Int) {
  require 0 <= earlier <= later
  claim has_grown(story_at(changes, later), story_at(changes, earlier))

  if later > earlier {
    the_story_only_adds(changes, earlier, later - 1)
    the_next_moment(changes, later - 1)
  }
}
