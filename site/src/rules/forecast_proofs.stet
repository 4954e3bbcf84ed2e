part of history

// The cave that's shown has a gap until the forecast millisecond, and from then on it's the
// forecast itself, layers and all.
pub proof fn the_forecast_comes_true(history: History, time: Time) {
  spec shown = history.cave_at(time)
  spec ending = history.ending()
  claim if time < ending.time {
    shown.time == time and not shown.has_met()
  } else {
    shown == ending
  }

  story.nothing_follows_the_meeting(history.changes, min(time, ending.time), max(time, ending.time))
  slow_tells_caves_apart(shown, ending)
}

// It's one drop that closes the gap, and it lands on the forecast millisecond.
pub proof fn there_is_one_last_drop(history: History) {
  spec ending = history.ending()
  claim ending.time > 0
    and history.cave_at(ending.time - 1).stone.drops_fallen == ending.stone.drops_fallen - 1

  story.the_story_starts_bare(history.changes)
  the_forecast_comes_true(history, ending.time - 1)
  story.the_next_moment(history.changes, ending.time - 1)
}

// The delay for a new drought or cupful is just how far it moved the meeting, and taking it back
// leaves no trace.
pub proof fn the_delay_is_the_true_one(history: History, change: Change) {
  require change.act is :drought | :cup

  spec changed = with_added(history, change)
  claim with_taken_back(changed, change) == history
  claim changed.delay_from(change) == changed.ending().time - history.ending().time
}

// Though the two are replayed separately, a later moment has all the lime and drops of an earlier
// one, and all of its layers but the one that may still have been growing. So has the forecast.
pub proof fn time_only_adds(history: History, earlier: Time, later: Time) {
  require earlier <= later
  claim follows_from(history.cave_at(later), history.cave_at(earlier))
  claim follows_from(history.ending(), history.cave_at(earlier))

  story.the_story_only_adds(history.changes, earlier, later)
  end = max(earlier, history.ending().time)
  story.the_story_only_adds(history.changes, earlier, end)
  story.nothing_follows_the_meeting(history.changes, history.ending().time, end)
}

spec fn follows_from(later: Cave, earlier: Cave) -> Bool {
  later.stone.has_all_of(earlier.stone)
    and later.stone.drops_fallen >= earlier.stone.drops_fallen
    and every index in 0..earlier.layers.size - 1 {
      later.layers.get(index) == earlier.layers[index]
    }
}
