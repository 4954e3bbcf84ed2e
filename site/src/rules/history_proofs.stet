part of history

// Making a change, or taking one back, leaves every earlier moment exactly as it was.
pub proof fn a_change_leaves_the_past_alone(history: History, change: Change, time: Time) {
  require time < change.at
  claim with_added(history, change).cave_at(time) == history.cave_at(time)
  claim with_taken_back(history, change).cave_at(time) == history.cave_at(time)

  replacing_spares_the_past(history.changes, change, time)
  past = up_to(history.changes, time)

  // A moment is replayed from the changes up to it, and those are the same in all three histories.
  prove identical(up_to(with_added(history, change).changes, time), past)
  prove identical(up_to(with_taken_back(history, change).changes, time), past)
}

// Histories that only differ in one slider's settings at one moment are the same until then.
pub proof fn settings_leave_the_past_alone(
  one: History,
  other: History,
  change: Change,
  time: Time,
) {
  require time < change.at
  require one.changes.filter(it => not is_overruled(it, change))
    == other.changes.filter(it => not is_overruled(it, change))
  claim one.cave_at(time) == other.cave_at(time)

  replacing_spares_the_past(one.changes, change, time)
  replacing_spares_the_past(other.changes, change, time)
}

fn with_added(take history: History, change: Change) -> History {
  history.add(change)
  history
}

fn with_taken_back(take history: History, change: Change) -> History {
  history.take_back(change)
  history
}

proof fn replacing_spares_the_past(changes: [Change], change: Change, time: Time) {
  require time < change.at
  claim identical(
    up_to(changes.filter(it => not is_replaced(it, change)), time),
    up_to(changes, time),
  )

  if changes.size > 0 {
    replacing_spares_the_past(changes[..changes.size - 1], change, time)
  }
}

proof fn later_changes_dont_count(changes: [Change], time: Time) {
  claim story_at(up_to(changes, time), time) == story_at(changes, time)

  prove every at in 0..=time { made_at(up_to(changes, time), at) == made_at(changes, at) } by {
    up_to_keeps_each_moment(changes, at, time)
  }

  // The story only reads the changes of each moment so far.
  story.same_changes_same_story(up_to(changes, time), changes, time)
}

proof fn up_to_keeps_each_moment(changes: [Change], at: Int, time: Time) {
  require at <= time
  claim made_at(up_to(changes, time), at) == made_at(changes, at)

  if changes.size > 0 {
    up_to_keeps_each_moment(changes[..changes.size - 1], at, time)
  }
}
