// The reader's bands, a millisecond at a time. It's only for proofs, and goes by the story's
// moments alone, without looking at the cave's own layers.
import ./calendar { century }
import ./chemistry { Dials }
import ./hill { Land }
import ./history { Change }
import ./slow_stone { SlowStone }
import ./story { story_at }

pub spec data SlowBand {
  from: Int,
  until: Int,
  land: Land,
  dials: Dials,
  is_dry: Bool,
  before: SlowStone,
  after: SlowStone,
}

// One begins with each century, when a setting really changes, and when dry time begins or ends.
// But unbroken dry time is all one.
pub spec fn one_begins_at(changes: [Change], time: Int) -> Bool {
  if time == 0 { return true }

  (before, now) = (story_at(changes, time - 1), story_at(changes, time))
  if before.is_dry() and now.is_dry() { return false }

  time % century == 0 or before.dials != now.dials or before.is_dry() != now.is_dry()
}

pub spec fn bands_at(changes: [Change], time: Int) -> [SlowBand] {
  if time <= 0 { return [] }

  (earlier, cave) = (bands_at(changes, time - 1), story_at(changes, time - 1))
  if cave.has_met() { return earlier }

  (before, after) = (cave.stone.tally(), story_at(changes, time).stone.tally())
  if earlier.last() is some(newest) and not one_begins_at(changes, time - 1) {
    return earlier[..earlier.size - 1] + [SlowBand { ..newest, until: time, after }]
  }

  (land, dials, is_dry) = (cave.land(), cave.dials, cave.is_dry())
  earlier + [SlowBand { from: time - 1, until: time, land, dials, is_dry, before, after }]
}
