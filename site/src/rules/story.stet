// A history as one unbroken run of the slow cave. Each replay starts afresh and stops in a place of
// its own, so this is what ties them together: they're all proved to be moments of this one story.
import ./cave { the_meeting_lasts }
import ./history { Change }
import ./slow_cave { SlowCave }
import ./slow_stone { SlowStone }

part story_proofs

// A moment's changes are made in the order of the list.
pub spec fn story_at(changes: [Change], time: Int) -> SlowCave {
  arrived = if time <= 0 { SlowCave {} } else { story_at(changes, time - 1).tick() }
  with_changes(arrived, made_at(changes, time))
}

pub spec fn made_at(changes: [Change], time: Int) -> [Change] {
  changes.filter(it => it.at == time)
}

pub spec fn with_changes(cave: SlowCave, changes: [Change]) -> SlowCave {
  last = changes.last() else return cave
  with_changes(cave, changes[..changes.size - 1]).with_act(last.act)
}
