// One drought or cupful that a caption is about, and how to take it back.
import ./history { Change, History }

// Like rows can't be told apart, so whichever of them goes may have been this one. `twins` is how
// many there were when this tab last looked, counting its own.
pub type OneOff { pub readonly change: Change, twins: Int }
  claim @change.act is :drought | :cup
  claim @twins >= 1

// The claims count for themselves, so that one slip can't change both.
spec fn twins_in(history: History, change: Change) -> Int {
  history.changes.count(it => it == change)
}

fn count_twins(history: History, change: Change) -> Int {
  history.changes.count(it => it == change)
}

pub fn add_to(edit history: History, change: Change) -> OneOff {
  proved require change.act is :drought | :cup
  claim history.changes == (old history).changes + [change]
  claim result.change == change and result.twins == twins_in(old history, change) + 1

  history.add(change)
  OneOff { change, twins: count_twins(history, change) }
}

// Whether no other tab has taken back one of its twins.
pub fn OneOff.stands_in(self, history: History) -> Bool { count_twins(history, @change) >= @twins }

// The same, once this tab has seen `history`, or none if it no longer stands.
pub fn OneOff.seen_in(self, history: History) -> OneOff? {
  claim if result is some(seen) { seen.change == @change and seen.twins >= @twins }

  if not @stands_in(history) { return none }
  OneOff { ..self, twins: count_twins(history, @change) }
}

pub fn OneOff.undone_in(self, take history: History) -> History {
  // No other change is lost, whoever made it.
  claim result.changes.filter(it => it != @change)
    == (old history).changes.filter(it => it != @change)
  claim result.changes.size == (old history).changes.size - Int(@stands_in(old history))

  // Nor is a twin that was there before this one. `twins` begins at one more than those, and never
  // falls.
  claim twins_in(result, @change) >= min(@twins - 1, twins_in(old history, @change))

  if @stands_in(history) { history.take_back(@change) }
  history
}
