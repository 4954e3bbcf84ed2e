// What a caption is about, and how to take it back.
import ./calendar { Time }
import ./cave { Act }
import ./history { Change, History, is_overruled, replaces }

part adjustment_proofs

// A run of moves of one slider at one moment, or a single drought or cupful. `change` is its latest
// move. Another tab may have changed history since it was `after`. `twins` is how many rows were
// just like `change` when this tab last looked.
pub type Adjustment { pub readonly change: Change, before: History, after: History, twins: Int }
  claim if @change.act is :drought | :cup {
    @after.changes == @before.changes + [@change] and @twins > twins_in(@before, @change)
  } else {
    kept = all_else(@before, @change)
    @after == @before or @after.changes == kept or @after.changes == kept + [@change]
  }

// All but the settings of this change's slider at its moment.
spec fn all_else(history: History, change: Change) -> [Change] {
  history.changes.filter(it => not is_overruled(it, change))
}

// How many rows are just like this change, counting its own.
spec fn twins_in(history: History, change: Change) -> Int {
  history.changes.count(it => it == change)
}

// Makes the change. It carries on `ongoing` if that's of the same slider at the same moment.
pub fn adjust(edit history: History, change: Change, ongoing: Adjustment?) -> Adjustment {
  claim result.change == change
  claim if change.act is :drought | :cup {
    history.changes == (old history).changes + [change]
  } else {
    all_else(history, change) == all_else(old history, change)
  }

  // However many moves it has, taking it back gives the history from before the first. It only
  // stands, and so has a caption, if history now differs from that.
  spec start = if ongoing is some(run) and is_overruled(run.change, change) {
    run.undone_in(old history)
  } else {
    old history
  }

  claim result.undone_in(history) == start
  claim result.stands_in(history) == (history != start)

  // A slider has one row at most for each moment.
  claim history == start or settings_in(history, change).size <= 1

  if ongoing is some(run) and replaces(change, run.change) { history = run.undone_in(history) }

  // A slider that's back where it began keeps its row, even if an earlier year now sets the same.
  before = copy history
  if settings_in(history, change).last() != change { history.add(change) }
  prove all_else(before, change) == all_else(old history, change)
  proof filter_all(all_else(before, change), it => not is_overruled(it, change))
  proof filter_none(all_else(before, change), it => is_overruled(it, change))
  Adjustment { change, before, after: history, twins: history.changes.count(it => it == change) }
}

// The adjustment once this tab has seen `history`, or none if it no longer stands.
pub fn Adjustment.seen_in(self, history: History) -> Adjustment? {
  claim (result is not none) == @stands_in(history)
  claim if result is some(seen) {
    seen.stands_in(history) and seen.undone_in(history) == @undone_in(history)
  }

  if not @stands_in(history) { return none }
  Adjustment { ..self, twins: history.changes.count(it => it == @change) }
}

// Whether it changed anything, and no other tab has since overruled it or taken it back. Twins
// can't be told apart, so whichever of them has gone may have been this one.
pub fn Adjustment.stands_in(self, history: History) -> Bool {
  if @change.act is :drought | :cup { return history.changes.count(it => it == @change) >= @twins }

  @after != @before and settings_in(history, @change) == settings_in(@after, @change)
}

// History as it was before the adjustment, but with whatever another tab has done since.
pub fn Adjustment.undone_in(self, take history: History) -> History {
  // No other change is lost, whoever made it.
  claim if @change.act is :drought | :cup {
    result.changes.filter(it => it != @change) == (old history).changes.filter(it => it != @change)
      and result.changes.size == (old history).changes.size - Int(@stands_in(old history))
  } else {
    all_else(result, @change) == all_else(old history, @change)
  }

  claim if @stands_in(old history) {
    settings_in(result, @change) == settings_in(@before, @change)
  } else {
    result == old history
  }

  claim every other in (old history).changes { other == @change or result.changes.has(other) }

  // Nor is a like drought or cupful that was there before this one.
  claim if @change.act is :drought | :cup {
    twins_in(result, @change) >= min(twins_in(@before, @change), twins_in(old history, @change))
  }

  if not @stands_in(history) { return history }
  if history == @after { return @before }
  if @change.act is :drought | :cup {
    history.take_back(@change)
    return history
  }

  history.changes.retain(it => not replaces(@change, it))
  prove history.changes == all_else(old history, @change)
  old_place = @before.changes.find_where(it => replaces(@change, it)) else return history
  (others, place) = (history.changes, min(old_place, history.changes.size))
  proof putting_settings_back(others, @before, @change, place)
  History { changes: others[..place] + settings_in(@before, @change) + others[place..] }
}

// How much later they meet than they would if it were taken back. It's negative if that's sooner.
pub fn Adjustment.delay_in(self, history: History) -> Int {
  claim @undone_in(history).ending().time == history.ending().time - result

  history.ending().time - @undone_in(history).ending().time
}

// The setting that its slider had been given at that same moment.
pub fn Adjustment.replaced(self) -> Act? { settings_in(@before, @change).last()?.act }

// The settings of this change's slider at its moment. Only a history that was written by hand can
// have several.
fn settings_in(history: History, change: Change) -> List<Change> {
  claim result == history.changes.filter(it => is_overruled(it, change))

  history.changes.filter(it => replaces(change, it))
}
