// What a caption is about, and how to take it back.
import ./cave { Act }
import ./history { Change, History, is_overruled, replaces }

// A run of moves of one slider at one moment, or a single drought or cupful. `change` is its latest
// move. Another tab may have changed history since it was `after`.
pub type Adjustment { pub readonly change: Change, before: History, after: History }

// Makes the change. It carries on `ongoing` if that's of the same slider at the same moment.
pub fn adjust(edit history: History, change: Change, ongoing: Adjustment?) -> Adjustment {
  if ongoing is some(run) and replaces(change, run.change) { history = run.undone_in(history) }

  // A slider that's back where it began keeps its row, even if an earlier year now sets the same.
  before = copy history
  if settings_in(history, change).last() != change { history.add(change) }
  Adjustment { change, before, after: history }
}

// Whether it changed anything, and no other tab has since overruled it or taken it back.
pub fn Adjustment.stands_in(self, history: History) -> Bool {
  if @change.act is :drought | :cup { return history.changes.has(@change) }

  @after != @before and settings_in(history, @change) == settings_in(@after, @change)
}

// History as it was before the adjustment, but with whatever another tab has done since.
pub fn Adjustment.undone_in(self, take history: History) -> History {
  if not @stands_in(history) { return history }
  if history == @after { return @before }

  history.take_back(@change)
  old_place = @before.changes.find_where(it => replaces(@change, it)) else return history
  (others, place) = (history.changes, min(old_place, history.changes.size))
  History { changes: others[..place] + settings_in(@before, @change) + others[place..] }
}

// The setting that its slider had been given at that same moment.
pub fn Adjustment.replaced(self) -> Act? { settings_in(@before, @change).last()?.act }

// The settings of this change's slider at its moment. Only a history that was written by hand can
// have several.
fn settings_in(history: History, change: Change) -> List<Change> {
  history.changes.filter(it => replaces(change, it))
}
