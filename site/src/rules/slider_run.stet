// A run of moves of one slider at one moment, and how to take it back.
import ./cave { Act }
import ./history { Change, History, is_overruled, is_replaced }

// `change` is its latest move. Another tab may have changed history since it was `after`.
pub type SliderRun { pub readonly change: Change, before: History, after: History }
  claim @change.act is :drip(_) | :lime(_) | :air(_)
  claim @after == @before
    or @after.changes == all_else(@before, @change)
    or @after.changes == all_else(@before, @change) + [@change]

// All but the settings of this change's slider at its moment.
pub spec fn all_else(history: History, change: Change) -> [Change] {
  history.changes.filter(it => not is_overruled(it, change))
}

// The settings of this change's slider at its moment. Only a history that was written by hand can
// have several.
pub fn settings_in(history: History, change: Change) -> List<Change> {
  claim result == history.changes.filter(it => is_overruled(it, change))

  history.changes.filter(it => is_replaced(it, change))
}

// A run of just this move.
pub fn begin_in(edit history: History, change: Change) -> SliderRun {
  proved require change.act is :drip(_) | :lime(_) | :air(_)
  claim result.change == change and result.before == old history and result.after == history
  claim all_else(history, change) == all_else(old history, change)
  claim history == old history or settings_in(history, change).size <= 1

  // A slider that's back where it began keeps its row, even if an earlier year now sets the same.
  before = copy history
  if settings_in(history, change).last() != change { history.add(change) }
  proof filter_all(all_else(before, change), it => not is_overruled(it, change))
  proof filter_none(all_else(before, change), it => is_overruled(it, change))
  SliderRun { change, before, after: history }
}

// Whether it changed anything, and no other tab has since overruled it or taken it back.
pub fn SliderRun.stands_in(self, history: History) -> Bool {
  @after != @before and settings_in(history, @change) == settings_in(@after, @change)
}

pub fn SliderRun.undone_in(self, take history: History) -> History {
  // No other change is lost, whoever made it.
  claim all_else(result, @change) == all_else(old history, @change)
  claim if @stands_in(old history) {
    settings_in(result, @change) == settings_in(@before, @change)
  }

  if not @stands_in(history) { return history }
  if history == @after { return @before }

  history.changes.retain(it => not is_replaced(it, @change))
  prove history.changes == all_else(old history, @change)
  old_place = @before.changes.find_where(it => is_replaced(it, @change)) else return history
  (others, place) = (history.changes, min(old_place, history.changes.size))
  proof putting_settings_back(others, @before, @change, place)
  History { changes: others[..place] + settings_in(@before, @change) + others[place..] }
}

// The setting that its slider had been given at that same moment.
pub fn SliderRun.replaced(self) -> Act? { settings_in(@before, @change).last()?.act }

// Wherever the settings are put among the other changes, each kind can be picked out again.
proof fn putting_settings_back(others: [Change], before: History, change: Change, place: Int) {
  require 0 <= place <= others.size, every other in others { not is_overruled(other, change) }

  spec settings = before.changes.filter(it => is_overruled(it, change))
  spec joined = others[..place] + settings + others[place..]
  claim joined.filter(it => not is_overruled(it, change)) == others
  claim joined.filter(it => is_overruled(it, change)) == settings

  filter_none(settings, it => not is_overruled(it, change))
  filter_all(settings, it => is_overruled(it, change))
  filter_none(others[..place], it => is_overruled(it, change))
  filter_none(others[place..], it => is_overruled(it, change))
  filter_all(others[place..], it => not is_overruled(it, change))
}
