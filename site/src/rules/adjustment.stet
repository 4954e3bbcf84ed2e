// What a caption is about, and how to take it back.
import ./calendar { Time }
import ./history { Change, History, is_overruled, is_replaced }
import ./one_off { OneOff }
import ./slider_run { SliderRun, all_else, settings_in }

part adjustment_proofs

pub type Adjustment = run(SliderRun) | one_off(OneOff)

pub fn Adjustment.change(self) -> Change {
  match self {
    :run(run) => run.change
    :one_off(made) => made.change
  }
}

// Makes the change. It carries on `ongoing` if that's of the same slider at the same moment.
pub fn adjust(edit history: History, change: Change, ongoing: Adjustment?) -> Adjustment {
  claim result.change() == change
  claim match result {
    :run(_) => all_else(history, change) == all_else(old history, change)
    :one_off(made) =>
      history.changes == (old history).changes + [change] and not made.stands_in(old history)
  }

  // However many moves it has, taking it back gives the history from before the first. It only
  // stands, and so has a caption, if history now differs from that.
  spec start = if ongoing is some(earlier) and is_overruled(earlier.change(), change) {
    earlier.undone_in(old history)
  } else {
    old history
  }

  claim result.undone_in(history) == start
  claim result.stands_in(history) == (history != start)

  // A slider has one row at most for each moment.
  claim history == start or settings_in(history, change).size <= 1

  if change.act is :drought | :cup { return :one_off(one_off.add_to(edit history, change)) }

  if ongoing is some(:run(run)) and is_replaced(run.change, change) {
    history = run.undone_in(history)
  }

  prove all_else(history, change) == all_else(old history, change)
  :run(slider_run.begin_in(edit history, change))
}

// Whether there's still something to take back.
pub fn Adjustment.stands_in(self, history: History) -> Bool {
  match self {
    :run(run) => run.stands_in(history)
    :one_off(made) => made.stands_in(history)
  }
}

// The adjustment once this tab has seen `history`, or none if it no longer stands.
pub fn Adjustment.seen_in(self, history: History) -> Adjustment? {
  claim (result is not none) == @stands_in(history)
  claim if result is some(seen) {
    seen.stands_in(history) and seen.undone_in(history) == @undone_in(history)
  }

  // Seeing a history never makes it stand where it wouldn't have before.
  claim every other: History {
    if result is some(seen) and seen.stands_in(other) { @stands_in(other) }
  }

  match self {
    :run(run) => if run.stands_in(history) { self } else { none }
    :one_off(made) => :one_off(try made.seen_in(history))
  }
}

// History as it was before the adjustment, but with whatever another tab has done since.
pub fn Adjustment.undone_in(self, take history: History) -> History {
  claim @stands_in(old history) or result == old history
  claim every other in (old history).changes { other == @change() or result.changes.has(other) }

  // Each kind claims more of its own answer, and that holds here too.
  claim match self {
    :run(run) => result == run.undone_in(old history)
    :one_off(made) => result == made.undone_in(old history)
  }

  match self {
    :run(run) => run.undone_in(history)
    :one_off(made) => made.undone_in(history)
  }
}

// How much later they meet than they would if it were taken back. It's negative if that's sooner.
pub fn Adjustment.delay_in(self, history: History) -> Int {
  claim @undone_in(history).ending().time == history.ending().time - result

  history.ending().time - @undone_in(history).ending().time
}
