// The visitor's history, the moment in it that's being looked at, and the ways to change each.
import storage
import ./place
import ./playing
import ./reader/reading
import ./rules/adjustment { Adjustment, adjust }
import ./rules/calendar { Time }
import ./rules/cave { Act }
import ./rules/droplet { droplet_in }
import ./rules/history { Change, History }
import ./rules/timeline { Timeline, opening_time }

// The caption is about the latest adjustment, even after a move in time has ended it.
pub var latest: Adjustment? = none
var is_adjusting = false

live saved = storage.slot("history", History {}, on.outside_change: follow_history())
pub live history = @saved.value

// Unreadable text doesn't count once this tab has a history, as it does if it was already open, or
// has made a change that couldn't be saved.
pub live has_lost_history = @saved.is_unreadable and @saved.found is none

pub live ending = @history.ending()

// This can be later than the moment that's shown, if another tab has brought the meeting forward.
var wanted_time: Time = opening_time(@ending.time, place.recall())

pub live cave = @history.cave_at(@wanted_time)
pub live last_gap = @history.cave_at(@ending.time - 1).stone.gap()
pub live end_of_drought = @history.end_of_drought(@cave.time)
pub live timeline = Timeline(@ending.time)

// The time that one notch covers at this moment.
pub live step = @timeline.step_at(@cave.time)
pub live droplet = droplet_in(@cave, @step)

// A move by the visitor, which pauses play and becomes their place.
pub fn go_to(time: Time) {
  playing.pause()
  show(time)
  save_place()
}

// This neither pauses nor saves the place, so a control should call `go_to`.
pub fn show(time: Time) {
  if time != @cave.time { @is_adjusting = false }
  @wanted_time = min(time, @ending.time)
  reading.let_go_if_not_yet_grown()
}

pub fn save_place() { place.remember(@wanted_time) }

pub fn reach_in(act: Act) {
  if @cave.has_met() { return }

  playing.pause()
  change = Change { at: @cave.time, act }
  ongoing = if @is_adjusting { @latest } else { none }
  @latest = @saved.change(it => adjust(edit it, change, ongoing))
  @is_adjusting = true
  follow_history()
}

// A change, perhaps another tab's, may have overruled the adjustment or brought the meeting
// forward.
fn follow_history() {
  // An adjustment that no longer stands is forgotten for good, so that it can't be mistaken for a
  // like change that another tab makes later.
  if @latest is some(latest) { @latest = latest.seen_in(@history) }
  reading.let_go_if_not_yet_grown()
}

pub fn take_latest_back() {
  adjustment = @latest.take() else return
  take_back_by(() => @saved.change(it => it = adjustment.undone_in(it)))
}

pub fn take_back(change: Change) {
  take_back_by(() => @saved.change(it => it.take_back(change)))
}

pub fn take_everything_back() { take_back_by(() => @saved.set(History {})) }

// However something is taken back, the caption goes and the visitor stays at the same moment. That
// isn't a move, so it doesn't take the place from another tab.
fn take_back_by(save: fn()) {
  shown = @cave.time
  save()
  @latest = none
  playing.pause()
  show(shown)
}
