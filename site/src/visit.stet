// All that the page knows: a history, and the moment in it that's being looked at.
import storage
import ./place
import ./rules/adjustment { Adjustment, adjust }
import ./rules/calendar { Time }
import ./rules/cave { Act }
import ./rules/droplet { droplet_in }
import ./rules/history { Change, History }
import ./rules/strata { Stratum, chosen_in, hold_on, strata_of }
import ./rules/timeline { Timeline, opening_time }

const notches_a_second = 14.0

// Every other tab is woken by a save, so playing doesn't make one for each frame.
const ms_between_saves = 500.0

// The caption is about the latest adjustment, even after a move in time has ended it.
pub var latest: Adjustment? = none
var is_adjusting = false

live saved = storage.slot("history", History {}, on.outside_change: follow_history())
pub live history = @saved.value

// Unreadable text doesn't count once this tab has a history, as it does if it was already open, or
// has made a change that couldn't be saved.
pub live has_lost_history = @saved.is_unreadable and @saved.found is none

pub live ending = @history.ending()

// This can be later than the moment that's shown, if another tab has brought the meeting forward.
var wanted_time: Time = opening_time(@ending.time, place.recall())
pub var is_playing = false

pub live cave = @history.cave_at(@wanted_time)
pub live last_gap = @history.cave_at(@ending.time - 1).stone.gap()
pub live end_of_drought = @history.end_of_drought(@cave.time)
pub live timeline = Timeline(@ending.time)

// The time that one notch covers at this moment.
pub live step = @timeline.step_at(@cave.time)
pub live droplet = droplet_in(@cave, @step)

pub var is_reading = false

// The millisecond whose stratum the reader is about. If there's none, it follows the newest.
var held: Time? = none

// Nothing is worked out for the reader while it's closed.
pub live strata: List<Stratum> = if @is_reading { strata_of(@cave.bands) } else { [] }
pub live chosen = chosen_in(@strata, @held)

pub fn start_reading() { @is_reading = true }

pub fn stop_reading() {
  @is_reading = false
  @held = none
}

pub fn choose(index: Int) { @held = hold_on(@strata, index) }

// This is for good, so the reader goes on following the newest when time moves forward again.
fn check_held() {
  if @held is some(held) and @cave.time <= held { @held = none }
}

pub fn go_to(time: Time) {
  stop_at(time)
  place.remember(@wanted_time)
}

// Taking something back only does this much, since it isn't a move, and another tab may have made a
// later one.
fn stop_at(time: Time) {
  pause()
  move_to(time)
}

fn move_to(time: Time) {
  if time != @cave.time { @is_adjusting = false }
  @wanted_time = min(time, @ending.time)
  check_held()
}

pub fn reach_in(act: Act) {
  if @cave.has_met() { return }

  pause()
  change = Change { at: @cave.time, act }
  ongoing = if @is_adjusting { @latest } else { none }
  @latest = @saved.change(it => adjust(edit it, change, ongoing))
  @is_adjusting = true
  follow_history()
}

// Another tab may have overruled the adjustment, or brought the meeting before the held moment.
fn follow_history() {
  check_latest()
  check_held()
}

// An adjustment that no longer stands is forgotten for good, so that it can't be mistaken for a
// like change that another tab makes later.
fn check_latest() {
  if @latest is some(latest) { @latest = latest.seen_in(@history) }
}

pub fn take_latest_back() {
  (adjustment, shown) = (@latest.take() else return, @cave.time)
  @saved.change(it => it = adjustment.undone_in(it))
  stop_at(shown)
}

pub fn take_back(change: Change) {
  shown = @cave.time
  @saved.change(it => it.take_back(change))
  @latest = none
  stop_at(shown)
}

pub fn take_everything_back() {
  shown = @cave.time
  @saved.set(History {})
  @latest = none
  stop_at(shown)
}

pub fn pause() {
  if @is_playing { place.remember(@wanted_time) }
  @is_playing = false
}

pub fn play_or_pause() {
  if @cave.has_met() { move_to(0) }
  if @is_playing { pause() } else { @is_playing = true }
}

task play {
  run while @is_playing

  place.remember(@wanted_time)
  var last_frame = await Window.next_frame(), last_save = last_frame
  while not @cave.has_met() {
    now = await Window.next_frame()

    // A hidden tab gets no frames, and mustn't skip the ending when it comes back.
    notches = min(now - last_frame, 250.0) / 1000.0 * notches_a_second
    last_frame = now
    move_to(@cave.time + (F64(@step) * notches).ceil().to_int_clamped())
    if now - last_save >= ms_between_saves {
      place.remember(@wanted_time)
      last_save = now
    }
  }

  pause()
}
