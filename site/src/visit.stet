// All that the page knows: a history, and the moment in it that's being looked at.
import storage
import ./rules/calendar { Time, year }
import ./rules/cave { Act }
import ./rules/droplet { droplet_in }
import ./rules/history { Change, History }
import ./rules/timeline { Timeline }

const notches_a_second = 14.0

// The page opens halfway through the story, when there's already stone to see. This can be later
// than the moment that's shown, if saved changes or another tab have brought the meeting forward.
var wanted_time: Time = 4499 * year
var last_made: Change? = none
pub var is_playing = false

live saved = storage.slot("history", History {})
pub live history = @saved.value

// The change that the caption is about, for as long as it's part of history.
pub live latest: Change? = @history.changes.last_where(it => it == @last_made)

pub live cave = @history.cave_at(@wanted_time)
pub live ending = @history.ending()
pub live last_gap = @history.cave_at(@ending.time - 1).stone.gap()
pub live end_of_drought = @history.end_of_drought(@cave.time)
pub live timeline = Timeline(@ending.time)

// The time that one notch covers at this moment.
pub live step = @timeline.step_at(@cave.time)
pub live droplet = droplet_in(@cave, @step)

pub fn go_to(time: Time) {
  pause()
  @wanted_time = min(time, @ending.time)
}

pub fn reach_in(act: Act) {
  if @cave.has_met() { return }

  pause()
  change = Change { at: @cave.time, act }
  @saved.change(it => it.add(change))
  @last_made = change
}

pub fn take_back(change: Change) {
  shown = @cave.time
  @saved.change(it => it.take_back(change))
  @last_made = none
  go_to(shown)
}

pub fn take_everything_back() {
  shown = @cave.time
  @saved.set(History {})
  go_to(shown)
}

pub fn pause() { @is_playing = false }

pub fn play_or_pause() {
  if @cave.has_met() { @wanted_time = 0 }
  @is_playing = not @is_playing
}

task play {
  run while @is_playing

  var last_frame = await Window.next_frame()
  while not @cave.has_met() {
    now = await Window.next_frame()

    // A hidden tab gets no frames, and mustn't skip the ending when it comes back.
    notches = min(now - last_frame, 250.0) / 1000.0 * notches_a_second
    last_frame = now
    @wanted_time = min(@cave.time + (F64(@step) * notches).ceil().to_int_clamped(), @ending.time)
  }

  @is_playing = false
}
