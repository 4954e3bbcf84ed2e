// All that the page knows: a history, and the moment in it that's being looked at.
import ./rules/calendar { Time, year }
import ./rules/droplet { droplet_in }
import ./rules/history { History }
import ./rules/timeline { Timeline }

const notches_a_second = 14.0

// The page opens halfway through the story, when there's already stone to see.
var wanted_time: Time = 4499 * year

pub var history = History {}
pub var is_playing = false

pub live cave = @history.cave_at(@wanted_time)
pub live ending = @history.ending()
pub live last_gap = @history.cave_at(@ending.time - 1).stone.gap()
pub live timeline = Timeline(@ending.time)

// The time that one notch covers at this moment.
pub live step = @timeline.step_at(@cave.time)
pub live droplet = droplet_in(@cave, @step)

pub fn go_to(time: Time) {
  @is_playing = false
  @wanted_time = min(time, @ending.time)
}

pub fn play_or_pause() {
  if @cave.has_met() { @wanted_time = 0 }
  @is_playing = not @is_playing
}

task play {
  run while @is_playing

  var last_frame = await Window.next_frame()
  while not @cave.has_met() {
    now = await Window.next_frame()

    // A hidden tab gets no frames, and mustn't skip the ending when it comes back.
    notches = min(now - last_frame, 250.0) / 1000.0 * notches_a_second
    last_frame = now
    @wanted_time = min(@cave.time + (F64(@step) * notches).ceil().to_int_clamped(), @ending.time)
  }

  @is_playing = false
}
