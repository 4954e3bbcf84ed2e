// Time running by itself, at so many notches of the timeline a second.
import ./visit

const notches_a_second = 14.0

// Every other tab is woken by a save, so playing doesn't make one for each frame.
const ms_between_saves = 500.0

pub var is_on = false

pub fn pause() {
  if @is_on { visit.save_place() }
  @is_on = false
}

pub fn toggle() {
  if visit.cave.has_met() { visit.show(0) }
  if @is_on { pause() } else { @is_on = true }
}

task play {
  run while @is_on

  visit.save_place()
  var last_frame = await Window.next_frame(), last_save = last_frame
  while not visit.cave.has_met() {
    now = await Window.next_frame()

    // A hidden tab gets no frames, and mustn't skip the ending when it comes back.
    notches = min(now - last_frame, 250.0) / 1000.0 * notches_a_second
    last_frame = now
    visit.show(visit.cave.time + (F64(visit.step) * notches).ceil().to_int_clamped())
    if now - last_save >= ms_between_saves {
      visit.save_place()
      last_save = now
    }
  }

  pause()
}
