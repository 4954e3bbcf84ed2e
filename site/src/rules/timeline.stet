// A timeline that magnifies. Counting back from the meeting, each notch covers a twentieth more
// time than the one before, until notches of that size are enough for all the rest of history.
import ./calendar { Time, century, hour, second, year }

pub const last_notch = 1000
const finest_step = 10

pub type Notch = Int where 0 <= it <= last_notch

// `to_go[n]` is the time that's left when the meeting is n notches away.
pub type Timeline { pub readonly meeting: Time, to_go: List<Int> }
  claim @to_go.size == last_notch + 1 and @to_go[0] == 0 and @to_go[last_notch] == @meeting
  claim 0 <= @to_go[1] <= finest_step
  claim @to_go[1] > 0 or @meeting < second
  // A notch never covers more time than the one that's further from the meeting.
  claim is_widening(@to_go)
  claim every n in 2..last_notch { slows_gently(@to_go, n, @meeting) }

spec fn is_widening(marks: [Int]) -> Bool {
  every n in 2..marks.size { marks[n - 1] - marks[n - 2] <= marks[n] - marks[n - 1] }
}

// Notch n is never much over a twentieth longer than the next, so no scale of time is skipped. It's
// only less than that once notches of its size are enough for all the rest, to the millisecond.
spec fn slows_gently(marks: [Int], n: Int, meeting: Int) -> Bool {
  (next, own) = (marks[n - 1] - marks[n - 2], marks[n] - marks[n - 1])
  20 * own <= 21 * next + 200
    and (20 * own > 21 * next or (own + 1) * (last_notch + 1 - n) > meeting - marks[n - 1])
}

pub fn Timeline.new(meeting: Time) -> Timeline {
  claim result.meeting == meeting

  var to_go: List<Int> = [0], covered = 0, step = 0
  for notch in 0..last_notch - 1 {
    invariant to_go.size == notch + 1 and to_go[0] == 0 and to_go[notch] == covered
    invariant step >= 0 and step * (last_notch - notch) <= meeting - covered
    invariant if notch == 0 { step == 0 } else { step == covered - to_go[notch - 1] }
    invariant notch == 0 or 0 <= to_go[1] <= finest_step
    invariant is_widening(to_go)
    invariant every n in 2..=notch { slows_gently(to_go, n, meeting) }

    even_share = (meeting - covered) / (last_notch - notch)
    step = min(max(finest_step, step + step / 20 + 1), even_share)
    covered += step
    to_go.push(covered)
  }

  to_go.push(meeting)
  Timeline { meeting, to_go }
}

pub fn Timeline.time_at(self, notch: Notch) -> Time { @meeting - @to_go[last_notch - notch] }

// The last notch that isn't later than `time`.
pub fn Timeline.notch_at(self, time: Time) -> Notch {
  claim @time_at(result) <= time and (result == last_notch or time < @time_at(result + 1))

  last_notch - @to_go.partition_point(it => it < @meeting - time)
}

// The type's claims are about its table. This says the same of the moments that a visitor is taken
// to.
pub proof fn dragging_slows(timeline: Timeline, notch: Notch) {
  claim timeline.time_at(0) == 0 and timeline.time_at(last_notch) == timeline.meeting
  claim timeline.meeting - timeline.time_at(last_notch - 1) <= second / 100
  claim if 0 < notch < last_notch {
    timeline.time_at(notch + 1) - timeline.time_at(notch)
      <= timeline.time_at(notch) - timeline.time_at(notch - 1)
  }
}

// Dragging to the right always goes to a later moment, and the needle stays where it was put.
pub proof fn each_notch_has_its_own_moment(timeline: Timeline, notch: Notch, later: Notch) {
  require timeline.meeting >= second
  claim if notch < later { timeline.time_at(notch) < timeline.time_at(later) }
  claim timeline.notch_at(timeline.time_at(notch)) == notch

  // Each notch covers some time, so the table is strictly in order, as a binary search needs.
  prove every far in 0..=last_notch {
    every near in 0..far { timeline.to_go[near] < timeline.to_go[far] }
  }
}

// How much time one notch covers around `time`.
pub fn Timeline.step_at(self, time: Time) -> Int {
  claim time >= @meeting or result == @time_at(@notch_at(time) + 1) - @time_at(@notch_at(time))

  notch = min(@notch_at(time), last_notch - 1)
  @time_at(notch + 1) - @time_at(notch)
}

// The page opens at the visitor's place, unless that would give the ending away.
pub fn opening_time(meeting: Time, place: Time?) -> Time {
  claim result < meeting or meeting == 0
  claim every time in 0..meeting {
    if place == time { result == time }
  }

  claim result == usual_opening(meeting) or place == result

  if place is some(time) and time < meeting { time } else { usual_opening(meeting) }
}

// Without a place, it opens when there's already stone to see, and the ending is still to come.
fn usual_opening(meeting: Time) -> Time {
  claim result < meeting or meeting == 0
  claim result % year == 0
  claim if meeting > 4499 * year {
    calendar.year_of(result) == 4500
  } else {
    2 * result <= meeting < 2 * (result + year)
  }

  usual = 4499 * year
  if meeting > usual { usual } else { meeting / 2 / year * year }
}

pub type Stage = centuries | years | days | hours | last_drop

pub fn Timeline.start_of(self, stage: Stage) -> Time {
  to_go = match stage {
    :centuries => @meeting
    :years => 2 * century
    :days => year
    :hours => 4 * hour
    :last_drop => 5 * second
  }

  max(0, @meeting - to_go)
}

pub fn Timeline.stage_at(self, time: Time) -> Stage {
  Stage.all.last_where(it => @start_of(it) <= time) else panic("the first stage starts at 0")
}

pub fn Timeline.title_of(self, stage: Stage) -> Text {
  match stage {
    :centuries => "Centuries"
    :years => "Years"
    :days => "Days"
    :hours => "One {part_of_day((@start_of(:hours) / hour + 2) % 24)}"
    :last_drop => "The last drop"
  }
}

table part_of_day(hour_of_day: Int) -> Str {
  5..=11  => "morning"
  12..=17 => "afternoon"
  18..=21 => "evening"
  else    => "night"
}
