const meeting = 8000 * year + 16 * hour

test "the same drag of twenty notches covers centuries, years, hours and then one fall" {
  timeline = Timeline(meeting)
  spans = [100, 560, 770, 980].map(it => timeline.time_at(it + 20) - timeline.time_at(it))
  expect 2 * century < spans[0] < 4 * century
  expect 2 * year < spans[1] < 30 * year
  expect 2 * hour < spans[2] < 6 * hour
  expect second / 4 < spans[3] < second
}

test "every notch has a moment of its own" (centuries: u8, extra: u32) {
  timeline = Timeline((20 + 2 * Int(centuries)) * century + extra)
  for notch in 1..=last_notch {
    expect timeline.notch_at(timeline.time_at(notch)) == notch
    expect timeline.notch_at(timeline.time_at(notch) - 1) == notch - 1
  }

  // The first notch takes what's left over, and that mustn't be a leap.
  expect timeline.step_at(0) - timeline.step_at(timeline.time_at(1)) <= 1
}

test "the stages follow each other" {
  timeline = Timeline(meeting)
  to_go = [201 * year, 200 * year, year, 4 * hour, 5 * second, 0]
  expect to_go.map(it => timeline.stage_at(meeting - it))
    == [:centuries, :years, :days, :hours, :last_drop, :last_drop]
}

expect Timeline(meeting).title_of(:hours) == "One afternoon"
expect Timeline(meeting + 9 * hour).title_of(:hours) == "One night"
expect Timeline(meeting - 5 * hour).title_of(:hours) == "One morning"

expect opening_time(4499 * year + 1, none) == 4499 * year
expect opening_time(4499 * year, none) == 2249 * year
expect opening_time(meeting, 0) == 0
expect opening_time(meeting, meeting - 1) == meeting - 1
expect opening_time(meeting, meeting) == 4499 * year
expect opening_time(3000 * year, 4000 * year) == 1500 * year
