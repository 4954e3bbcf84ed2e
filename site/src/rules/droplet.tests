import ./history { Change, History }

test "the last drop swells, falls a quarter of the way in half its time, and is the last" {
  meeting = History {}.ending().time
  expect [15_000, 320, 0].map(it => droplet_in(History {}.cave_at(meeting - it), 10))
    == [:swelling(0.5), :falling(0.25), :ended]
}

test "a drop that a drought caught in the air falls afresh when the drought ends" {
  at = History {}.ending().time - 320
  history = History { changes: [Change { at, act: :drought }] }
  expect droplet_in(history.cave_at(at), 10) == :dry
  expect droplet_in(history.cave_at(at + calendar.century), 10) == :falling(0.0)
}
