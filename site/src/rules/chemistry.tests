// Of 32,000 ng, 8,000 stay dissolved. Half of the rest settles, and a fifth of that stays above.
expect drop_under(Dials {}, :village)
  == Drop { lime: 32_000, ceiling: 2400, floor: 9600, washed: 20_000 }

// A forest lets 96 drops through in an hour, with 41,600 ng in each.
expect drops_an_hour(Dials {}, :forest) == 96

expect drop_under(Dials {}, :forest)
  == Drop { lime: 41_600, ceiling: 4019, floor: 14_647, washed: 22_934 }

fn stone_left(dials: Dials, land: Land) -> Int {
  drop = drop_under(dials, land)
  drop.ceiling + drop.floor
}

test "a slower drip, harder water or fresher air never leaves less stone" (
  dials: Dials,
  land: Land,
) {
  usual = stone_left(dials, land)
  expect stone_left(Dials { ..dials, drip: max(30, dials.drip - 10) }, land) >= usual
  expect stone_left(Dials { ..dials, lime: min(500, dials.lime + 10) }, land) >= usual
  expect stone_left(Dials { ..dials, air: max(400, dials.air - 50) }, land) >= usual
}
