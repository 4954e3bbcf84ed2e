import ./calendar { century, second }
import ./chemistry { Dials, drop_under }
import ./hill { Land }

fn village_drop() -> Drop { drop_under(Dials {}, :village) }

test "an hour of dripping leaves 120 drops' lime" {
  var stone = Stone()
  expect stone.drip(village_drop(), 120, hour) == hour
  expect (stone.ceiling, stone.floor, stone.washed) == (288_000, 1_152_000, 2_400_000)
  expect stone.gap() == cave_height - 25_344_000
}

test "a cup takes exactly 2,500 drops, and their lime leaves with it" {
  var stone = Stone()
  stone.hold_out_cup()
  _ = stone.drip(village_drop(), 120, 2501 * 30 * second - 1)
  expect (stone.drops_fallen, stone.ceiling, stone.washed) == (0, 0, 80_000_000)
  _ = stone.drip(village_drop(), 120, 1)
  expect (stone.drops_fallen, stone.drops_borrowed) == (1, 2500)
}

// Each drop closes 211,200 fm, and 2 m is 9,469,696,969.7 times that.
test "the drip stops with the drop that closes the gap" {
  var stone = Stone()
  expect stone.drip(village_drop(), 120, 200 * century) == 9_469_696_970 * 30 * second
  expect stone.has_met() and stone.drops_fallen == 9_469_696_970
}

// The slow model goes through every millisecond, and deals with one drop at a time.
fn drip_slowly(start: Stone, drop: Drop, rate: Int, span: Int) -> (Stone, Int) {
  var stone = copy start
  for elapsed in 0..span {
    if stone.ceiling * 36 + stone.floor * 13 >= cave_height { return (stone, elapsed) }
    is_ripe = stone.swell + rate >= hour
    stone.swell = (stone.swell + rate) % hour
    if not is_ripe { continue }

    stone.arrived += drop.lime
    if stone.drops_owed > 0 {
      stone.drops_owed -= 1
      stone.drops_borrowed += 1
      stone.washed += drop.lime
    } else {
      stone.drops_fallen += 1
      stone.ceiling += drop.ceiling
      stone.floor += drop.floor
      stone.washed += drop.washed
    }
  }

  (stone, span)
}

test "dripping in one stride or two matches the slow model" (
  dials: Dials,
  land: Land,
  short_by: u16,
  owed: u8,
  pace: u8,
  first: u8,
  then: u8,
) {
  floor = cave_height / 13 - Int(short_by) * 8
  start = Stone { arrived: floor, floor, drops_owed: owed % 8 }
  (drop, rate) = (drop_under(dials, land), 1 + Int(pace) * 9973)

  var stone = copy start
  var lasted = stone.drip(drop, rate, first)
  expect (stone, lasted) == drip_slowly(start, drop, rate, first)
  if not stone.has_met() { lasted += stone.drip(drop, rate, then) }
  expect (stone, lasted) == drip_slowly(start, drop, rate, Int(first) + then)
}
