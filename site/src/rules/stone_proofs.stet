part of stone

// What this much water would do if the points couldn't meet.
spec fn poured(start: SlowStone, drop: Drop, water: Int) -> SlowStone {
  drops = (start.swell + water) / hour
  caught = min(drops, start.drops_owed)
  fell = drops - caught
  SlowStone {
    ceiling: start.ceiling + fell * drop.ceiling,
    floor: start.floor + fell * drop.floor,
    washed: start.washed + fell * drop.washed + caught * drop.lime,
    drops_fallen: start.drops_fallen + fell,
    drops_borrowed: start.drops_borrowed + caught,
    drops_owed: start.drops_owed - caught,
    swell: (start.swell + water) % hour,
  }
}

proof fn a_tick_pours(start: SlowStone, drop: Drop, rate: Rate, water: Int) {
  require start.swell >= 0, start.drops_owed >= 0, water >= 0
  claim poured(start, drop, water).tick(drop, rate) == poured(start, drop, water + rate)
}

// Ticks add up to one pouring, as long as there was still a gap before the last of them.
proof fn ticks_pour(start: SlowStone, drop: Drop, rate: Rate, span: Int) {
  require 0 <= start.swell < hour, start.drops_owed >= 0, span >= 0
  require span == 0 or not poured(start, drop, rate * (span - 1)).has_met()
  claim start.after(drop, rate, span) == poured(start, drop, rate * span)
  claim span == 0 or not start.after(drop, rate, span - 1).has_met()

  // A tick never widens the gap, so there was one before the previous tick too.
  if span > 1 { a_tick_pours(start, drop, rate, rate * (span - 2)) }
  if span > 0 {
    ticks_pour(start, drop, rate, span - 1)

    // The last tick pours the rest.
    a_tick_pours(start, drop, rate, rate * (span - 1))
  }
}
