// The two points of stone, and the ledger of all the lime that has come into the cave. Their
// lengths aren't stored. They're worked out from the ledger, so the two can't disagree.
import ./calendar { hour }
import ./chemistry { Drop, Nanograms }
import ./slow_stone { SlowStone }

part stone_proofs

// Lengths are in femtometres, since one drop adds about as much stone as an atom is wide.
pub const metre = 1_000_000_000_000_000
pub const cave_height = 2 * metre

// A nanogram of lime adds this much length. The stalagmite is the stouter, so it gains less.
const ceiling_reach = 36
const floor_reach = 13

pub const drops_in_a_cup = 2500

pub type Count = Int where it >= 0
pub type Rate = Int where 1 <= it <= hour  // This is in drops an hour.

pub type Stone {
  pub readonly arrived: Nanograms = 0,
  pub readonly ceiling: Nanograms = 0,
  pub readonly floor: Nanograms = 0,
  pub readonly washed: Nanograms = 0,
  pub readonly drops_fallen: Count = 0,
  pub readonly drops_borrowed: Count = 0,
  // This many drops have to go into a cup before another can fall.
  pub readonly drops_owed: Count = 0,
  // The next drop gains its rate in every millisecond, and is done when that adds up to `hour`.
  pub readonly swell: Count = 0,
}
  // Every bit of lime is on the ceiling, on the floor or washed away.
  claim @arrived == @ceiling + @floor + @washed
  claim @swell < hour

pub fn Stone.new() -> Stone { Stone {} }

pub fn Stone.stalactite(self) -> Int { @ceiling * ceiling_reach }
pub fn Stone.stalagmite(self) -> Int { @floor * floor_reach }

pub fn Stone.gap(self) -> Int {
  claim result == max(0, 2 * metre - @slow().stalactite() - @slow().stalagmite())

  max(0, cave_height - @stalactite() - @stalagmite())
}

pub fn Stone.has_met(self) -> Bool { @gap() == 0 }

pub spec fn Stone.slow(self) -> SlowStone {
  SlowStone {
    ceiling: @ceiling,
    floor: @floor,
    washed: @washed,
    drops_fallen: @drops_fallen,
    drops_borrowed: @drops_borrowed,
    drops_owed: @drops_owed,
    swell: @swell,
  }
}

// None of the three places has less lime than it had.
pub spec fn Stone.has_all_of(self, earlier: Stone) -> Bool {
  @ceiling >= earlier.ceiling and @floor >= earlier.floor and @washed >= earlier.washed
}

// The lime and the drops that have come since `earlier`, as a ledger of their own.
pub fn Stone.since(self, earlier: Stone) -> Stone {
  Stone {
    arrived: @arrived - earlier.arrived,
    ceiling: @ceiling - earlier.ceiling,
    floor: @floor - earlier.floor,
    washed: @washed - earlier.washed,
    drops_fallen: @drops_fallen - earlier.drops_fallen,
    drops_borrowed: @drops_borrowed - earlier.drops_borrowed,
  }
}

// Another 2,500 drops are owed, and that's the only difference.
pub spec fn Stone.owes_a_cup_more(self, earlier: Stone) -> Bool {
  self == Stone { ..earlier, drops_owed: @drops_owed } and @drops_owed == earlier.drops_owed + 2500
}

// How much closer a drop brings the two points.
pub fn reach(drop: Drop) -> Int {
  claim result > 0

  drop.ceiling * ceiling_reach + drop.floor * floor_reach
}

pub fn Stone.hold_out_cup(edit self) {
  claim identical(self, Stone { ..old self, drops_owed: @drops_owed })
  claim @drops_owed == old @drops_owed + drops_in_a_cup

  @drops_owed += drops_in_a_cup
}

// Drips for `span` milliseconds, or until the points meet, and returns how long it dripped.
pub fn Stone.drip(edit self, drop: Drop, rate: Rate, span: Count) -> Count {
  require not @has_met()
  claim result <= span and (result == span or @has_met())
  claim span == 0 or result > 0
  claim is_accounted_for(old self, self, drop, rate * result)

  // No stone is ever lost, and no drop falls once there's no gap for it to fall through.
  claim @has_all_of(old self)
  claim (@drops_fallen - old @drops_fallen - 1) * reach(drop) < old @gap()

  // It does just what single drops would, and stops on the very millisecond that they meet.
  claim @slow() == (old @slow()).after(drop, rate, result)
  claim not (old @slow()).after(drop, rate, result - 1).has_met()

  needed = @drops_owed + @gap().ceil_div(reach(drop))
  lasted = min(span, (needed * hour - @swell).ceil_div(rate))
  water = @swell + rate * lasted
  drops = water / hour
  caught = min(drops, @drops_owed)
  falling = drops - caught

  @swell = water % hour
  @drops_owed -= caught
  @drops_borrowed += caught
  @drops_fallen += falling
  @arrived += drops * drop.lime
  @ceiling += falling * drop.ceiling
  @floor += falling * drop.floor
  @washed += falling * drop.washed + caught * drop.lime

  spec start = old @slow()
  prove lasted == 0 or (start.swell + rate * (lasted - 1)) / hour < needed
  proof ticks_pour(start, drop, rate, lasted)
  lasted
}

// All the water fell, went into a cup or is still hanging, and each drop left just its own share.
pub spec fn is_accounted_for(before: Stone, after: Stone, drop: Drop, water: Int) -> Bool {
  fell = after.drops_fallen - before.drops_fallen
  borrowed = after.drops_borrowed - before.drops_borrowed
  before.swell + water == (fell + borrowed) * hour + after.swell
    and after.arrived == before.arrived + (fell + borrowed) * drop.lime
    and after.ceiling == before.ceiling + fell * drop.ceiling
    and after.floor == before.floor + fell * drop.floor
    and after.drops_owed == before.drops_owed - borrowed
    and (fell == 0 or after.drops_owed == 0)
}
