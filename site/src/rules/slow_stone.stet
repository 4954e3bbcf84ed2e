// The stone as the small print describes it: a millisecond at a time, and one drop at a time. It's
// only for proofs. It repeats stone.stet's numbers on purpose, so that one slip can't change both.
import ./calendar { hour }
import ./chemistry { Drop }

pub spec data SlowStone {
  ceiling: Int = 0,
  floor: Int = 0,
  washed: Int = 0,
  drops_fallen: Int = 0,
  drops_borrowed: Int = 0,
  drops_owed: Int = 0,
  swell: Int = 0,
}

// A kilogram makes 3.6 cm of stalactite or 1.3 cm of stalagmite, and the cave is 2 m high.
pub spec fn SlowStone.stalactite(self) -> Int { 36 * @ceiling }
pub spec fn SlowStone.stalagmite(self) -> Int { 13 * @floor }

pub type Amount = stalactite | stalagmite | fallen | borrowed | ceiling | floor | washed | arrived

pub spec fn Amount.of(self, stone: SlowStone) -> Int {
  match self {
    :stalactite => stone.stalactite()
    :stalagmite => stone.stalagmite()
    :fallen => stone.drops_fallen
    :borrowed => stone.drops_borrowed
    :ceiling => stone.ceiling
    :floor => stone.floor
    :washed => stone.washed
    :arrived => stone.ceiling + stone.floor + stone.washed
  }
}

// Just the lime and the drops that have come so far.
pub spec fn SlowStone.tally(self) -> SlowStone { SlowStone { ..self, drops_owed: 0, swell: 0 } }

pub spec fn SlowStone.has_met(self) -> Bool {
  @stalactite() + @stalagmite() >= 2_000_000_000_000_000
}

pub spec fn SlowStone.tick(self, drop: Drop, rate: Int) -> SlowStone {
  if @swell + rate < hour { return SlowStone { ..self, swell: @swell + rate } }

  swell = @swell + rate - hour
  if @drops_owed > 0 {
    return SlowStone {
      ..self,
      swell,
      washed: @washed + drop.lime,
      drops_borrowed: @drops_borrowed + 1,
      drops_owed: @drops_owed - 1,
    }
  }

  SlowStone {
    ..self,
    swell,
    ceiling: @ceiling + drop.ceiling,
    floor: @floor + drop.floor,
    washed: @washed + drop.washed,
    drops_fallen: @drops_fallen + 1,
  }
}

// Nothing more happens once they have met.
pub spec fn SlowStone.after(self, drop: Drop, rate: Int, span: Int) -> SlowStone {
  if span <= 0 { return self }

  before = @after(drop, rate, span - 1)
  if before.has_met() { before } else { before.tick(drop, rate) }
}
