// The cave, a millisecond at a time. It's only for proofs, and says what every moment should be.
// It shares only the chemistry, the hill and the units of time with the real code.
import ./calendar { century }
import ./cave { Act }
import ./chemistry { Dials, drop_under, drops_an_hour }
import ./hill { Land }
import ./slow_stone { SlowStone }

pub spec data SlowLayer { until: Int, land: Land, dials: Dials, is_dry: Bool, stone: SlowStone }

pub spec data SlowCave {
  time: Int = 0,
  dials: Dials = Dials {},
  dry_until: Int = 0,
  stone: SlowStone = SlowStone {},
  finished: List<SlowLayer> = [],
  growing: SlowLayer? = none,
}

pub spec fn SlowCave.has_met(self) -> Bool { @stone.has_met() }
pub spec fn SlowCave.is_dry(self) -> Bool { @time < @dry_until }
pub spec fn SlowCave.land(self) -> Land { hill.land_in(@time / century) }

// The same cave, with its growing layer cut off here.
pub spec fn SlowCave.cut(self) -> SlowCave {
  layer = @growing else return self
  SlowCave { ..self, finished: @finished + [layer], growing: none }
}

// The same cave at a later time, with this stone in its growing layer.
pub spec fn SlowCave.grown(self, time: Int, stone: SlowStone) -> SlowCave {
  layer = SlowLayer { until: time, land: @land(), dials: @dials, is_dry: @is_dry(), stone }
  SlowCave { ..self, time, stone, growing: layer }
}

// A layer ends with its century, its drought or the meeting.
pub spec fn SlowCave.cut_if_due(self) -> SlowCave {
  if @time % century == 0 or @time == @dry_until or @has_met() { @cut() } else { self }
}

pub spec fn SlowCave.tick(self) -> SlowCave {
  if @has_met() { return self }

  (drop, rate) = (drop_under(@dials, @land()), drops_an_hour(@dials, @land()))
  @grown(@time + 1, if @is_dry() { @stone } else { @stone.tick(drop, rate) }).cut_if_due()
}

pub spec fn SlowCave.after(self, span: Int) -> SlowCave {
  if span <= 0 { self } else { @after(span - 1).tick() }
}

// An act ends a layer too. It does nothing once they have met.
pub spec fn SlowCave.with_act(self, act: Act) -> SlowCave {
  if @has_met() { return self }

  match act {
    :drought => SlowCave { ..@cut(), dry_until: max(@dry_until, @time) + century }
    :cup => SlowCave {
      ..@cut(),
      stone: SlowStone { ..@stone, drops_owed: @stone.drops_owed + 2500 },
    }
    :drip(drip) => SlowCave { ..@cut(), dials: Dials { ..@dials, drip } }
    :lime(lime) => SlowCave { ..@cut(), dials: Dials { ..@dials, lime } }
    :air(air) => SlowCave { ..@cut(), dials: Dials { ..@dials, air } }
  }
}
