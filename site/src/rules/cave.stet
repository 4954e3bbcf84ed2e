// The cave at one moment. Every picture on the page is drawn from one of these.
import json { Json }
import ./calendar { Time, century, hour }
import ./chemistry { Dials, Drip, Drop, Hardness, Staleness }
import ./hill { Land }
import ./slow_cave { SlowCave, SlowLayer }
import ./stone { Stone, is_accounted_for }

part cave_proofs

pub const drought_length = century

// The things that a visitor can do. The last three each set a slider.
pub type Act = drought | cup | drip(Drip) | lime(Hardness) | air(Staleness)
pub Act is Json

// The growth of a century, or of part of one that a change divided. It has the settings that it
// grew under, and the stone as it was at its end.
pub data Layer { until: Time, land: Land, dials: Dials, is_dry: Bool, stone: Stone }

pub type Cave {
  pub readonly time: Time = 0,
  pub readonly dials: Dials = Dials {},
  pub readonly dry_until: Time = 0,
  pub readonly stone: Stone = Stone(),
  pub readonly layers: List<Layer> = [],
}
  // The cutaway and the curves are drawn from the layers, and the cave and the ledger from the
  // stone. They show the same moment, since the newest layer ends now, with the cave's own ledger.
  claim if @layers.last() is some(layer) {
    layer.until == @time and layer.stone.slow().tally() == @stone.slow().tally()
  } else {
    @time == 0 and @stone.arrived == 0
  }

pub fn Cave.new() -> Cave { Cave {} }

pub fn Cave.land(self) -> Land { hill.land_at(@time) }
pub fn Cave.is_dry(self) -> Bool { @time < @dry_until }
pub fn Cave.has_met(self) -> Bool { @stone.has_met() }
pub fn Cave.drop(self) -> Drop { chemistry.drop_under(@dials, @land()) }
pub fn Cave.drops_an_hour(self) -> Int { chemistry.drops_an_hour(@dials, @land()) }

pub spec fn Layer.slow(self) -> SlowLayer {
  SlowLayer { until: @until, land: @land, dials: @dials, is_dry: @is_dry, stone: @stone.slow() }
}

pub spec fn Cave.slow(self) -> SlowCave {
  finished = @layers.map(it => it.slow())
  SlowCave { time: @time, dials: @dials, dry_until: @dry_until, stone: @stone.slow(), finished }
}

// The act sets a slider, and that slider has its setting.
pub spec fn Cave.is_set_to(self, act: Act) -> Bool {
  match act {
    :drought | :cup => false
    :drip(drip) => @dials.drip == drip
    :lime(lime) => @dials.lime == lime
    :air(air) => @dials.air == air
  }
}

// A drought that's started during another begins when that one ends.
pub fn Cave.apply(edit self, act: Act) {
  // An act only affects what comes after it.
  claim @time == old @time and @layers == old @layers and @stone.arrived == old @stone.arrived
  claim @stone.ceiling == old @stone.ceiling and @stone.floor == old @stone.floor

  // Each act does one thing, and leaves all the rest alone.
  claim match act {
    :drought => self == Cave { ..old self, dry_until: @dry_until }
      and @dry_until - @time == century + max(0, old @dry_until - @time)
    :cup => self == Cave { ..old self, stone: @stone } and @stone.owes_a_cup_more(old @stone)
    :drip(drip) => self == Cave { ..old self, dials: Dials { ..old @dials, drip } }
    :lime(lime) => self == Cave { ..old self, dials: Dials { ..old @dials, lime } }
    :air(air) => self == Cave { ..old self, dials: Dials { ..old @dials, air } }
  }

  claim if not (old @slow()).has_met() { @slow() == (old @slow()).with_act(act) }

  match act {
    :drought => @dry_until = max(@dry_until, @time) + drought_length
    :cup => @stone.hold_out_cup()
    :drip(drip) => @dials.drip = drip
    :lime(lime) => @dials.lime = lime
    :air(air) => @dials.air = air
  }
}

// The clock stops for good when the points meet.
pub fn Cave.run_to(edit self, time: Time) {
  claim @time >= time or @has_met()
  claim old @time <= @time <= max(time, old @time)
  claim @stone.has_all_of(old @stone)
  claim @slow() == (old @slow()).after(time - old @time).cut()

  spec start = @slow()
  while @time < time and not @has_met() {
    // Each layer ends where the slow cave's does, unless it's the last one and is cut short.
    invariant @slow() == start.after(@time - start.time).cut()
    invariant @time >= time or @slow() == start.after(@time - start.time)

    spec before = @time
    @grow_layer(min(time, @next_turn()))
    proof spans_add_up(start, before - start.time, @time - before)
  }

  proof if @time < time {
    spans_add_up(start, @time - start.time, time - @time)
    the_meeting_lasts(@slow(), time - @time)
  }
}

pub fn Cave.run_to_meeting(edit self) {
  claim @has_met()
  claim @time >= old @time and @slow() == (old @slow()).after(@time - old @time)

  spec start = @slow()
  while not @has_met() {
    // A layer narrows the gap, fills some of a cup, swells the next drop or waits out a drought.
    decreases (@stone.gap(), @stone.drops_owed, hour - @stone.swell, max(0, @dry_until - @time))

    // Each layer ends where the slow cave's does.
    invariant start.time <= @time and @slow() == start.after(@time - start.time)

    spec before = @time
    @grow_layer(@next_turn())
    proof spans_add_up(start, before - start.time, @time - before)
  }
}

// The drip is steady until the century ends, or the drought does.
fn Cave.next_turn(self) -> Time {
  claim result > @time

  next_century = (@time / century + 1) * century
  if @is_dry() { min(next_century, @dry_until) } else { next_century }
}

fn Cave.grow_layer(edit self, until: Time) {
  require until > @time and not @has_met()
  proved require until <= @next_turn()
  claim old @time < @time <= until
  claim if (old self).is_dry() { @stone == old @stone }

  // The stone grows by the same drip and drop that the page is given to show.
  claim if not old @is_dry() {
    is_accounted_for(old @stone, @stone, old @drop(), old @drops_an_hour() * (@time - old @time))
  }

  // The slow cave grows the same layer, and ends it here too unless the caller has cut it short.
  claim @slow() == (old @slow()).after(@time - old @time).cut()
  claim (old @slow()).after(@time - old @time).growing is none
    or (@time == until < old @next_turn() and not @has_met())

  (land, is_dry, span) = (@land(), @is_dry(), until - @time)
  (drop, rate) = (@drop(), @drops_an_hour())
  @time += if is_dry { span } else { @stone.drip(drop, rate, span) }
  proof ticks_grow_one_layer(old @slow(), drop, rate, @time - old @time)

  @layers.push(Layer { until: @time, land, dials: @dials, is_dry, stone: @stone })
}
