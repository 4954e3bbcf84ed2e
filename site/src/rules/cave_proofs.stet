part of cave

// Until the century or the drought ends, ticks only grow one layer.
proof fn ticks_grow_one_layer(start: SlowCave, drop: Drop, rate: Int, span: Int) {
  require start.time >= 0, span >= 1, start.growing is none, not start.has_met()
  require drop == chemistry.drop_under(start.dials, start.land())
  require rate == chemistry.drops_an_hour(start.dials, start.land())
  require (start.time + span - 1) / century == start.time / century
  require if start.is_dry() {
    start.time + span <= start.dry_until
  } else {
    not start.stone.after(drop, rate, span - 1).has_met()
  }

  spec stone = if start.is_dry() { start.stone } else { start.stone.after(drop, rate, span) }
  claim start.after(span) == start.grown(start.time + span, stone).cut_if_due()

  if span > 1 { ticks_grow_one_layer(start, drop, rate, span - 1) }
}

proof fn spans_add_up(start: SlowCave, first: Int, second: Int) {
  require first >= 0, second >= 0
  claim start.after(first).after(second) == start.after(first + second)

  if second > 0 { spans_add_up(start, first, second - 1) }
}

pub proof fn the_meeting_lasts(cave: SlowCave, span: Int) {
  claim if cave.has_met() { cave.after(span) == cave }

  if span > 0 { the_meeting_lasts(cave, span - 1) }
}

// The slow model leaves nothing out.
pub proof fn slow_tells_caves_apart(one: Cave, other: Cave) {
  claim if one.slow() == other.slow() { one == other }
}
