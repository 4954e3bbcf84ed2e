part of bands

// Joining a replay's layers gives just the bands that the plain model does.
pub proof fn bands_follow_the_story(history: History, time: Time) {
  claim bands_of(history.cave_at(time).layers).map(it => it.slow())
    == bands_at(history.changes, time)

  joining_follows_the_story(history.changes, time)
}

spec fn Band.slow(self) -> SlowBand {
  (before, after) = (@before.slow().tally(), @after.slow().tally())
  SlowBand {
    from: @from,
    until: @until,
    land: @land,
    dials: @dials,
    is_dry: @is_dry,
    before,
    after,
  }
}

// These two do to the slow cave's layers what `bands_of` and `add` do to the real ones.
spec fn joined(layers: [SlowLayer]) -> [SlowBand] {
  last = layers.last() else return []
  with_layer(joined(layers[..layers.size - 1]), last)
}

spec fn with_layer(bands: [SlowBand], layer: SlowLayer) -> [SlowBand] {
  (until, land, dials, is_dry, after) =
    (layer.until, layer.land, layer.dials, layer.is_dry, layer.stone.tally())
  first = SlowBand { from: 0, until, land, dials, is_dry, before: SlowStone {}, after }
  newest = bands.last() else return [first]
  if newest.is_dry == is_dry
      and (is_dry or (newest.dials == dials and newest.until % century != 0)) {
    return bands[..bands.size - 1] + [SlowBand { ..newest, until, after }]
  }

  bands + [SlowBand { ..first, from: newest.until, before: newest.after }]
}

proof fn joining_follows_the_story(changes: [Change], time: Int) {
  require time >= 0
  claim joined(story_at(changes, time).cut().finished) == bands_at(changes, time)

  if time == 0 {
    changes_only_cut(SlowCave {}, made_at(changes, 0))
    return
  }

  cave = story_at(changes, time - 1)
  joining_follows_the_story(changes, time - 1)
  changes_only_cut(cave.tick(), made_at(changes, time))
  if not cave.has_met() {
    a_tick_joins_a_sliver(cave)
    a_moment_adds_a_sliver(changes, time - 1)
  }
}

// A layer of just the next millisecond.
spec fn sliver_of(cave: SlowCave) -> SlowLayer {
  (land, dials, is_dry) = (cave.land(), cave.dials, cave.is_dry())
  SlowLayer { until: cave.time + 1, land, dials, is_dry, stone: cave.tick().stone }
}

// If a layer is still growing, nothing has happened that would end it.
spec fn is_steady(cave: SlowCave) -> Bool {
  layer = cave.growing else return true
  layer.until % century != 0
    and (layer.land, layer.dials, layer.is_dry) == (cave.land(), cave.dials, cave.is_dry())
}

proof fn changes_only_cut(cave: SlowCave, changes: [Change]) {
  spec changed = with_changes(cave, changes)
  claim changed.cut().finished == cave.cut().finished
  claim changed == cave or changed.growing is none

  if changes.size > 0 { changes_only_cut(cave, changes[..changes.size - 1]) }
}

proof fn a_tick_joins_a_sliver(cave: SlowCave) {
  require is_steady(cave), not cave.has_met()
  claim joined(cave.tick().cut().finished)
    == with_layer(joined(cave.cut().finished), sliver_of(cave))

  prove cave.tick().cut().finished == cave.finished + [sliver_of(cave)]

  joining_one_more(cave.finished, sliver_of(cave))
  if cave.growing is some(layer) { joining_one_more(cave.finished, layer) }
}

proof fn joining_one_more(layers: [SlowLayer], layer: SlowLayer) {
  claim joined(layers + [layer]) == with_layer(joined(layers), layer)
}

proof fn a_moment_adds_a_sliver(changes: [Change], time: Int) {
  require time >= 0, not story_at(changes, time).has_met()
  claim bands_at(changes, time + 1)
    == with_layer(bands_at(changes, time), sliver_of(story_at(changes, time)))

  story.the_clock_is_right(changes, time)
  story.changes_take_no_time(story_at(changes, time).tick(), made_at(changes, time + 1))
  if time == 0 {
    story.changes_take_no_time(SlowCave {}, made_at(changes, 0))
  } else {
    story.nothing_follows_the_meeting(changes, time - 1, time)
    the_newest_has_the_moment(changes, time - 1)
  }
}

proof fn the_newest_has_the_moment(changes: [Change], time: Int) {
  require time >= 0, not story_at(changes, time).has_met()

  spec cave = story_at(changes, time)
  claim bands_at(changes, time + 1).last() is some(newest)
    and newest.until == time + 1
    and newest.after == story_at(changes, time + 1).stone.tally()
    and newest.is_dry == cave.is_dry()
    and (newest.is_dry or newest.dials == cave.dials)

  if time > 0 {
    story.nothing_follows_the_meeting(changes, time - 1, time)
    the_newest_has_the_moment(changes, time - 1)
  }
}
