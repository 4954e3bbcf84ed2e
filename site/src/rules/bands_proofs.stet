part of bands

// The bands cover the story up to the moment that's shown, without gap or overlap.
pub proof fn bands_cover_the_story(history: History, time: Time) {
  spec cave = history.cave_at(time)
  spec bands = bands_of(cave.layers)
  claim (bands.last()?.until else 0) == cave.time
  claim every index in 0..bands.size {
    start = if index == 0 { 0 } else { bands[index - 1].until }
    bands[index].from == start and start < bands[index].until
  }

  bands_follow_the_story(history, time)
  the_bands_are_a_chain(history.changes, time)
}

// Their thicknesses, drops and lime add up exactly to the cave's.
pub proof fn bands_add_up(history: History, time: Time, amount: Amount) {
  spec cave = history.cave_at(time)
  claim bands_of(cave.layers).sum(it => it.gained(amount)) == amount.of(cave.stone.slow())

  bands_follow_the_story(history, time)
  the_bands_are_a_chain(history.changes, time)
  a_chain_adds_up(bands_of(history.cave_at(time).layers), amount)
}

// Each has just what the cave gained between its two ends, and the hill and settings of its start.
pub proof fn each_band_is_true(history: History, time: Time, index: Size, amount: Amount) {
  require index < bands_of(history.cave_at(time).layers).size

  spec band = bands_of(history.cave_at(time).layers)[index]
  spec start = history.cave_at(band.from)
  spec end = history.cave_at(band.until)
  claim band.gained(amount) == amount.of(end.stone.slow()) - amount.of(start.stone.slow())
  claim (band.land, band.dials, band.is_dry) == (start.land(), start.dials, start.is_dry())

  bands_follow_the_story(history, time)
  the_bands_are_of_the_story(history.changes, time)
  prove is_of_the_story(band.slow(), history.changes)
}

// Every band but the newest has the same place and figures at all later moments.
pub proof fn finished_bands_stay(history: History, earlier: Time, later: Time) {
  require earlier <= later

  spec before = bands_of(history.cave_at(earlier).layers)
  spec after = bands_of(history.cave_at(later).layers)
  claim before.size <= after.size
  claim every index in 0..before.size - 1 { after[index].slow() == before[index].slow() }

  bands_follow_the_story(history, earlier)

  // The later moment is replayed separately, but from the same story.
  bands_follow_the_story(history, later)
  only_the_newest_grows(history.changes, earlier, later)
}

spec fn Band.gained(self, amount: Amount) -> Int {
  amount.of(@after.slow()) - amount.of(@before.slow())
}

// Each lasts some time, and begins with the moment and the stone that the one before ended with.
spec fn is_chain(bands: [SlowBand]) -> Bool {
  every index in 0..bands.size {
    start = if index == 0 {
      (0, SlowStone {})
    } else {
      (bands[index - 1].until, bands[index - 1].after)
    }

    (bands[index].from, bands[index].before) == start and bands[index].from < bands[index].until
  }
}

proof fn the_bands_are_a_chain(changes: [Change], time: Int) {
  require time >= 0

  spec bands = bands_at(changes, time)
  spec cave = story_at(changes, time)
  claim is_chain(bands)
  claim (bands.last()?.until else 0) == cave.time
  claim (bands.last()?.after else SlowStone {}) == cave.stone.tally()

  if time == 0 {
    story.changes_take_no_time(SlowCave {}, made_at(changes, 0))
  } else {
    the_bands_are_a_chain(changes, time - 1)
    story.the_clock_is_right(changes, time - 1)
    story.changes_take_no_time(story_at(changes, time - 1).tick(), made_at(changes, time))
  }
}

proof fn a_chain_adds_up(bands: [Band], amount: Amount) {
  require is_chain(bands.map(it => it.slow()))
  claim bands.sum(it => it.gained(amount))
    == amount.of(bands.last()?.after.slow() else SlowStone {})

  if bands.size > 0 { a_chain_adds_up(bands[..bands.size - 1], amount) }
}

spec fn is_of_the_story(band: SlowBand, changes: [Change]) -> Bool {
  (start, end) = (story_at(changes, band.from), story_at(changes, band.until))
  (band.before, band.after) == (start.stone.tally(), end.stone.tally())
    and (band.land, band.dials, band.is_dry) == (start.land(), start.dials, start.is_dry())
}

proof fn the_bands_are_of_the_story(changes: [Change], time: Int) {
  claim every band in bands_at(changes, time) { is_of_the_story(band, changes) }

  if time > 0 { the_bands_are_of_the_story(changes, time - 1) }
}

proof fn only_the_newest_grows(changes: [Change], earlier: Int, later: Int) {
  require 0 <= earlier <= later

  spec before = bands_at(changes, earlier)
  spec after = bands_at(changes, later)
  claim before.size <= after.size
  claim every index in 0..before.size - 1 { after[index] == before[index] }

  if later > earlier { only_the_newest_grows(changes, earlier, later - 1) }
}

// A choice takes effect, however thin its band is. So stepping reaches them all.
pub proof fn any_band_can_be_chosen(history: History, time: Time, index: Size) {
  require index < bands_of(history.cave_at(time).layers).size

  spec bands = bands_of(history.cave_at(time).layers)
  claim chosen_in(bands, hold_on(bands, index)) == index

  bands_follow_the_story(history, time)
  the_bands_are_a_chain(history.changes, time)
  a_chain_is_in_order(bands, bands.size)
}

proof fn a_chain_is_in_order(bands: [Band], count: Int) {
  require is_chain(bands.map(it => it.slow())), count <= bands.size
  claim every newer in 0..count {
    every older in 0..newer { bands[older].until <= bands[newer].from }
  }

  if count > 0 { a_chain_is_in_order(bands, count - 1) }
}
