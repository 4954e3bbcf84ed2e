part of strata

// The strata cover the story up to the moment that's shown, without gap or overlap.
pub proof fn strata_cover_the_story(history: History, time: Time) {
  spec cave = history.cave_at(time)
  spec strata = strata_of(cave.layers)
  claim (strata.last()?.until else 0) == cave.time
  claim every index in 0..strata.size {
    start = if index == 0 { 0 } else { strata[index - 1].until }
    strata[index].from == start and start < strata[index].until
  }

  strata_follow_the_story(history, time)
  the_strata_are_a_chain(history.changes, time)
}

// Their thicknesses, drops and lime add up exactly to the cave's.
pub proof fn strata_add_up(history: History, time: Time, amount: Amount) {
  spec cave = history.cave_at(time)
  claim strata_of(cave.layers).sum(it => it.gained(amount)) == amount.of(cave.stone.slow())

  strata_follow_the_story(history, time)
  the_strata_are_a_chain(history.changes, time)
  a_chain_adds_up(strata_of(history.cave_at(time).layers), amount)
}

// Each has just what the cave gained between its two ends, and the hill and settings of its start.
pub proof fn each_stratum_is_true(history: History, time: Time, index: Size, amount: Amount) {
  require index < strata_of(history.cave_at(time).layers).size

  spec stratum = strata_of(history.cave_at(time).layers)[index]
  spec start = history.cave_at(stratum.from)
  spec end = history.cave_at(stratum.until)
  claim stratum.gained(amount) == amount.of(end.stone.slow()) - amount.of(start.stone.slow())
  claim (stratum.land, stratum.dials, stratum.is_dry) == (start.land(), start.dials, start.is_dry())

  strata_follow_the_story(history, time)
  the_strata_are_of_the_story(history.changes, time)
  prove is_of_the_story(stratum.slow(), history.changes)
}

// Every stratum but the newest has the same place and figures at all later moments.
pub proof fn finished_strata_stay(history: History, earlier: Time, later: Time) {
  require earlier <= later

  spec before = strata_of(history.cave_at(earlier).layers)
  spec after = strata_of(history.cave_at(later).layers)
  claim before.size <= after.size
  claim every index in 0..before.size - 1 { after[index].slow() == before[index].slow() }

  strata_follow_the_story(history, earlier)

  // The later moment is replayed separately, but from the same story.
  strata_follow_the_story(history, later)
  only_the_newest_grows(history.changes, earlier, later)
}

spec fn Stratum.gained(self, amount: Amount) -> Int {
  amount.of(@after.slow()) - amount.of(@before.slow())
}

// Each lasts some time, and begins with the moment and the stone that the one before ended with.
spec fn is_chain(strata: [SlowStratum]) -> Bool {
  every index in 0..strata.size {
    start = if index == 0 {
      (0, SlowStone {})
    } else {
      (strata[index - 1].until, strata[index - 1].after)
    }

    (strata[index].from, strata[index].before) == start and strata[index].from < strata[index].until
  }
}

proof fn the_strata_are_a_chain(changes: [Change], time: Int) {
  require time >= 0

  spec strata = strata_at(changes, time)
  spec cave = story_at(changes, time)
  claim is_chain(strata)
  claim (strata.last()?.until else 0) == cave.time
  claim (strata.last()?.after else SlowStone {}) == cave.stone.tally()

  if time == 0 {
    story.changes_take_no_time(SlowCave {}, made_at(changes, 0))
  } else {
    the_strata_are_a_chain(changes, time - 1)
    story.the_clock_is_right(changes, time - 1)
    story.changes_take_no_time(story_at(changes, time - 1).tick(), made_at(changes, time))
  }
}

proof fn a_chain_adds_up(strata: [Stratum], amount: Amount) {
  require is_chain(strata.map(it => it.slow()))
  claim strata.sum(it => it.gained(amount))
    == amount.of(strata.last()?.after.slow() else SlowStone {})

  if strata.size > 0 { a_chain_adds_up(strata[..strata.size - 1], amount) }
}

spec fn is_of_the_story(stratum: SlowStratum, changes: [Change]) -> Bool {
  (start, end) = (story_at(changes, stratum.from), story_at(changes, stratum.until))
  (stratum.before, stratum.after) == (start.stone.tally(), end.stone.tally())
    and (stratum.land, stratum.dials, stratum.is_dry) == (start.land(), start.dials, start.is_dry())
}

proof fn the_strata_are_of_the_story(changes: [Change], time: Int) {
  claim every stratum in strata_at(changes, time) { is_of_the_story(stratum, changes) }

  if time > 0 { the_strata_are_of_the_story(changes, time - 1) }
}

proof fn only_the_newest_grows(changes: [Change], earlier: Int, later: Int) {
  require 0 <= earlier <= later

  spec before = strata_at(changes, earlier)
  spec after = strata_at(changes, later)
  claim before.size <= after.size
  claim every index in 0..before.size - 1 { after[index] == before[index] }

  if later > earlier { only_the_newest_grows(changes, earlier, later - 1) }
}

// A choice takes effect, however thin its stratum is. So stepping reaches them all.
pub proof fn any_stratum_can_be_chosen(history: History, time: Time, index: Size) {
  require index < strata_of(history.cave_at(time).layers).size

  spec strata = strata_of(history.cave_at(time).layers)
  claim chosen_in(strata, hold_on(strata, index)) == index

  strata_follow_the_story(history, time)
  the_strata_are_a_chain(history.changes, time)
  a_chain_is_in_order(strata, strata.size)
}

proof fn a_chain_is_in_order(strata: [Stratum], count: Int) {
  require is_chain(strata.map(it => it.slow())), count <= strata.size
  claim every newer in 0..count {
    every older in 0..newer { strata[older].until <= strata[newer].from }
  }

  if count > 0 { a_chain_is_in_order(strata, count - 1) }
}
