// History is nothing but the list of a visitor's changes. The cave at any moment is replayed from
// those that are dated no later, so merely looking at a moment can't disturb anything.
import json { Json }
import ./calendar { Time, century }
import ./cave { Act, Cave, slow_tells_caves_apart, the_meeting_lasts }
import ./chemistry { Dials }
import ./slow_cave { SlowCave }
import ./slow_stone { SlowStone }
import ./story { made_at, story_at, with_changes }

part act_proofs
part forecast_proofs
part history_proofs
part sorting_proofs

pub data Change { at: Time, act: Act }
pub Change is Json

// The changes are in the order in which they were made.
pub data History { changes: List<Change> = [] }
pub History is Json

pub fn History.cave_at(self, time: Time) -> Cave {
  claim terminates
  claim result.time == time or (result.has_met() and result.time < time)
  claim result.slow() == story_at(@changes, time).cut()

  proof later_changes_dont_count(@changes, time)
  replay_to(up_to(@changes, time), time)
}

// The cave as the last drop lands.
pub fn History.ending(self) -> Cave {
  claim terminates
  claim result.has_met()
  claim result.slow() == story_at(@changes, result.time)

  var cave = replay(@changes)
  spec replayed = cave.slow()
  cave.run_to_meeting()
  proof {
    story.the_clock_is_right(@changes, last_date(@changes))
    if not replayed.has_met() { story.time_runs_on(@changes, last_date(@changes), cave.time) }
    the_meeting_lasts(replayed, cave.time - replayed.time)
  }

  cave
}

// The first moment, from `time` on, that isn't dry.
pub fn History.end_of_drought(self, time: Time) -> Time {
  claim result >= time and (@cave_at(result).has_met() or not @cave_at(result).is_dry())
  claim every moment in time..result { story_at(@changes, moment).is_dry() }

  // A cave only knows of the droughts so far, and another may begin before those are over.
  var end = time
  loop {
    // Every moment that has been passed over was dry.
    invariant every moment in time..end { story_at(@changes, moment).is_dry() }

    dry_until = @cave_at(end).dry_until
    if dry_until <= end { return end }

    prove every moment in end..dry_until { story_at(@changes, moment).is_dry() } by {
      droughts_only_lengthen(@changes, end, moment)
      story.the_clock_is_right(@changes, moment)
    }

    end = dry_until
  }
}

fn up_to(changes: [Change], time: Time) -> List<Change> { changes.filter(it => it.at <= time) }

fn replay_to(changes: [Change], time: Time) -> Cave {
  proved require every change in changes { change.at <= time }
  claim result.slow() == story_at(changes, time).cut()

  var cave = replay(changes)
  cave.run_to(time)
  proof story.time_runs_on(changes, last_date(changes), time)
  cave
}

fn replay(changes: [Change]) -> Cave {
  claim result.time == 0 or changes.any(it => result.time <= it.at)
  claim result.slow() == story_at(changes, last_date(changes))

  var cave = Cave()
  dated = by_date(changes)
  for done, change in dated {
    invariant cave.slow() == story_at(dated[..done], last_date(dated[..done]))

    cave.run_to(change.at)
    if not cave.has_met() { cave.apply(change.act) }
    proof {
      story.time_runs_on(dated[..done], last_date(dated[..done]), change.at)
      story.the_clock_is_right(dated[..done], change.at)
      story.the_next_change(dated[..done], change)
    }
  }

  proof story.same_changes_same_story(dated, changes, last_date(changes))
  cave
}

// Changes of the same moment stay in the order in which they were made.
fn by_date(changes: [Change]) -> List<Change> {
  claim is_permutation(result, changes)
  claim every later in 0..result.size {
    every earlier in 0..later { result[earlier].at <= result[later].at }
  }

  claim every time: Time { made_at(result, time) == made_at(changes, time) }

  dated = changes.sorted_by(it => it.at)
  prove every time: Time { made_at(dated, time) == made_at(changes, time) } by {
    sorting_keeps_each_moments_order(changes, dated, time)
  }

  dated
}

spec fn last_date(changes: [Change]) -> Int {
  claim every change in changes { change.at <= result }
  claim result == 0 or any change in changes { change.at == result }

  last = changes.last() else return 0
  max(last_date(changes[..changes.size - 1]), last.at)
}

// A slider has one setting at each moment, and putting it back where it was leaves no change.
pub fn History.add(edit self, change: Change) {
  spec kept = old @changes.filter(it => not is_overruled(it, change))
  spec is_needless = History { changes: kept }.cave_at(change.at).is_set_to(change.act)
  claim @changes == if is_needless { kept } else { kept + [change] }
  claim if change.act is :drought | :cup { @changes == old @changes + [change] }

  // No drought or cupful is ever lost, and nor is anything that was done at another moment.
  claim every other: Change {
    if other.act is :drought | :cup or other.at != change.at {
      @changes.count(it => it == other) >= old @changes.count(it => it == other)
    }
  }

  @changes.retain(it => not is_replaced(it, change))
  if not is_in_force(change.act, @cave_at(change.at).dials) { @changes.push(change) }
}

// A slider's setting replaces the one that it had been given at the same moment.
pub fn is_replaced(earlier: Change, later: Change) -> Bool {
  earlier.at == later.at and is_same_slider(earlier.act, later.act)
}

table is_same_slider(one: Act, other: Act) -> Bool {
  :drip(_) | :drip(_) => true
  :lime(_) | :lime(_) => true
  :air(_)  | :air(_)  => true
  _        | _        => false
}

// The claims have their own word for `is_replaced`, so that one slip can't change both.
pub spec fn is_overruled(earlier: Change, later: Change) -> Bool {
  earlier.at == later.at and match earlier.act {
    :drought | :cup => false
    :drip(_) => later.act is :drip(_)
    :lime(_) => later.act is :lime(_)
    :air(_) => later.act is :air(_)
  }
}

// If the same change was made twice, this takes back the second.
pub fn History.take_back(edit self, change: Change) {
  claim @changes.count(it => it == change) == max(0, old @changes.count(it => it == change) - 1)
  claim @changes.filter(it => it != change) == old @changes.filter(it => it != change)

  if @changes.find_last_where(it => it == change) is some(index) { _ = @changes.remove(index) }
}

// How much later they meet than they would without this change. It's negative if that's sooner.
pub fn History.delay_from(self, change: Change) -> Int {
  claim result == @ending().time - with_taken_back(self, change).ending().time

  var without = copy self
  without.take_back(change)
  @ending().time - without.ending().time
}

fn is_in_force(act: Act, dials: Dials) -> Bool {
  act == :drip(dials.drip) or act == :lime(dials.lime) or act == :air(dials.air)
}
