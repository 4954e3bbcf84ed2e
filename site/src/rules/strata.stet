// The bands that the reader numbers. A cave's own layers are cut at every act and every century, so
// a stratum joins those that nothing really divides.
import ./calendar { Time, century }
import ./cave { Layer }
import ./chemistry { Dials }
import ./hill { Land }
import ./history { Change, History }
import ./slow_cave { SlowCave, SlowLayer }
import ./slow_stone { Amount, SlowStone }
import ./slow_strata { SlowStratum, strata_at }
import ./stone { Stone }
import ./story { made_at, story_at, with_changes }

part joining_proofs
part strata_proofs

// It has the millisecond `from`, and not `until`. Its land and dials are those that it began under,
// and `before` and `after` are the stone at its two ends.
pub data Stratum {
  from: Time,
  until: Time,
  land: Land,
  dials: Dials,
  is_dry: Bool,
  before: Stone,
  after: Stone,
}

pub fn Stratum.gain(self) -> Stone {
  claim every amount: Amount { amount.of(result.slow()) == @gained(amount) }

  @after.since(@before)
}

// A wet stratum has none either, if it's over before a drop falls or a cup catches them all.
pub fn Stratum.has_stone(self) -> Bool { @after.drops_fallen > @before.drops_fallen }

pub fn strata_of(layers: [Layer]) -> List<Stratum> {
  claim result.map(it => it.slow()) == joined(layers.map(it => it.slow()))

  var strata = List<Stratum>()
  for layer in layers { add(edit strata, layer) }

  strata
}

fn add(edit strata: List<Stratum>, layer: Layer) {
  claim strata.map(it => it.slow()) == with_layer((old strata).map(it => it.slow()), layer.slow())

  if strata.last() is some(newest) and runs_on(newest, layer) {
    strata[strata.size - 1] = Stratum { ..newest, until: layer.until, after: layer.stone }
    return
  }

  strata.push(Stratum {
    from: strata.last()?.until else 0,
    until: layer.until,
    land: layer.land,
    dials: layer.dials,
    is_dry: layer.is_dry,
    before: strata.last()?.after else Stone(),
    after: layer.stone,
  })
}

fn runs_on(stratum: Stratum, next: Layer) -> Bool {
  if stratum.is_dry or next.is_dry { return stratum.is_dry and next.is_dry }

  stratum.dials == next.dials and stratum.until % century != 0
}

// The place of the stratum that has the held millisecond, or else of the newest.
pub fn chosen_in(strata: [Stratum], held: Time?) -> Int? {
  claim (result is none) == strata.is_empty()
  claim if result is some(index) {
    if held is some(time) and strata.any(it => it.from <= time < it.until) {
      strata[index].from <= time < strata[index].until
    } else {
      index == strata.size - 1
    }
  }

  if strata.is_empty() { return none }
  if held is some(time) and strata.find_where(it => it.from <= time < it.until) is some(index) {
    return index
  }

  strata.size - 1
}

// What choosing a stratum holds on to. Choosing the newest lets go.
pub fn hold_on(strata: [Stratum], index: Int) -> Time? {
  claim (result is none) == (index == strata.size - 1)
  claim result is none or result == strata[index].from

  if index == strata.size - 1 { none } else { strata[index].from }
}

// Strata without stone share a line unless there's stone between them. These are the places of
// those that the lines stand for, in the order to paint them, since two lines may be too close to
// tell apart.
pub fn seams_of(strata: [Stratum], chosen: Int) -> List<Int> {
  claim every seam in result { 0 <= seam < strata.size and not strata[seam].has_stone() }

  // No stratum without stone is left without a line.
  claim every index in 0..strata.size {
    strata[index].has_stone() or any seam in result { share_a_line(strata, seam, index) }
  }

  // A line stands for the chosen stratum, or else for its newest drought, or else for its newest.
  claim every seam in result {
    every other in 0..strata.size {
      if other != seam and share_a_line(strata, seam, other) { hides(strata, chosen, seam, other) }
    }
  }

  // By the same rule, a line is never painted over one that should hide it.
  claim every later in 0..result.size {
    every earlier in 0..later { hides(strata, chosen, result[later], result[earlier]) }
  }

  var seams = List<Int>()
  for index, stratum in strata {
    invariant every seam in seams { 0 <= seam < index and not strata[seam].has_stone() }
    invariant every later in 0..seams.size {
      every earlier in 0..later {
        seams[earlier] < seams[later] and not share_a_line(strata, seams[earlier], seams[later])
      }
    }

    invariant index == 0
      or strata[index - 1].has_stone()
      or (seams.size > 0 and share_a_line(strata, seams[seams.size - 1], index - 1))
    invariant every done in 0..index {
      strata[done].has_stone() or any seam in seams { share_a_line(strata, seam, done) }
    }

    invariant every seam in seams {
      every other in 0..index {
        if other != seam and share_a_line(strata, seam, other) {
          hides(strata, chosen, seam, other)
        }
      }
    }

    if stratum.has_stone() { continue }

    if index == 0 or strata[index - 1].has_stone() {
      seams.push(index)
    } else if rank_of(strata, chosen, index) >= rank_of(strata, chosen, seams[seams.size - 1]) {
      seams[seams.size - 1] = index
    }
  }

  seams.sorted_by(it => (rank_of(strata, chosen, it), it))
}

fn rank_of(strata: [Stratum], chosen: Int, index: Int) -> Int {
  if index == chosen { 2 } else { Int(strata[index].is_dry) }
}

spec fn share_a_line(strata: [Stratum], one: Int, other: Int) -> Bool {
  every index in min(one, other)..=max(one, other) { not strata[index].has_stone() }
}

spec fn hides(strata: [Stratum], chosen: Int, one: Int, other: Int) -> Bool {
  if one == chosen or other == chosen { return one == chosen }
  if strata[one].is_dry != strata[other].is_dry { return strata[one].is_dry }

  one > other
}
