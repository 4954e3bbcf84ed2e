// The bands that the reader numbers. A cave's layers are cut at every act and every century, so a
// band joins those that nothing really divides.
import ./calendar { Time, century }
import ./cave { Layer }
import ./chemistry { Dials }
import ./hill { Land }
import ./history { Change, History }
import ./slow_bands { SlowBand, bands_at }
import ./slow_cave { SlowCave, SlowLayer }
import ./slow_stone { Amount, SlowStone }
import ./stone { Stone }
import ./story { made_at, story_at, with_changes }

part bands_proofs
part joining_proofs

// It has the millisecond `from`, and not `until`. Its land and dials are those that it began under,
// and `before` and `after` are the stone at its two ends.
pub data Band {
  from: Time,
  until: Time,
  land: Land,
  dials: Dials,
  is_dry: Bool,
  before: Stone,
  after: Stone,
}

pub fn Band.gain(self) -> Stone {
  claim every amount: Amount { amount.of(result.slow()) == @gained(amount) }

  @after.since(@before)
}

// A wet band has none either, if it's over before a drop falls or a cup catches them all.
pub fn Band.has_stone(self) -> Bool { @after.drops_fallen > @before.drops_fallen }

pub fn bands_of(layers: [Layer]) -> List<Band> {
  claim result.map(it => it.slow()) == joined(layers.map(it => it.slow()))

  var bands = List<Band>()
  for layer in layers { add(edit bands, layer) }

  bands
}

fn add(edit bands: List<Band>, layer: Layer) {
  claim bands.map(it => it.slow()) == with_layer((old bands).map(it => it.slow()), layer.slow())

  if bands.last() is some(newest) and runs_on(newest, layer) {
    bands[bands.size - 1] = Band { ..newest, until: layer.until, after: layer.stone }
    return
  }

  bands.push(Band {
    from: bands.last()?.until else 0,
    until: layer.until,
    land: layer.land,
    dials: layer.dials,
    is_dry: layer.is_dry,
    before: bands.last()?.after else Stone(),
    after: layer.stone,
  })
}

fn runs_on(band: Band, next: Layer) -> Bool {
  if band.is_dry or next.is_dry { return band.is_dry and next.is_dry }

  band.dials == next.dials and band.until % century != 0
}

// The place of the band that has the held millisecond, or else of the newest.
pub fn chosen_in(bands: [Band], held: Time?) -> Int? {
  claim (result is none) == bands.is_empty()
  claim if result is some(index) {
    if held is some(time) and bands.any(it => it.from <= time < it.until) {
      bands[index].from <= time < bands[index].until
    } else {
      index == bands.size - 1
    }
  }

  if bands.is_empty() { return none }
  if held is some(time) and bands.find_where(it => it.from <= time < it.until) is some(index) {
    return index
  }

  bands.size - 1
}

// What choosing a band holds on to. Choosing the newest lets go.
pub fn hold_on(bands: [Band], index: Int) -> Time? {
  claim (result is none) == (index == bands.size - 1)
  claim result is none or result == bands[index].from

  if index == bands.size - 1 { none } else { bands[index].from }
}

// Bands without stone share a line unless there's stone between them. These are the places of
// those that the lines stand for, in the order to paint them, since two lines may be too close to
// tell apart.
pub fn seams_of(bands: [Band], chosen: Int) -> List<Int> {
  claim every seam in result { 0 <= seam < bands.size and not bands[seam].has_stone() }

  // No band without stone is left without a line.
  claim every index in 0..bands.size {
    bands[index].has_stone() or any seam in result { share_a_line(bands, seam, index) }
  }

  // A line stands for the chosen band, or else for its newest drought, or else for its newest.
  claim every seam in result {
    every other in 0..bands.size {
      if other != seam and share_a_line(bands, seam, other) { hides(bands, chosen, seam, other) }
    }
  }

  // By the same rule, a line is never painted over one that should hide it.
  claim every later in 0..result.size {
    every earlier in 0..later { hides(bands, chosen, result[later], result[earlier]) }
  }

  var seams = List<Int>()
  for index, band in bands {
    invariant every seam in seams { 0 <= seam < index and not bands[seam].has_stone() }
    invariant every later in 0..seams.size {
      every earlier in 0..later {
        seams[earlier] < seams[later] and not share_a_line(bands, seams[earlier], seams[later])
      }
    }

    invariant index == 0
      or bands[index - 1].has_stone()
      or (seams.size > 0 and share_a_line(bands, seams[seams.size - 1], index - 1))
    invariant every done in 0..index {
      bands[done].has_stone() or any seam in seams { share_a_line(bands, seam, done) }
    }

    invariant every seam in seams {
      every other in 0..index {
        if other != seam and share_a_line(bands, seam, other) { hides(bands, chosen, seam, other) }
      }
    }

    if band.has_stone() { continue }

    if index == 0 or bands[index - 1].has_stone() {
      seams.push(index)
    } else if rank_of(bands, chosen, index) >= rank_of(bands, chosen, seams[seams.size - 1]) {
      seams[seams.size - 1] = index
    }
  }

  seams.sorted_by(it => (rank_of(bands, chosen, it), it))
}

fn rank_of(bands: [Band], chosen: Int, index: Int) -> Int {
  if index == chosen { 2 } else { Int(bands[index].is_dry) }
}

spec fn share_a_line(bands: [Band], one: Int, other: Int) -> Bool {
  every index in min(one, other)..=max(one, other) { not bands[index].has_stone() }
}

spec fn hides(bands: [Band], chosen: Int, one: Int, other: Int) -> Bool {
  if one == chosen or other == chosen { return one == chosen }
  if bands[one].is_dry != bands[other].is_dry { return bands[one].is_dry }

  one > other
}
