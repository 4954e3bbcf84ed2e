// The bands that the reader numbers. A cave's layers are cut at every act and every century, so a
// band joins those that nothing really divides.
import ./calendar { Time, century }
import ./cave { Layer }
import ./chemistry { Dials }
import ./hill { Land }
import ./history { Change, History }
import ./slow_bands { SlowBand, bands_at }
import ./slow_cave { SlowCave, SlowLayer }
import ./slow_stone { Amount, SlowStone }
import ./stone { Stone }
import ./story { made_at, story_at, with_changes }

part bands_proofs
part joining_proofs

// It has the millisecond `from`, and not `until`. Its land and dials are those that it began under,
// and `before` and `after` are the stone at its two ends.
pub data Band {
  from: Time,
  until: Time,
  land: Land,
  dials: Dials,
  is_dry: Bool,
  before: Stone,
  after: Stone,
}

pub fn Band.gain(self) -> Stone {
  claim every amount: Amount { amount.of(result.slow()) == @gained(amount) }

  @after.since(@before)
}

// A wet band has none either, if it's over before a drop falls or a cup catches them all.
pub fn Band.has_stone(self) -> Bool { @after.drops_fallen > @before.drops_fallen }

pub fn bands_of(layers: [Layer]) -> List<Band> {
  claim result.map(it => it.slow()) == joined(layers.map(it => it.slow()))

  var bands = List<Band>()
  for layer in layers { add(edit bands, layer) }

  bands
}

fn add(edit bands: List<Band>, layer: Layer) {
  claim bands.map(it => it.slow()) == with_layer((old bands).map(it => it.slow()), layer.slow())

  if bands.last() is some(newest) and runs_on(newest, layer) {
    bands[bands.size - 1] = Band { ..newest, until: layer.until, after: layer.stone }
    return
  }

  bands.push(Band {
    from: bands.last()?.until else 0,
    until: layer.until,
    land: layer.land,
    dials: layer.dials,
    is_dry: layer.is_dry,
    before: bands.last()?.after else Stone(),
    after: layer.stone,
  })
}

fn runs_on(band: Band, next: Layer) -> Bool {
  if band.is_dry or next.is_dry { return band.is_dry and next.is_dry }

  band.dials == next.dials and band.until % century != 0
}

// The place of the band that has the held millisecond, or else of the newest.
pub fn chosen_in(bands: [Band], held: Time?) -> Int? {
  claim (result is none) == bands.is_empty()
  claim if result is some(index) {
    if held is some(time) and bands.any(it => it.from <= time < it.until) {
      bands[index].from <= time < bands[index].until
    } else {
      index == bands.size - 1
    }
  }

  if bands.is_empty() { return none }
  if held is some(time) and bands.find_where(it => it.from <= time < it.until) is some(index) {
    return index
  }

  bands.size - 1
}

// What choosing a band holds on to. Choosing the newest lets go.
pub fn hold_on(bands: [Band], index: Int) -> Time? {
  claim (result is none) == (index == bands.size - 1)
  claim result is none or result == bands[index].from

  if index == bands.size - 1 { none } else { bands[index].from }
}
