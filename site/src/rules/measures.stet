// Spans, lengths and weights, in words that suit their size.
import ./calendar { day, hour, minute, second, year }
import ./stone { Stone, metre }

const millimetre = metre / 1000
const micrometre = millimetre / 1000
pub const nanometre = micrometre / 1000

pub data Unit { size: Int, name: Text }

fn unit(size: Int, name: Str) -> Unit { Unit { size, name } }

const time_units: List<Unit> = [
  unit(year, "year"),
  unit(day, "day"),
  unit(hour, "hour"),
  unit(minute, "minute"),
  unit(second, "second"),
]

const length_units: List<Unit> = [
  unit(metre, "m"), unit(10 * millimetre, "cm"), unit(millimetre, "mm"), unit(micrometre, "µm"),
  unit(nanometre, "nm"), unit(1000, "pm"), unit(1, "fm"),
]

const weight_units: List<Unit> = [
  unit(1_000_000_000_000, "kg"), unit(1_000_000_000, "g"), unit(1_000_000, "mg"), unit(1000, "µg"),
]

// This gives the two largest units, as in "20 hours, 50 minutes".
pub fn span(milliseconds: Int) -> Text {
  if milliseconds < 10 * second {
    places = if 0 < milliseconds < 10 { 3 } else { 2 }
    return "{(F64(milliseconds) / 1000.0).to_fixed(places)} seconds"
  }

  var parts = List<Text>(), left = milliseconds
  units = time_units.filter(it => it.size <= milliseconds)
  for it in units[..min(2, units.size)] {
    if left >= it.size { parts.push(counted(left / it.size, it.name)) }
    left %= it.size
  }

  parts.join(", ")
}

// This rounds to the largest unit, as in "21 hours".
pub fn rough_span(milliseconds: Int) -> Text {
  largest = time_units.first_where(it => it.size <= milliseconds) else return span(milliseconds)
  counted((milliseconds + largest.size / 2) / largest.size, largest.name)
}

pub fn counted(count: Int, noun: Str) -> Text {
  if count == 1 { "1 {noun}" } else { "{count.with_commas()} {noun}s" }
}

pub fn length(femtometres: Int) -> Text {
  largest = length_units.first_where(it => it.size <= femtometres) else return "0 mm"
  number = F64(femtometres) / F64(largest.size)
  places = if number < 10.0 { 2 } else if number < 100.0 { 1 } else { 0 }
  "{number.to_fixed(places)} {largest.name}"
}

pub const things: List<Unit> = [
  unit(1700 * millimetre, "a grown-up"),
  unit(metre, "a child"),
  unit(600 * millimetre, "a sheep"),
  unit(250 * millimetre, "a cat"),
  unit(80 * millimetre, "a teacup"),
  unit(20 * millimetre, "a thimble"),
  unit(7 * millimetre, "a pea"),
  unit(millimetre, "a poppy seed"),
  unit(70 * micrometre, "a hair"),
  unit(20 * micrometre, "a grain of pollen"),
  unit(3 * micrometre, "spider silk"),
  unit(500 * nanometre, "a wave of light"),
  unit(30 * nanometre, "a virus"),
  unit(2 * nanometre, "a strand of DNA"),
  unit(nanometre / 4, "an atom"),
]

// The largest everyday thing that would still fit in a gap.
pub fn largest_thing_in(gap: Int) -> Text? { things.first_where(it => it.size <= gap)?.name }

// This scales the parts so that they add up to exactly `whole`, which rounding each wouldn't.
pub fn apportion(parts: (Int, Int, Int), whole: Int) -> (Int, Int, Int) {
  require parts.0 >= 0 and parts.1 >= 0 and parts.2 >= 0 and whole >= 0
  claim parts == (0, 0, 0) or result.0 + result.1 + result.2 == whole
  claim result.0 >= 0 and result.1 >= 0 and result.2 >= 0

  spec all = parts.0 + parts.1 + parts.2
  claim is_within_one(result.0, parts.0 * whole, all)
  claim is_within_one(result.1, parts.1 * whole, all)
  claim is_within_one(result.2, parts.2 * whole, all)

  total = i128(parts.0) + parts.1 + parts.2
  if total == 0 { return (0, 0, 0) }

  first = Int((i128(parts.0) * whole + total / 2) / total)
  first_two = Int(((i128(parts.0) + parts.1) * whole + total / 2) / total)
  (first, first_two - first, whole - first_two)
}

spec fn is_within_one(number: Int, numerator: Int, denominator: Int) -> Bool {
  (number - 1) * denominator <= numerator <= (number + 1) * denominator
}

// Where some lime went, in hundredths of a shared unit.
pub data Rounded { unit: Unit, ceiling: Int, floor: Int, washed: Int }

// The total is never rounded by itself, so the three parts add up to it as they're printed.
fn Rounded.total(self) -> Int { @ceiling + @floor + @washed }

// A drop's total is its true weight to the nearest hundredth, and the parts give way to fit it.
pub fn round_drop(ceiling: Int, floor: Int, washed: Int) -> Rounded {
  spec lime = ceiling + floor + washed
  claim is_unit_for(lime, result.unit) and is_nearest(result.total(), result.unit, lime)
  claim is_within_one(result.ceiling, ceiling * result.total(), lime)
  claim is_within_one(result.floor, floor * result.total(), lime)
  claim is_within_one(result.washed, washed * result.total(), lime)

  total = ceiling + floor + washed
  common = weight_unit(total)
  parts = apportion((ceiling, floor, washed), nearest_hundredths(total, common))
  Rounded { unit: common, ceiling: parts.0, floor: parts.1, washed: parts.2 }
}

// Each part is rounded by itself, since one that gave way to the others could fall as they grew.
pub fn round_ledger(lime: Stone) -> Rounded {
  claim is_unit_for(lime.arrived, result.unit)
  claim is_nearest(result.ceiling, result.unit, lime.ceiling)
  claim is_nearest(result.floor, result.unit, lime.floor)
  claim is_nearest(result.washed, result.unit, lime.washed)
  claim any slip in -1..=1 { is_nearest(result.total() + slip, result.unit, lime.arrived) }

  common = weight_unit(lime.arrived)
  Rounded {
    unit: common,
    ceiling: nearest_hundredths(lime.ceiling, common),
    floor: nearest_hundredths(lime.floor, common),
    washed: nearest_hundredths(lime.washed, common),
  }
}

spec fn is_unit_for(nanograms: Int, of: Unit) -> Bool {
  if nanograms >= 1_000_000_000_000 { return of.size == 1_000_000_000_000 and of.name == "kg" }
  if nanograms >= 1_000_000_000 { return of.size == 1_000_000_000 and of.name == "g" }
  if nanograms >= 1_000_000 { return of.size == 1_000_000 and of.name == "mg" }

  of.size == 1000 and of.name == "µg"
}

// The weight is within half a hundredth of the figure, and an exact half has gone up.
spec fn is_nearest(hundredths: Int, of: Unit, nanograms: Int) -> Bool {
  (2 * hundredths - 1) * of.size <= 200 * nanograms < (2 * hundredths + 1) * of.size
}

// While its unit stays the same, the ledger never shows a loss that didn't happen.
pub proof fn no_figure_falls(earlier: Stone, later: Stone) {
  require later.has_all_of(earlier)

  spec before = round_ledger(earlier)
  spec after = round_ledger(later)
  claim if before.unit == after.unit {
    before.ceiling <= after.ceiling
      and before.floor <= after.floor
      and before.washed <= after.washed
      and before.total() <= after.total()
  }
}

fn weight_unit(nanograms: Int) -> Unit {
  weight_units.first_where(it => it.size <= max(nanograms, 1000)) else panic("µg always fits")
}

fn nearest_hundredths(nanograms: Int, of: Unit) -> Int {
  (nanograms + of.size / 200) / (of.size / 100)
}

pub data Account { total: Text, ceiling: Text, floor: Text, washed: Text }

pub fn Rounded.account(self) -> Account {
  Account {
    total: in_hundredths(@total(), @unit),
    ceiling: in_hundredths(@ceiling, @unit),
    floor: in_hundredths(@floor, @unit),
    washed: in_hundredths(@washed, @unit),
  }
}

fn in_hundredths(count: Int, of: Unit) -> Text {
  "{(count / 100).with_commas()}.{(count % 100).zero_pad(2)} {of.name}"
}
