// Spans, lengths and weights, in words that suit their size.
import ./calendar { day, hour, minute, second, year }
import ./stone { metre }

const millimetre = metre / 1000
const micrometre = millimetre / 1000
pub const nanometre = micrometre / 1000

pub data Unit { size: Int, name: Text }

fn unit(size: Int, name: Str) -> Unit { Unit { size, name } }

const time_units: List<Unit> = [
  unit(year, "year"),
  unit(day, "day"),
  unit(hour, "hour"),
  unit(minute, "minute"),
  unit(second, "second"),
]

const length_units: List<Unit> = [
  unit(metre, "m"), unit(10 * millimetre, "cm"), unit(millimetre, "mm"), unit(micrometre, "µm"),
  unit(nanometre, "nm"), unit(1000, "pm"), unit(1, "fm"),
]

const weight_units: List<Unit> = [
  unit(1_000_000_000_000, "kg"), unit(1_000_000_000, "g"), unit(1_000_000, "mg"), unit(1000, "µg"),
]

// This gives the two largest units, as in "20 hours, 50 minutes".
pub fn span(milliseconds: Int) -> Text {
  if milliseconds < 10 * second { return "{(F64(milliseconds) / 1000.0).to_fixed(2)} seconds" }

  var parts = List<Text>(), left = milliseconds
  units = time_units.filter(it => it.size <= milliseconds)
  for it in units[..min(2, units.size)] {
    if left >= it.size { parts.push(counted(left / it.size, it.name)) }
    left %= it.size
  }

  parts.join(", ")
}

// This rounds to the largest unit, as in "21 hours".
pub fn rough_span(milliseconds: Int) -> Text {
  largest = time_units.first_where(it => it.size <= milliseconds) else return span(milliseconds)
  counted((milliseconds + largest.size / 2) / largest.size, largest.name)
}

pub fn counted(count: Int, noun: Str) -> Text {
  if count == 1 { "1 {noun}" } else { "{count.with_commas()} {noun}s" }
}

pub fn length(femtometres: Int) -> Text {
  largest = length_units.first_where(it => it.size <= femtometres) else return "0 mm"
  number = F64(femtometres) / F64(largest.size)
  places = if number < 10.0 { 2 } else if number < 100.0 { 1 } else { 0 }
  "{number.to_fixed(places)} {largest.name}"
}

pub const things: List<Unit> = [
  unit(1700 * millimetre, "a grown-up"),
  unit(metre, "a child"),
  unit(600 * millimetre, "a sheep"),
  unit(250 * millimetre, "a cat"),
  unit(80 * millimetre, "a teacup"),
  unit(20 * millimetre, "a thimble"),
  unit(7 * millimetre, "a pea"),
  unit(millimetre, "a poppy seed"),
  unit(70 * micrometre, "a hair"),
  unit(20 * micrometre, "a grain of pollen"),
  unit(3 * micrometre, "spider silk"),
  unit(500 * nanometre, "a wave of light"),
  unit(30 * nanometre, "a virus"),
  unit(2 * nanometre, "a strand of DNA"),
  unit(nanometre / 4, "an atom"),
]

// The largest everyday thing that would still fit in a gap.
pub fn largest_thing_in(gap: Int) -> Text? { things.first_where(it => it.size <= gap)?.name }

// This scales the parts so that they add up to exactly `whole`, which rounding each wouldn't.
pub fn apportion(parts: (Int, Int, Int), whole: Int) -> (Int, Int, Int) {
  require parts.0 >= 0 and parts.1 >= 0 and parts.2 >= 0 and whole >= 0
  claim parts == (0, 0, 0) or result.0 + result.1 + result.2 == whole
  claim result.0 >= 0 and result.1 >= 0 and result.2 >= 0

  total = i128(parts.0) + parts.1 + parts.2
  if total == 0 { return (0, 0, 0) }

  first = Int((i128(parts.0) * whole + total / 2) / total)
  first_two = Int(((i128(parts.0) + parts.1) * whole + total / 2) / total)
  (first, first_two - first, whole - first_two)
}

pub data Account { total: Text, ceiling: Text, floor: Text, washed: Text }

// The four figures share a unit, and the three parts add up to the total as it's printed.
pub fn account(ceiling: Int, floor: Int, washed: Int) -> Account {
  total = ceiling + floor + washed
  common = weight_units.first_where(it => it.size <= max(total, 1000)) else panic("µg always fits")
  hundredths = (total + common.size / 200) / (common.size / 100)
  parts = apportion((ceiling, floor, washed), hundredths)
  Account {
    total: in_hundredths(hundredths, common),
    ceiling: in_hundredths(parts.0, common),
    floor: in_hundredths(parts.1, common),
    washed: in_hundredths(parts.2, common),
  }
}

fn in_hundredths(count: Int, of: Unit) -> Text {
  "{(count / 100).with_commas()}.{(count % 100).zero_pad(2)} {of.name}"
}
