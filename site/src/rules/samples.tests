// What the tests of the rules share with those of the page.
import ./calendar { Time, year }
import ./cave { Act }
import ./history { Change }

// The sliders' settings that bring the meeting latest, and those that bring it soonest.
pub const slowest: List<Act> = [:drip(30), :lime(220), :air(3000)]
pub const fastest: List<Act> = [:drip(600), :lime(500), :air(400)]

pub fn in_year(number: Int, act: Act) -> Change { Change { at: (number - 1) * year, act } }

pub fn all_at(at: Time, acts: [Act]) -> List<Change> { acts.map(act => Change { at, act }) }

// Reads "1,234.50 kg" as 123,450.
pub fn hundredths_in(weight: Str) -> Int {
  weight.cut(' ').0.replace(",", "").replace(".", "").to_int() else panic("{weight} isn't a weight")
}
