// What one drop carries, and where it leaves it. Lime is counted in whole nanograms, so that none
// is lost to rounding.
import ./hill { Land }

pub type Drip = Int where 30 <= it <= 600         // This is in drops an hour.
pub type Hardness = Int where 220 <= it <= 500    // This is in milligrams of lime a litre.
pub type Staleness = Int where 400 <= it <= 3000  // This is in parts of CO₂ a million.

pub type Nanograms = Int where it >= 0

pub data Dials { drip: Drip = 120, lime: Hardness = 320, air: Staleness = 1250 }

// A drop is a tenth of a millilitre, so a milligram in a litre is 100 nanograms in a drop.
const nanograms_a_drop = 100

pub type Drop {
  pub readonly lime: Nanograms,
  pub readonly ceiling: Nanograms,
  pub readonly floor: Nanograms,
  pub readonly washed: Nanograms,
}
  claim @lime == @ceiling + @floor + @washed
  // Every drop that falls brings both points closer.
  claim @ceiling > 0 and @floor > 0

pub fn Drop.milligrams_a_litre(self) -> F64 { F64(@lime) / F64(nanograms_a_drop) }

spec fn Drop.stone(self) -> Int { @ceiling + @floor }

pub fn drops_an_hour(dials: Dials, land: Land) -> Int {
  claim 21 <= result <= 720
  claim 100 * result <= dials.drip * land.water < 100 * (result + 1)

  dials.drip * land.water / 100
}

pub fn drop_under(dials: Dials, land: Land) -> Drop {
  claim result.lime == dials.lime * land.lime

  // As the small print says, water holds on to 55 mg a litre, and 1 mg more for every 50 ppm. At
  // 120 drops an hour, a drop leaves half of the rest, and a fifth of that stays above.
  spec held = 5500 + 100 * dials.air / 50
  claim result.washed >= held
  claim if drops_an_hour(dials, land) == 120 {
    result.stone() == (result.lime - held) / 2 and 0 <= result.stone() / 5 - result.ceiling <= 1
  }

  lime = dials.lime * nanograms_a_drop * land.lime / 100
  spare = lime - kept_dissolved(dials.air)
  rate = drops_an_hour(dials, land)

  // A slow drop has time to leave more of its spare lime, and leaves more of that where it hangs.
  stone = spare * 120 / (120 + rate)
  ceiling = stone / 10 + stone * 18 / (60 + rate)
  Drop { lime, ceiling, floor: stone - ceiling, washed: lime - stone }
}

// The staler the air, the less gas a drop gives off, and the more lime it holds on to.
fn kept_dissolved(air: Staleness) -> Nanograms { 55 * nanograms_a_drop + 2 * air }

// A slower drip, harder water or fresher air never has a drop leave less stone, or less above.
pub proof fn each_slider_leans_one_way(usual: Dials, kinder: Dials, land: Land) {
  require kinder.drip <= usual.drip and kinder.lime >= usual.lime and kinder.air <= usual.air
  claim drop_under(kinder, land).stone() >= drop_under(usual, land).stone()
  claim drop_under(kinder, land).ceiling >= drop_under(usual, land).ceiling

  (less, more) = (drop_under(usual, land), drop_under(kinder, land))
  (fast, slow) = (drops_an_hour(usual, land), drops_an_hour(kinder, land))
  (little, much) = (less.lime - kept_dissolved(usual.air), more.lime - kept_dissolved(kinder.air))
  a_share_grows(little * 120, much * 120, 120 + fast, 120 + slow)
  a_share_grows(less.stone() * 18, more.stone() * 18, 60 + fast, 60 + slow)
}

proof fn a_share_grows(little: Int, much: Int, many: Int, few: Int) {
  require 0 <= little <= much and 0 < few <= many
  claim little / many <= much / few
}
