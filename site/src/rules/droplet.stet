// Where the water is at one moment. The cave, the lens and the enlarged drop all draw this.
import ./calendar { hour, second }
import ./cave { Cave }

const fall_time = 640

// `ripeness` and `fallen` each go from 0 to 1.
pub type Droplet = dry | in_cup | streaming | swelling(ripeness: F64) | falling(fallen: F64) | ended

// Single drops blur into a stream until `step`, the time in one notch, is short enough to follow
// them.
pub fn droplet_in(cave: Cave, step: Int) -> Droplet {
  if cave.has_met() { return :ended }
  if cave.is_dry() { return :dry }
  if cave.stone.drops_owed > 0 { return :in_cup }
  if step > 4 * second { return :streaming }

  lands_in = (hour - cave.stone.swell).ceil_div(cave.drops_an_hour())

  // A drop can't have let go before the last drought ended.
  fall = min(fall_time, cave.time + lands_in - cave.dry_until)
  if lands_in > fall { return :swelling(F64(cave.stone.swell) / F64(hour)) }

  :falling((1.0 - F64(lands_in) / F64(fall)).powi(2))
}
