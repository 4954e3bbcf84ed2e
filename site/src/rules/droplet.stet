// Where the water is at one moment. The cave, the lens and the enlarged drop all draw this.
import ./calendar { Time, hour, second }
import ./cave { Cave }
import ./chemistry
import ./history { History }
import ./story { made_at, story_at }

const fall_time = 640

// `ripeness` and `fallen` each go from 0 to 1.
pub type Droplet = dry | in_cup | streaming | swelling(ripeness: F64) | falling(fallen: F64) | ended

// Single drops blur into a stream until `step`, the time in one notch, is short enough to follow
// them.
pub fn droplet_in(cave: Cave, step: Int) -> Droplet {
  if cave.has_met() { return :ended }
  if cave.is_dry() { return :dry }
  if cave.stone.drops_owed > 0 { return :in_cup }
  if step > 4 * second { return :streaming }

  lands_in = (hour - cave.stone.swell).ceil_div(cave.drops_an_hour())

  // A drop can't have let go before the last drought ended.
  fall = min(fall_time, cave.time + lands_in - cave.dry_until)
  if lands_in > fall { return :swelling(F64(cave.stone.swell) / F64(hour)) }

  :falling((1.0 - F64(lands_in) / F64(fall)).powi(2))
}

// The nanograms that go to the ceiling, to the floor and away.
pub fn shares_of(cave: Cave, droplet: Droplet) -> (Int, Int, Int) {
  // The hill may have changed just as the last drop landed, so that one goes by its own layer.
  land = if droplet == :ended and cave.layers.last() is some(layer) {
    layer.land
  } else {
    cave.land()
  }

  drop = chemistry.drop_under(cave.dials, land)
  match droplet {
    :dry => (0, 0, 0)
    :in_cup => (0, 0, drop.lime)
    else => (drop.ceiling, drop.floor, drop.washed)
  }
}

// The enlarged drop shows just what the ledger gains as that drop lands, and goes on showing the
// last.
pub proof fn the_drop_is_shown_as_it_lands(history: History, time: Time, step: Int) {
  require time > 0

  spec before = history.cave_at(time - 1)
  spec after = history.cave_at(time)
  spec gained = (
    after.stone.ceiling - before.stone.ceiling,
    after.stone.floor - before.stone.floor,
    after.stone.washed - before.stone.washed,
  )
  spec landing = shares_of(before, droplet_in(before, step))
  spec landed = shares_of(after, droplet_in(after, step))
  claim if gained != (0, 0, 0) { landing == gained }
  claim if after.has_met() and not before.has_met() { landed == gained }

  changes = history.changes
  story.the_clock_is_right(changes, time - 1)
  story.changes_take_no_time(story_at(changes, time - 1).tick(), made_at(changes, time))
}
