// Whether the reader is open, and which band it's about.
import ../rules/bands { Band, chosen_in, hold_on, bands_of }
import ../rules/calendar { Time }
import ../visit

pub var is_open = false

// The millisecond whose band the reader is about. If there's none, it follows the newest.
var held: Time? = none

// Nothing is worked out for the reader while it's closed.
pub live bands: List<Band> = if @is_open { bands_of(visit.cave.layers) } else { [] }
pub live chosen = chosen_in(@bands, @held)

pub fn start() { @is_open = true }

pub fn stop() {
  @is_open = false
  @held = none
}

pub fn choose(index: Int) { @held = hold_on(@bands, index) }

// Whatever can take the moment back has to call this. It lets go for good, so the reader goes on
// following the newest when time moves forward again.
pub fn let_go_if_not_yet_grown() {
  if @held is some(held) and visit.cave.time <= held { @held = none }
}
