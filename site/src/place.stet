// The moment that the visitor last moved to, in any tab. It isn't a slot, since a tab that's open
// has no use for another's place.
import ./rules/calendar { Time }

const key = "place"

pub fn recall() -> Time? { time_in(try Storage.get(:local, key)) }

// If the browser won't keep it, the visitor isn't told.
pub fn remember(time: Time) {
  // It writes the place and nothing else, so it can't touch history.
  claim before Storage.set(_, written, _) { written == "place" }
  claim never uses Storage.set except [Storage.set]

  // What it writes is read back as that very millisecond.
  claim Storage.set called
  claim before Storage.set(area, _, text) {
    area == :local and text is some(digits) and time_in(digits) == time
  }

  _ = Storage.set(:local, key, "{time}")
}

fn time_in(text: Str) -> Time? { Time.of(try text.to_int()) }
