// The moment that the visitor last moved to, in any tab. It isn't a slot, since a tab that's open
// has no use for another's place.
import ./rules/calendar { Time }

const key = "place"

pub fn recall() -> Time? { time_in(try Storage.get(:local, key)) }

fn time_in(text: Str) -> Time? { Time.of(try text.to_int()) }
