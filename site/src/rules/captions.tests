import ./adjustment { adjust }
import ./samples { in_year }

// The years are 25 apart and in no order, so droughts tie, overlap and begin just as others end.
fn year_drawn(number: u8) -> Int { 1001 + 25 * (Int(number) % 24) }

test "a drought's caption gives the year in which its own century begins" (
  others: List<u8>,
  own: u8,
) {
  (starts, reached) = (others.map(it => year_drawn(it)), year_drawn(own))
  var dry_years_due = 0
  for number in 1..=reached {
    dry_years_due = max(0, dry_years_due - 1) + 100 * starts.count(it => it == number)
  }

  var history = History { changes: starts.map(it => in_year(it, :drought)) }
  made = adjust(edit history, in_year(reached, :drought), none)
  article = if dry_years_due > 0 { "Another" } else { "A" }
  expect caption(made, history).cut('.').0
    == "{article} century of drought, from Year {(reached + dry_years_due).with_commas()}"
}
