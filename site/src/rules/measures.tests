import ./chemistry { Dials }

expect span(4111 * year + 179 * day + 5 * hour) == "4,111 years, 179 days"
expect span(year + 3 * hour) == "1 year"
expect span(20 * hour + 50 * minute) == "20 hours, 50 minutes"
expect span(59_999) == "59 seconds"
expect span(640) == "0.64 seconds"
expect rough_span(20 * hour + 50 * minute) == "21 hours"
expect rough_span(200) == "0.20 seconds"

expect length(2 * metre) == "2.00 m"
expect length(metre / 8) == "12.5 cm"
expect length(211_200) == "211 pm"
expect length(0) == "0 mm"

expect largest_thing_in(metre) == "a child"
expect largest_thing_in(metre - 1) == "a sheep"
expect largest_thing_in(100_000) is none

expect round_drop(0, 0, 0).account().total == "0.00 µg"

// Rounded one by one, these would be 1.00 g each, under a total of 3.01 g.
expect round_drop(1_004_000_000, 1_004_000_000, 1_004_000_000).account()
  == Account { total: "3.01 g", ceiling: "1.00 g", floor: "1.01 g", washed: "1.00 g" }

// Of this one drop's 30,400 ng, 1,916 stay above, 8,265 settle below and 20,219 wash away.
test "in the ledger a half goes up, even if the total is then a hundredth over" {
  var lime = Stone()
  _ = lime.drip(chemistry.drop_under(Dials {}, :pasture), 1, hour)
  expect round_ledger(lime).account()
    == Account { total: "30.41 µg", ceiling: "1.92 µg", floor: "8.27 µg", washed: "20.22 µg" }
}

// `halvings` reaches every unit, down to single milliseconds.
test "a printed span reads back as within a third of the true one" (number: u32, halvings: u8) {
  milliseconds = ((Int(number) + 1) * 997) >> (halvings % 43)
  for text in [span(milliseconds), rough_span(milliseconds)] {
    expect milliseconds_in(text).is_near(F64(milliseconds), F64(milliseconds) * 0.334)
  }
}

fn milliseconds_in(text: Str) -> F64 {
  var total = 0.0
  for piece in text.split_text(", ") {
    (count, noun) = piece.cut(' ')
    named = time_units.first_where(it => noun?.starts_with(it.name) == true) else panic("no unit")
    total += (count.replace(",", "").to_float() else panic("no number")) * F64(named.size)
  }

  total
}
