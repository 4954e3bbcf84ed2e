// The cave's clock. It counts milliseconds from the start of the year 1, and has no leap years.

pub const second = 1000
pub const minute = 60 * second
pub const hour = 60 * minute
pub const day = 24 * hour
pub const year = 365 * day
pub const century = 100 * year

pub type Time = Int where it >= 0

table Month | title: Str  | days: Int {
  january   | "January"   | 31
  february  | "February"  | 28
  march     | "March"     | 31
  april     | "April"     | 30
  may       | "May"       | 31
  june      | "June"      | 30
  july      | "July"      | 31
  august    | "August"    | 31
  september | "September" | 30
  october   | "October"   | 31
  november  | "November"  | 30
  december  | "December"  | 31
}

pub fn year_of(time: Time) -> Int { time / year + 1 }

pub fn year_name(time: Time) -> Text { "Year {year_of(time).with_commas()}" }

pub fn day_name(time: Time) -> Text {
  var days = time % year / day
  for month in Month.all {
    if days < month.days { return "{days + 1} {month.title}" }
    days -= month.days
  }

  panic("the months don't fill the year")
}

pub fn clock_face(time: Time) -> Text {
  (hours, minutes, seconds) = (time % day / hour, time % hour / minute, time % minute / second)
  "{hours.zero_pad(2)}:{minutes.zero_pad(2)}:{seconds.zero_pad(2)}"
}
