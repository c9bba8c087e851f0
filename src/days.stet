// Days of the calendar, as numbers that can be added and compared.
import time
import zone

// The number of days since 1970-01-01.
pub type Day = time.DayNumber

pub const first_day: Day = -719_528  // 0000-01-01
pub const last_day: Day = 2_932_896  // 9999-12-31

// Both ends are included. It's empty if `last` is before `first`.
pub data Span { first: Int, last: Int }

pub fn Span.has(self, day: Int) -> Bool { @first <= day <= @last }

pub fn Span.without(self, day: Day) -> List<Span> {
  if not @has(day) { return [self] }
  [Span { first: @first, last: day - 1 }, Span { first: day + 1, last: @last }]
}

pub type Weekday = monday | tuesday | wednesday | thursday | friday | saturday | sunday

pub fn weekday(day: Day) -> Weekday {
  Weekday.all[(day + 3).floor_mod(7)]  // Day 0 was a Thursday.
}

// Reads a date such as 2027-03-01.
pub fn parse(text: Str) -> Day? { (try time.Date.parse(text)).day_number() }

// Writes a day as in "Mon 2027-03-01".
pub fn show(day: Day) -> Text {
  zone.format("%a %Y-%m-%d", time.Date.from_day_number(day).start_of_day())
}

expect parse("0000-01-01") == first_day and parse("9999-12-31") == last_day
expect parse("2027-02-29") is none
expect parse("2027-01-08").map(day => show(day)) == "Fri 2027-01-08"

test "weekdays agree with the calendar" (day: Day) {
  expect Int(weekday(day)) + 1 == time.Date.from_day_number(day).weekday()
}
