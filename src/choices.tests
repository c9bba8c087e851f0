// Day 4 is a Monday. This is open on days 4, 5, 8 and 11.
fn sample() -> Choices {
  Choices {
    settled: [-10, -30],
    opens: 4,
    closes: 11,
    closed_weekdays: [:saturday, :sunday],
    blocked: [Span { first: 6, last: 7 }],
  }
}

test "the next choice skips closed days, and may be a past record" {
  found = [-99, -29, -9, 6, 9, 12].map(bound => sample().first_from(bound))
  expect found == [-30, -10, 4, 8, 11, none]
}

test "the previous choice skips closed days, and may be a past record" {
  found = [99, 10, 7, 3, -11, -31].map(bound => sample().last_until(bound))
  expect found == [11, 8, 5, -10, -30, none]
}

test "a known day is the only choice" (day: Day, other: Day) {
  expect only(day).allows(other) == (other == day)
}
