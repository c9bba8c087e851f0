import random

// Day 4 is a Monday. This is open on days 4, 5, 8 and 11.
fn sample() -> Choices {
  Choices {
    settled: [-10, -30],
    opens: 4,
    closes: 11,
    closed_weekdays: [:saturday, :sunday],
    blocked: [Span { first: 6, last: 7 }],
  }
}

test "the next choice skips closed days, and may be a past record" {
  found = [-99, -29, -9, 6, 9, 12].map(bound => sample().first_from(bound))
  expect found == [-30, -10, 4, 8, 11, none]
}

test "the previous choice skips closed days, and may be a past record" {
  found = [99, 10, 7, 3, -11, -31].map(bound => sample().last_until(bound))
  expect found == [11, 8, 5, -10, -30, none]
}

test "a known day is the only choice" (day: Day, other: Day) {
  expect only(day).allows(other) == (other == day)
}

test "closures and journeys of any length are passed over quickly" {
  // A test's steps are limited, to far fewer than it would take to try each day.
  var rng = random.new(each(0..4))
  for _ in 0..2000 {
    (before, after) = (-rng.below(700_000) - 1, rng.below(2_900_000) + 1)
    middle = rng.between(before + 1, after - 1)
    gap = [Span { first: middle, last: after - 1 }, Span { first: before + 1, last: middle }]
    stays = [
      Span { first: after, last: days.last_day },
      Span { first: days.first_day, last: before },
    ]
    open = Choices { opens: days.first_day, closes: days.last_day }
    for choices in [Choices { ..open, blocked: gap }, Choices { ..open, stays }] {
      expect choices.first_from(before + 1) == after and choices.last_until(after - 1) == before
    }
  }
}
