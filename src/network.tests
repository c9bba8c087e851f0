import ./choices

fn open(opens: Day, closes: Day) -> Choices { Choices { opens, closes } }

// A vaccination, and then an arrival that's 21 to 60 days later.
fn vaccination_before(arrival: Day) -> Network {
  Network {
    events: [open(0, 999), choices.only(arrival)],
    limits: [Limit { source: 0, target: 1, gap: 21 }, Limit { source: 1, target: 0, gap: -60 }],
  }
}

test "a wait gives the latest day, and an expiry the earliest" {
  expect vaccination_before(100).earliest() is some([40, 100])
  expect vaccination_before(100).latest() is some([79, 100])
}

test "the trace ends with the limit that couldn't be kept" {
  var pushes = List<Push>()
  expect vaccination_before(20).earliest_with_trace(edit pushes) is none
  expect pushes == [Push { limit: 0, source_day: 0, target_day: none }]
  expect vaccination_before(21).earliest() is some([0, 21])
}

test "a condition pushes its target later, or holds its source back" {
  condition = Condition { source: 1, after: 50, target: 0, not_before: 40 }
  late = Network { events: [open(0, 99), open(51, 99)], limits: [], conditions: [condition] }
  expect late.earliest() is some([40, 51])
  early = Network { ..late, events: [open(0, 39), open(0, 99)] }
  expect early.earliest() is some([0, 0]) and early.latest() is some([39, 50])
}

type SmallDay = Int where 0 <= it <= 5
type SmallGap = Int where -3 <= it <= 2
type Event = Int where 0 <= it <= 2

test "agrees with trying every schedule" (
  closed: List<(Event, SmallDay)>,
  gaps: List<(Event, Event, SmallGap)>,
  conditions: List<(Event, SmallDay, Event, SmallDay)>,
) {
  var network = Network { events: List.filled(3, open(0, 5)), limits: [] }
  for (event, day) in closed {
    network.events[event].blocked.push(days.Span { first: day, last: day })
  }

  for (source, target, gap) in gaps { network.limits.push(Limit { source, target, gap }) }

  for (source, after, target, not_before) in conditions {
    network.conditions.push(Condition { source, after, target, not_before })
  }

  var valid = List<List<Day>>()
  for number in 0..216 {
    schedule: List<Day> = [number / 36, number / 6 % 6, number % 6]
    is_open = not closed.any(((event, day)) => schedule[event] == day)
    if conditions.any(((a, after, b, least)) => schedule[a] > after and schedule[b] < least) {
      continue
    }

    if is_open and gaps.all(((source, target, gap)) => schedule[target] - schedule[source] >= gap) {
      valid.push(schedule)
    }
  }

  expect network.earliest() == valid.first()
  expect network.latest() == valid.last()
}

test "a narrowing is kept if it leaves a schedule, and otherwise changes nothing" {
  (fitting, too_much): (Narrowing, Narrowing) = each(
    (Narrowing.on_day(0, 79), Narrowing.on_day(0, 80)),
    (
      Narrowing.off_days([0, 1], [Span { first: 0, last: 78 }, Span { first: 100, last: 100 }]),
      Narrowing.off_days([0, 1], [Span { first: 0, last: 79 }]),
    ),
    (
      Narrowing.limited([Limit { source: 1, target: 0, gap: -21 }]),
      Narrowing.limited([Limit { source: 1, target: 0, gap: -20 }]),
    ),
  )
  var network = vaccination_before(100)
  expect network.narrow_if_possible(too_much) is none
  expect network.earliest_with(fitting) is some([79, 100])
  expect network == vaccination_before(100)
  expect network.narrow_if_possible(fitting) is some([79, 100])
  expect network.earliest() is some([79, 100])
}
