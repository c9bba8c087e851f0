import ./choices

fn open(opens: Day, closes: Day) -> Choices { Choices { opens, closes } }

// A vaccination, and then an arrival that's 21 to 60 days later.
fn vaccination_before(arrival: Day) -> Network {
  Network {
    events: [open(0, 999), choices.only(arrival)],
    limits: [Limit { source: 0, target: 1, gap: 21 }, Limit { source: 1, target: 0, gap: -60 }],
  }
}

test "a wait gives the latest day, and an expiry the earliest" {
  expect vaccination_before(100).earliest() is some([40, 100])
  expect vaccination_before(100).latest() is some([79, 100])
}

test "the trace ends with the limit that couldn't be kept" {
  var pushes = List<Push>()
  expect vaccination_before(20).earliest_with_trace(edit pushes) is none
  expect pushes == [Push { limit: 0, source_day: 0, target_day: none }]
  expect vaccination_before(21).earliest() is some([0, 21])
}

test "a condition pushes its target later, or holds its source back" {
  condition = Condition { source: 1, after: 50, target: 0, not_before: 40 }
  late = Network { events: [open(0, 99), open(51, 99)], limits: [], conditions: [condition] }
  expect late.earliest() is some([40, 51])
  early = Network { ..late, events: [open(0, 39), open(0, 99)] }
  expect early.earliest() is some([0, 0]) and early.latest() is some([39, 50])
}

type SmallDay = Int where 0 <= it <= 5
type SmallGap = Int where -3 <= it <= 2
type Event = Int where 0 <= it <= 2

test "agrees with trying every schedule" (
  closed: List<(Event, SmallDay)>,
  gaps: List<(Event, Event, SmallGap)>,
  conditions: List<(Event, SmallDay, Event, SmallDay)>,
) {
  var network = Network { events: List.filled(3, open(0, 5)), limits: [] }
  for (event, day) in closed {
    network.events[event].blocked.push(days.Span { first: day, last: day })
  }

  for (source, target, gap) in gaps { network.limits.push(Limit { source, target, gap }) }

  for (source, after, target, not_before) in conditions {
    network.conditions.push(Condition { source, after, target, not_before })
  }

  var valid = List<List<Day>>()
  for number in 0..216 {
    schedule: List<Day> = [number / 36, number / 6 % 6, number % 6]
    is_open = not closed.any(((event, day)) => schedule[event] == day)
    if conditions.any(((a, after, b, least)) => schedule[a] > after and schedule[b] < least) {
      continue
    }

    if is_open and gaps.all(((source, target, gap)) => schedule[target] - schedule[source] >= gap) {
      valid.push(schedule)
    }
  }

  expect network.earliest() == valid.first()
  expect network.latest() == valid.last()
}
