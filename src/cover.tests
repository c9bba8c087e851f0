import ./days { Span }

// Today is day 0. A dose lasts 10 days, and the pet sets off on day 30 and lands on day 32.
fn course(closed: [Span] = [], more: [Border] = []) -> Course {
  Course {
    lasts: 10,
    borders: [Border { sets_off: 30, ask: :cover_through(32) }] + more,
    openings: Choices { opens: 0, closes: 30, blocked: closed },
  }
}

fn dose(day: Day, until: Int) -> Dose { Dose { day, until } }

test "each booster is on the last day of cover, or the last before setting off" {
  expect course().upkeep(dose(-9, 1)) == :boosters([1, 11, 21, 30])
  expect course().upkeep(dose(-9, 2)) == :boosters([2, 12, 22])
  expect course().upkeep(dose(-9, 32)) == :boosters([])
}

test "a maximum calls for a booster while cover still runs, which replaces the longer cover" {
  recent = Border { sets_off: 5, ask: :dose_since(3) }
  expect course(more: [recent]).upkeep(dose(-9, 99)) == :boosters([5, 15, 25])
  expect course([Span { first: 3, last: 5 }], [recent]).upkeep(dose(-9, 99))
    == :stuck(Setback { dose: dose(2, 12), too_old_for: 1 })
}

test "a record is lost with the last day that its cover can reach" {
  records = [dose(-40, 99), dose(-35, -25), dose(-24, -14), dose(-14, 2)]
  expect course().record_setbacks(records).map(it => it.dose.until) == [-25, -25]
  expect course([Span { first: 8, last: 17 }]).record_setbacks(records).map(it => it.dose.until)
    == [-25, -25, 17, 17]
  expect course([Span { first: 1, last: 30 }]).record_setbacks([dose(-9, 31)])
    == [Setback { dose: dose(-9, 31) }]
}

test "a record from today whose cover ends today can't have a booster" {
  expect course().upkeep(dose(0, 0)) == :stuck(Setback { dose: dose(0, 0) })
}

test "a first dose has to wait until after a closure that its cover wouldn't span" {
  expect course([Span { first: 8, last: 16 }]).too_early() is none
  expect course([Span { first: 8, last: 17 }]).too_early()
    == TooEarly { last_day: 7, setback: Setback { dose: dose(7, 17) } }
  expect course([Span { first: 22, last: 30 }]).too_early()
    == TooEarly { last_day: days.last_day, setback: Setback { dose: dose(21, 31) } }
}
