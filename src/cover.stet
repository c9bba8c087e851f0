// Keeps one step's cover alive for one pet, with the fewest boosters.
//
// A booster starts no wait and no other step depends on it, so each step's boosters can be worked
// out alone. Of two planned doses, the later is never the harder to keep alive. So it's best to
// give each booster on the last day that it can have.
import ./choices { Choices }
import ./days { Day }
import ./rules { DayCount }

// It gives cover from `day` through `until`.
pub data Dose { day: Day, until: Int }

// What a country asks of the latest dose that the pet has had when it sets off.
pub data Border { sets_off: Day, ask: Ask }
pub type Ask = cover_through(Day) | dose_since(Int)

fn Border.accepts(self, dose: Dose) -> Bool {
  match @ask {
    :cover_through(day) => dose.until >= day
    :dose_since(day) => dose.day >= day
  }
}

// `openings` has the days on which a booster can be given.
pub data Course { lasts: DayCount, borders: List<Border>, openings: Choices }

// The course that only asks for cover today, and so has no time for a booster.
pub fn until_today(today: Day, lasts: DayCount) -> Course {
  Course {
    lasts,
    borders: [Border { sets_off: today, ask: :cover_through(today) }],
    openings: Choices {},
  }
}

// The dose that no booster can follow in time. Its cover runs out, unless it's too old for a border
// before that.
pub data Setback { dose: Dose, too_old_for: Size? = none }

pub type Upkeep = boosters(List<Day>) | stuck(Setback)

pub fn Course.dose_on(self, day: Day) -> Dose { Dose { day, until: day + @lasts } }

spec fn will_do(dose: Dose, ask: Ask) -> Bool {
  (if ask is :cover_through(day) { day <= dose.until })
    and if ask is :dose_since(day) { day <= dose.day }
}

// Whether the booster after this dose may be on this day.
spec fn Course.can_follow(self, dose: Dose, day: Day) -> Bool {
  @openings.allows(day) and dose.day < day <= dose.until and every border in @borders {
    if border.sets_off < day { will_do(dose, border.ask) }
  }
}

spec fn Course.keeps_alive(self, dose: Dose, boosters: [Day]) -> Bool {
  next = boosters.first() else return every border in @borders { will_do(dose, border.ask) }
  @can_follow(dose, next) and @keeps_alive(Dose { day: next, until: next + @lasts }, boosters[1..])
}

spec fn Course.can_keep_alive(self, dose: Dose) -> Bool {
  any boosters: List<Day> { @keeps_alive(dose, boosters) }
}

// Whether each of these boosters is on time, and `last` is the last dose.
spec fn Course.leads_to(self, last: Dose, start: Dose, boosters: [Day]) -> Bool {
  day = boosters.last() else return last == start
  sooner = boosters[..boosters.size - 1]
  previous = if sooner.last() is some(given) { @dose_on(given) } else { start }
  last == @dose_on(day) and @can_follow(previous, day) and @leads_to(previous, start, sooner)
}

proof fn then_keeps_alive(course: Course, start: Dose, boosters: [Day], last: Dose, rest: [Day]) {
  require course.leads_to(last, start, boosters), course.keeps_alive(last, rest)
  claim course.keeps_alive(start, boosters + rest)

  if boosters.last() is some(day) {
    sooner = boosters[..boosters.size - 1]
    previous = if sooner.last() is some(given) { course.dose_on(given) } else { start }
    then_keeps_alive(course, start, sooner, previous, [day] + rest)
  }
}

// The boosters that are left after a day.
spec fn after(day: Day, boosters: [Day]) -> [Day] {
  claim result.size <= boosters.size

  if boosters.first() is some(next) and next <= day { after(day, boosters[1..]) } else { boosters }
}

proof fn later_is_no_harder(course: Course, sooner: Day, later: Day, boosters: [Day]) {
  require sooner <= later, course.keeps_alive(course.dose_on(sooner), boosters)
  claim course.keeps_alive(course.dose_on(later), after(later, boosters))

  if boosters.first() is some(next) and next <= later {
    later_is_no_harder(course, next, later, boosters[1..])
  }
}

proof fn later_can_be_kept_alive(course: Course) {
  claim every sooner: Day, later: Day {
    if sooner <= later and course.can_keep_alive(course.dose_on(sooner)) {
      course.can_keep_alive(course.dose_on(later))
    }
  }

  prove every sooner: Day, later: Day, boosters: List<Day> {
    if sooner <= later and course.keeps_alive(course.dose_on(sooner), boosters) {
      course.keeps_alive(course.dose_on(later), after(later, boosters))
    }
  } by {
    if sooner <= later and course.keeps_alive(course.dose_on(sooner), boosters) {
      later_is_no_harder(course, sooner, later, boosters)
    }
  }
}

// The last day of cover that the pet has on a day, from the latest dose that it's had by then.
spec fn Course.cover_on(self, day: Int, dose: Dose, boosters: [Day]) -> Int {
  if boosters.first() is some(next) and next <= day {
    return @cover_on(day, Dose { day: next, until: next + @lasts }, boosters[1..])
  }

  dose.until
}

// The pet isn't without cover for a single day, up to any that a border asks for.
pub proof fn never_lapses(course: Course, dose: Dose, boosters: [Day], day: Day) {
  require course.keeps_alive(dose, boosters)
  require any border in course.borders { border.ask is :cover_through(last) and day <= last }
  claim day <= course.cover_on(day, dose, boosters)

  if boosters.first() is some(next) {
    never_lapses(course, course.dose_on(next), boosters[1..], day)
  }
}

// Returns the fewest boosters that take a dose to the last border, each as late as it can be.
pub fn Course.upkeep(self, start: Dose) -> Upkeep {
  claim if result is :boosters(found) { @keeps_alive(start, found) }
  claim every other: List<Day> {
    if @keeps_alive(start, other) { result is :boosters(found) and found.size <= other.size }
  }

  claim if result is :stuck(setback) {
    not @can_keep_alive(setback.dose)
      and (setback.dose == start
        or setback.dose.day > start.day and setback.dose == @dose_on(setback.dose.day))
  }

  var boosters = List<Day>(), dose = start
  while @next_due(dose) is some(due) {
    // The boosters so far are on time, and any way that works can begin with them at no extra cost.
    invariant @leads_to(dose, start, boosters)
    invariant every other: List<Day> {
      if @keeps_alive(start, other) {
        any rest: List<Day> {
          @keeps_alive(dose, rest) and boosters.size + rest.size <= other.size
        }
      }
    }

    next = @openings.last_until(due) else return :stuck(@setback_at(dose))
    if next <= dose.day { return :stuck(@setback_at(dose)) }
    prove every rest: List<Day> {
      if @keeps_alive(dose, rest) {
        rest.size > 0 and @keeps_alive(@dose_on(next), after(next, rest[1..]))
      }
    } by {
      if @keeps_alive(dose, rest) { later_is_no_harder(self, rest[0], next, rest[1..]) }
    }

    boosters.push(next)
    dose = @dose_on(next)
  }

  proof then_keeps_alive(self, start, boosters, dose, [])
  :boosters(boosters)
}

// Returns the last day for the booster after this dose, or none if it needs no booster.
fn Course.next_due(self, dose: Dose) -> Int? {
  claim (result is none) == every border in @borders { will_do(dose, border.ask) }
  claim every day: Day {
    if result is some(due) {
      @can_follow(dose, day) == (@openings.allows(day) and dose.day < day <= due)
    }
  }

  var due: Int? = none
  for border in @borders {
    if not border.accepts(dose) { due = min(due else dose.until, border.sets_off) }
  }

  due
}

// Blames the first journey that the dose won't do for.
fn Course.setback_at(self, dose: Dose) -> Setback {
  claim result.dose == dose

  at = @borders.find_min_by(it => (it.accepts(dose), it.sets_off, it.ask is :dose_since(_)))
    else panic("a dose only needs a booster for some border")
  Setback { dose, too_old_for: if @borders[at].ask is :dose_since(_) { at } else { none } }
}

// Returns what stops each record that can't be the first dose, because its cover has lapsed or
// can't be kept up. The records are in order of date, and those that are stopped come first.
pub fn Course.record_setbacks(self, records: [Dose]) -> List<Setback> {
  claim result.size <= records.size
  claim every first in 0..records.size {
    (first >= result.size)
      == (@can_keep_alive(records[records.size - 1])
        and every at in first + 1..records.size { records[at].day <= records[at - 1].until })
  }

  var setbacks = List<Setback>()
  for at, record in records {
    setback = if records.get(at + 1) is some(next) {
      if next.day <= record.until { continue }
      Setback { dose: record }
    } else {
      @setback_after(record) else break
    }

    setbacks.grow_to(at + 1, setback)
  }

  setbacks
}

fn Course.setback_after(self, last_record: Dose) -> Setback? {
  claim (result is none) == @can_keep_alive(last_record)

  :stuck(setback) = @upkeep(last_record) else return none

  // A booster may have given less cover than a long record that it replaced.
  runs_out = @borders.any(it => it.ask is :cover_through(_) and not it.accepts(last_record))
  if runs_out and setback.too_old_for is none and setback.dose.until < last_record.until {
    return Setback { dose: last_record }
  }

  setback
}

// A first dose that's given by `last_day` can't be kept alive, and `setback` is as far as any
// gets.
pub data TooEarly { last_day: Day, setback: Setback }

// Returns none if any first dose that's given before the pet first sets off can be kept alive.
pub fn Course.too_early(self) -> TooEarly? {
  claim every day: Day {
    if @openings.allows(day) and every border in @borders { day <= border.sets_off } {
      (result is some(early) and day <= early.last_day) == not @can_keep_alive(@dose_on(day))
    }
  }

  proof later_can_be_kept_alive(self)
  deadline = @borders.map(it => it.sets_off).min() else return none
  var found: TooEarly? = none, from = Int(days.first_day)
  while @openings.first_from(from) is some(day) and day <= deadline {
    invariant if found is some(early) {
      from == early.last_day + 1 and not @can_keep_alive(@dose_on(early.last_day))
    } else {
      from == days.first_day
    }

    :stuck(setback) = @upkeep(@dose_on(day)) else return found
    found = TooEarly { last_day: setback.dose.day, setback }
    from = setback.dose.day + 1
  }

  found.map(it => TooEarly { ..it, last_day: days.last_day })
}
