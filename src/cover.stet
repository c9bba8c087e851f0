// Keeps one step's cover alive for one pet, with the fewest boosters.
//
// A booster starts no wait and no other step depends on it, so each step's boosters can be worked
// out alone. Of two booked doses, the later is never the harder to keep alive. So it's best to give
// each booster on the last day that it can have.
import ./choices { Choices }
import ./days { Day }
import ./rules { DayCount }

// It gives cover from `day` through `until`.
pub data Dose { day: Day, until: Int }

// What a country asks of the latest dose that the pet has had when it sets off.
pub data Border { sets_off: Day, ask: Ask }
pub type Ask = cover_through(Day) | dose_since(Int)

fn Border.accepts(self, dose: Dose) -> Bool {
  match @ask {
    :cover_through(day) => dose.until >= day
    :dose_since(day) => dose.day >= day
  }
}

// `openings` has the days on which a booster can be booked.
pub data Course { lasts: DayCount, borders: List<Border>, openings: Choices }

// The dose that no booster can follow in time. Its cover runs out, unless it's too old for a border
// before that.
pub data Setback { dose: Dose, too_old_for: Size? = none }

pub type Upkeep = boosters(List<Day>) | stuck(Setback)

pub fn Course.dose_on(self, day: Day) -> Dose { Dose { day, until: day + @lasts } }

// Returns the fewest boosters that take a dose to the last border, each as late as it can be.
pub fn Course.upkeep(self, start: Dose) -> Upkeep {
  var boosters = List<Day>(), dose = start
  while @next_due(dose) is some(due) {
    next = @openings.last_until(due) else return :stuck(@setback_at(dose))
    if next <= dose.day { return :stuck(@setback_at(dose)) }
    boosters.push(next)
    dose = @dose_on(next)
  }

  :boosters(boosters)
}

// Returns the last day for the booster after this dose, or none if it needs no booster.
fn Course.next_due(self, dose: Dose) -> Int? {
  var due: Int? = none
  for border in @borders {
    if not border.accepts(dose) { due = min(due else dose.until, border.sets_off) }
  }

  due
}

// Blames the first journey that the dose won't do for.
fn Course.setback_at(self, dose: Dose) -> Setback {
  at = @borders.find_min_by(it => (it.accepts(dose), it.sets_off, it.ask is :dose_since(_)))
    else panic("a dose only needs a booster for some border")
  Setback { dose, too_old_for: if @borders[at].ask is :dose_since(_) { at } else { none } }
}

// Returns what stops each record that can't be the first dose, because its cover has lapsed or
// can't be kept up. The records are in order of date, and those that are stopped come first.
pub fn Course.record_setbacks(self, records: [Dose]) -> List<Setback> {
  var setbacks = List<Setback>()
  for at, record in records {
    setback = if records.get(at + 1) is some(next) {
      if next.day <= record.until { continue }
      Setback { dose: record }
    } else {
      @setback_after(record) else break
    }

    setbacks.grow_to(at + 1, setback)
  }

  setbacks
}

fn Course.setback_after(self, last_record: Dose) -> Setback? {
  :stuck(setback) = @upkeep(last_record) else return none

  // A booster may have given less cover than a long record that it replaced.
  runs_out = @borders.any(it => it.ask is :cover_through(_) and not it.accepts(last_record))
  if runs_out and setback.too_old_for is none and setback.dose.until < last_record.until {
    return Setback { dose: last_record }
  }

  setback
}

// A first dose that's booked by `last_day` can't be kept alive, and `setback` is as far as any
// gets.
pub data TooEarly { last_day: Day, setback: Setback }

// Returns none if any first dose that's booked before the pet first sets off can be kept alive.
pub fn Course.too_early(self) -> TooEarly? {
  deadline = @borders.map(it => it.sets_off).min() else return none
  var found: TooEarly? = none, from = Int(days.first_day)
  while @openings.first_from(from) is some(day) and day <= deadline {
    :stuck(setback) = @upkeep(@dose_on(day)) else return found
    found = TooEarly { last_day: setback.dose.day, setback }
    from = setback.dose.day + 1
  }

  found.map(it => TooEarly { ..it, last_day: days.last_day })
}
