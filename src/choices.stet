// The days on which one event could fall, before any waiting period or expiry is considered.
import ./days { Day, Span, Weekday }

pub data Choices {
  // Days that are allowed whatever the other fields say, such as those of a step's past records.
  settled: List<Day> = [],

  // It can also be booked from `opens` to `closes`, during a stay, unless it's closed or blocked.
  opens: Day = days.last_day,
  closes: Day = days.first_day,
  stays: List<Span> = [Span { first: days.first_day, last: days.last_day }],
  closed_weekdays: List<Weekday> = [],
  blocked: List<Span> = [],
}

// The choices for an event whose day is already known, such as a flight.
pub fn only(day: Day) -> Choices { Choices { settled: [day] } }

// Leaves only the settled days.
pub fn Choices.close_bookings(edit self) {
  @opens = days.last_day
  @closes = days.first_day
}

pub fn Choices.can_book(self, day: Day) -> Bool {
  @opens <= day <= @closes
    and @stays.any(span => span.has(day))
    and not @closed_weekdays.has(days.weekday(day))
    and not @blocked.any(span => span.has(day))
}

pub fn Choices.allows(self, day: Day) -> Bool { @settled.has(day) or @can_book(day) }

// Returns the first allowed day that isn't before `bound`.
pub fn Choices.first_from(self, bound: Int) -> Day? {
  claim if result is some(found) { found >= bound and @allows(found) }
  claim every day: Day {
    if day >= bound and @allows(day) { result is some(found) and found <= day }
  }

  var best = @first_bookable(bound)
  for day in @settled {
    if day >= bound and (best is none or best is some(found) and day < found) { best = day }
  }

  best
}

// Returns the last allowed day that isn't after `bound`.
pub fn Choices.last_until(self, bound: Int) -> Day? {
  claim if result is some(found) { found <= bound and @allows(found) }
  claim every day: Day {
    if day <= bound and @allows(day) { result is some(found) and found >= day }
  }

  var best = @last_bookable(bound)
  for day in @settled {
    if day <= bound and (best is none or best is some(found) and day > found) { best = day }
  }

  best
}

fn Choices.first_bookable(self, bound: Int) -> Day? {
  claim if result is some(found) { found >= bound and @can_book(found) }
  claim every day: Day {
    if day >= bound and @can_book(day) { result is some(found) and found <= day }
  }

  for day in max(bound, @opens)..@closes + 1 {
    if @can_book(day) { return day }
  }

  none
}

fn Choices.last_bookable(self, bound: Int) -> Day? {
  claim if result is some(found) { found <= bound and @can_book(found) }
  claim every day: Day {
    if day <= bound and @can_book(day) { result is some(found) and found >= day }
  }

  for day in reverse @opens..min(bound, @closes) + 1 {
    if @can_book(day) { return day }
  }

  none
}
