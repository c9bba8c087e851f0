// The days on which one event could fall, before any waiting period or expiry is considered.
import ./days { Day, Span, Weekday }

pub data Choices {
  // Days that are allowed whatever the other fields say, such as those of a step's past records.
  settled: List<Day> = [],

  // The open days are from `opens` to `closes`, during a stay, and neither closed nor blocked.
  opens: Day = days.last_day,
  closes: Day = days.first_day,
  stays: List<Span> = [Span { first: days.first_day, last: days.last_day }],
  closed_weekdays: List<Weekday> = [],
  blocked: List<Span> = [],
}

// The choices for an event whose day is already known, such as a flight.
pub fn only(day: Day) -> Choices { Choices { settled: [day] } }

pub fn Choices.keep_only_settled(edit self) {
  @opens = days.last_day
  @closes = days.first_day
}

// Leaves only this day, if it's allowed. It doesn't become settled, since a delay can still close
// it.
pub fn Choices.narrow_to(edit self, day: Day) {
  claim every other: Day {
    @allows(other) == ((old self).allows(other) and other == day)
  }

  @settled.retain(it => it == day)
  @opens = max(@opens, day)
  @closes = min(@closes, day)
}

pub fn Choices.is_open(self, day: Day) -> Bool {
  @opens <= day <= @closes
    and @stays.any(span => span.has(day))
    and not @closed_weekdays.has(days.weekday(day))
    and not @blocked.any(span => span.has(day))
}

pub fn Choices.allows(self, day: Day) -> Bool { @settled.has(day) or @is_open(day) }

// Returns the first allowed day that isn't before `bound`.
pub fn Choices.first_from(self, bound: Int) -> Day? {
  claim if result is some(found) { found >= bound and @allows(found) }
  claim every day: Day {
    if day >= bound and @allows(day) { result is some(found) and found <= day }
  }

  var best = @first_open(bound)
  for day in @settled {
    if day >= bound and (best is none or best is some(found) and day < found) { best = day }
  }

  best
}

// Returns the last allowed day that isn't after `bound`.
pub fn Choices.last_until(self, bound: Int) -> Day? {
  claim if result is some(found) { found <= bound and @allows(found) }
  claim every day: Day {
    if day <= bound and @allows(day) { result is some(found) and found >= day }
  }

  var best = @last_open(bound)
  for day in @settled {
    if day <= bound and (best is none or best is some(found) and day > found) { best = day }
  }

  best
}

fn Choices.first_open(self, bound: Int) -> Day? {
  claim if result is some(found) { found >= bound and @is_open(found) }
  claim every day: Day {
    if day >= bound and @is_open(day) { result is some(found) and found <= day }
  }

  var next = max(bound, @opens)
  while next <= @closes {
    if @is_open(next) { return next }
    next = @closure_around(next).last + 1
  }

  none
}

fn Choices.last_open(self, bound: Int) -> Day? {
  claim if result is some(found) { found <= bound and @is_open(found) }
  claim every day: Day {
    if day <= bound and @is_open(day) { result is some(found) and found >= day }
  }

  var next = min(bound, @closes)
  while next >= @opens {
    if @is_open(next) { return next }
    next = @closure_around(next).first - 1
  }

  none
}

// Given a day that isn't open, returns a run of such days that has it. One may last for years.
fn Choices.closure_around(self, day: Day) -> Span {
  claim result.has(day)
  claim every other: Day {
    if result.has(other) and @is_open(other) { other == day }
  }

  if @blocked.first_where(span => span.has(day)) is some(span) { return span }

  var gap = Span { first: days.first_day, last: days.last_day }
  for stay in @stays {
    if stay.has(day) { return Span { first: day, last: day } }
    if stay.last < day {
      gap.first = max(gap.first, stay.last + 1)
    } else {
      gap.last = min(gap.last, stay.first - 1)
    }
  }

  gap
}
