// How late a network's flights can be, if its other events may move to later days that they allow.
//
// A limit that counts from a flight is an expiry, and only those are hurt by a delay. If one
// schedule meets one expiry and another the next, their later days meet both. So each expiry can be
// tried alone, with just its own flight late, and the answer holds whichever others are late too.
import ./days { Day }
import ./network { Limit, Network, holds }

// `flight_of` has the flight for each event that's a takeoff or a landing.
pub data Timetable { network: Network, flight_of: List<Size?> }

pub fn Timetable.is_expiry(self, limit: Limit) -> Bool { @flight_of[limit.source] is not none }

// `delays` has the days by which each flight is late.
spec fn Timetable.lateness(self, delays: [Int], event: Size) -> Int {
  if event < @flight_of.size and @flight_of[event] is some(flight) and flight < delays.size {
    return delays[flight]
  }

  0
}

// Whether a schedule still works with these delays. Only the expiries from `first` up to `end` are
// counted from their late flights.
spec fn Timetable.survives(self, schedule: [Day], delays: [Int], first: Int, end: Int) -> Bool {
  schedule.size == @network.events.size
    and (every event in 0..schedule.size { @network.events[event].allows(schedule[event]) })
    and (every condition in @network.conditions { holds(condition, schedule) })
    and every at, limit in @network.limits {
      limit.source < schedule.size
        and limit.target < schedule.size
        and schedule[limit.target] + @lateness(delays, limit.target) - limit.gap
          >= schedule[limit.source]
            + if first <= at < end { @lateness(delays, limit.source) } else { 0 }
    }
}

spec fn Timetable.can_survive(self, delays: [Int], first: Int, end: Int) -> Bool {
  any schedule: List<Day> { @survives(schedule, delays, first, end) }
}

// Whether an expiry's flight is late by this many days, and no flight is early.
spec fn Timetable.is_late(self, expiry: Size, delay: Int, delays: [Int]) -> Bool {
  expiry < @network.limits.size
    and @lateness(delays, @network.limits[expiry].source) == delay
    and every days in delays { days >= 0 }
}

// Whether an expiry's flight is late by this many days, and the others are on time.
spec fn Timetable.is_late_alone(self, expiry: Size, delay: Int, delays: [Int]) -> Bool {
  @is_late(expiry, delay, delays) and every flight, days in delays {
    days == 0
      or @network.limits[expiry].source < @flight_of.size
        and @flight_of[@network.limits[expiry].source] == flight
  }
}

// Whether this is a schedule with no delay. Each flight has just one day, and no limit joins two.
spec fn Timetable.is_on_time(self, schedule: [Day]) -> Bool {
  @network.is_met_by(schedule)
    and @flight_of.size == schedule.size
    and (every event in 0..schedule.size {
      every day: Day {
        if @flight_of[event] is not none and @network.events[event].allows(day) {
          day == schedule[event]
        }
      }
    })
    and every limit in @network.limits {
      @flight_of[limit.source] is none or @flight_of[limit.target] is none
    }
}

spec fn later_of(a: [Day], b: [Day]) -> List<Day> {
  range_list(0, min(a.size, b.size)).map(event => max(a[event], b[event]))
}

// If the expiries before this one can be met, and so can it, they can all be met together.
proof fn Timetable.one_more(self, start: [Day], delays: [Int], at: Int) {
  require @is_on_time(start), @can_survive(delays, 0, at), @can_survive(delays, at, at + 1)
  claim @can_survive(delays, 0, at + 1)

  prove every a: List<Day>, b: List<Day> {
    if @survives(a, delays, 0, at) and @survives(b, delays, at, at + 1) {
      @survives(later_of(a, b), delays, 0, at + 1)
    }
  }
}

// Whether the flights are numbered from 0, as far as that's needed for a list to give each a delay.
spec fn Timetable.numbers_flights(self) -> Bool {
  every number in @flight_of {
    if number is some(flight) { flight < @flight_of.size }
  }
}

// Whether no flight is early, or later than `most` if there's such a limit.
spec fn are_within(delays: [Int], most: Int?) -> Bool {
  every days in delays {
    days >= 0 and if most is some(limit) { days <= limit }
  }
}

// Whether, under some delays that `start` doesn't survive, a later day takes over for this event.
spec fn Timetable.uses_stand_in(self, event: Size, start: [Day], most: Int?) -> Bool {
  any delays: List<Int>, schedule: List<Day> {
    are_within(delays, most)
      and not @survives(start, delays, 0, @network.limits.size)
      and @survives(schedule, delays, 0, @network.limits.size)
      and event < start.size
      and schedule.get(event) is some(day)
      and day > start[event]
  }
}

// Whether a limit holds when its source and target are late by these numbers of days.
spec fn is_kept_late(limit: Limit, schedule: [Day], source_delay: Int, target_delay: Int) -> Bool {
  limit.source < schedule.size
    and limit.target < schedule.size
    and (schedule[limit.target] + target_delay) - (schedule[limit.source] + source_delay)
      >= limit.gap
}

// If an expiry's own target is too early for a delay that can be survived, a later day takes over.
proof fn Timetable.kept_or_taken_over(self, start: [Day], most: Int?, at: Int, delay: Int) {
  require @numbers_flights(), @flight_of.size <= Size.max_items()
  require @is_on_time(start), 0 <= at < @network.limits.size, are_within([delay], most)
  require every delays: List<Int> {
    if are_within(delays, most) { @can_survive(delays, 0, @network.limits.size) }
  }

  spec limit = @network.limits[at]
  claim if @flight_of[limit.source] is not none {
    is_kept_late(limit, start, delay, 0) or @uses_stand_in(limit.target, start, most)
  }

  if @flight_of[limit.source] is some(flight) {
    delays = range_list(0, flight + 1).map(_ => delay)
    prove are_within(delays, most)
    prove @lateness(delays, limit.source) == delay and @lateness(delays, limit.target) == 0
    prove @can_survive(delays, 0, @network.limits.size)
  }
}

fn slack(limit: Limit, schedule: [Day]) -> Int {
  schedule[limit.target] - schedule[limit.source] - limit.gap
}

// Returns the network for trying one expiry with its flight late, which also puts off that flight's
// deadlines.
fn Timetable.delayed(self, expiry: Size, delay: Int) -> Network {
  claim result.events == @network.events
  claim every schedule: List<Day>, delays: List<Int> {
    if @is_expiry(@network.limits[expiry])
        and @is_late_alone(expiry, delay, delays)
        and @survives(schedule, delays, expiry, expiry + 1) {
      result.is_met_by(schedule)
    }
  }

  claim every schedule: List<Day>, longer: Int, delays: List<Int> {
    if @is_expiry(@network.limits[expiry])
        and result.is_met_by(schedule)
        and delay <= longer <= slack(@network.limits[expiry], schedule)
        and @is_late(expiry, longer, delays) {
      @survives(schedule, delays, expiry, expiry + 1)
    }
  }

  flight = @flight_of[@network.limits[expiry].source]
  limits = List.filled_by(@network.limits.size, at => {
    limit = @network.limits[at]
    lost = if at == expiry { delay } else { 0 }
    gained = if @flight_of[limit.target] == flight { delay } else { 0 }
    Limit { ..limit, gap: limit.gap + lost - gained }
  })

  Network { events: @network.events, limits, conditions: @network.conditions }
}

// An expiry can be met with each delay up to `days`, and `schedule` meets it with the longest.
pub data Reach { days: Int, schedule: List<Day> }

// Begins with a schedule of the network, and takes the earliest that's left whenever the delay
// outlasts one. It stops when there's none, or when it has reached enough days.
pub fn Timetable.reach(self, expiry: Size, start: [Day], enough: Int?) -> Reach {
  require @is_expiry(@network.limits[expiry])
  claim if @is_on_time(start) {
    every delay: Int, delays: List<Int> {
      if delay <= result.days and @is_late(expiry, delay, delays) {
        @can_survive(delays, expiry, expiry + 1)
      }
    }
  }

  claim if @is_on_time(start) and not (enough is some(wanted) and result.days >= wanted) {
    every delays: List<Int> {
      if @is_late_alone(expiry, result.days + 1, delays) {
        not @can_survive(delays, expiry, expiry + 1)
      }
    }
  }

  claim if @is_on_time(start) { result.days >= slack(@network.limits[expiry], start) }

  limit = @network.limits[expiry]
  var found = Reach { days: slack(limit, start), schedule: start }
  while enough is none or enough is some(wanted) and found.days < wanted {
    invariant if @is_on_time(start) {
      found.schedule.size == start.size
        and found.days == found.schedule[limit.target] - start[limit.source] - limit.gap
    }

    // Most events have no later day, which spares a search.
    if @network.events[limit.target].first_from(found.schedule[limit.target] + 1) is none { break }
    schedule = @delayed(expiry, found.days + 1).earliest() else break
    found = Reach { days: slack(limit, schedule), schedule }
  }

  found
}

// Returns the expiry that a delay breaks first, and the longest delay that it survives, given a
// schedule of the network.
pub fn Timetable.tightest(self, start: [Day]) -> (Size, Int)? {
  // Each flight may be late by its own amount, up to the answer.
  claim every delays: List<Int> {
    if @is_on_time(start) and every days in delays {
      days >= 0 and if result is some((_, most)) { days <= most }
    } {
      @can_survive(delays, 0, @network.limits.size)
    }
  }

  // With one more day on its flight, no schedule meets the expiry that's named.
  claim if @is_on_time(start) and result is some((index, most)) {
    index < @network.limits.size
      and @is_expiry(@network.limits[index])
      and every delays: List<Int> {
        if @is_late_alone(index, most + 1, delays) { not @can_survive(delays, index, index + 1) }
      }
  }

  // Where nothing stands in, each takeoff and landing may be late by its own amount too.
  claim every limit in @network.limits {
    every source_delay: Int, target_delay: Int {
      if @is_on_time(start)
          and @numbers_flights()
          and not @uses_stand_in(limit.target, start, result?.1)
          and are_within([source_delay], result?.1)
          and (@is_expiry(limit) or source_delay == 0)
          and target_delay >= 0 {
        is_kept_late(limit, start, source_delay, target_delay)
      }
    }
  }

  // One more day on just its own takeoff or landing breaks the expiry that's named.
  claim if @is_on_time(start) and result is some((index, most)) {
    not is_kept_late(@network.limits[index], start, most + 1, 0)
  }

  var best: (Size, Int)? = none
  for index, limit in @network.limits {
    // The expiries so far can all be met together, with any delays up to the least that was found.
    invariant every delays: List<Int> {
      if @is_on_time(start) and every days in delays {
        days >= 0 and if best is some((_, most)) { days <= most }
      } {
        @can_survive(delays, 0, index)
      }
    }

    if not @is_expiry(limit) { continue }
    days = @reach(index, start, best?.1).days
    prove every delays: List<Int> {
      if @is_on_time(start)
          and @can_survive(delays, 0, index)
          and @can_survive(delays, index, index + 1) {
        @can_survive(delays, 0, index + 1)
      }
    } by {
      if @is_on_time(start)
          and @can_survive(delays, 0, index)
          and @can_survive(delays, index, index + 1) {
        @one_more(start, delays, index)
      }
    }

    prove every delays: List<Int> {
      if every late in delays { 0 <= late <= days } and days >= 0 {
        @lateness(delays, limit.source) <= days
          and @is_late(index, @lateness(delays, limit.source), delays)
      }
    }

    if best is none or best is some((_, least)) and days < least { best = (index, days) }
  }

  prove every at: Int, delay: Int {
    if @is_on_time(start)
        and @numbers_flights()
        and 0 <= at < @network.limits.size
        and are_within([delay], best?.1)
        and @is_expiry(@network.limits[at]) {
      is_kept_late(@network.limits[at], start, delay, 0)
        or @uses_stand_in(@network.limits[at].target, start, best?.1)
    }
  } by {
    if @is_on_time(start)
        and @numbers_flights()
        and 0 <= at < @network.limits.size
        and are_within([delay], best?.1) {
      @kept_or_taken_over(start, best?.1, at, delay)
    }
  }

  best
}
