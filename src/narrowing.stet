// Narrows a network to a booking or a preference, as long as that leaves a schedule.
part of network

pub type Narrowing =
  | on_day(event: Size, day: Day)
  | off_days(events: [Size], avoided: [Span])
  | limited(limits: [Limit])

// Whether the schedule is one of the network's, and keeps to the narrowing too. A settled day, such
// as a record's, can't be avoided.
pub spec fn Network.is_met_with(self, narrowing: Narrowing, schedule: [Day]) -> Bool {
  @is_met_by(schedule) and match narrowing {
    :on_day(event, day) => schedule.get(event) == day
    :off_days(events, avoided) => every event in events {
      schedule.get(event) is some(day)
        and (@events[event].settled.has(day) or not avoided.any(span => span.has(day)))
    }
    :limited(limits) => every limit in limits { is_kept(limit, schedule) }
  }
}

// Returns the earliest schedule that's left. If there'd be none, the network stays as it was.
pub fn Network.narrow_if_possible(edit self, narrowing: Narrowing) -> List<Day>? {
  claim (result is not none)
    == any schedule: List<Day> { (old self).is_met_with(narrowing, schedule) }

  claim every schedule: List<Day> {
    @is_met_by(schedule)
      == if result is none {
        (old self).is_met_by(schedule)
      } else {
        (old self).is_met_with(narrowing, schedule)
      }
  }

  earliest = try @earliest_with(narrowing)
  @narrow(narrowing)
  earliest
}

// Returns the earliest schedule that the narrowing would leave. It undoes its edits, which is much
// quicker than copying a whole shelter's network.
pub fn Network.earliest_with(edit self, narrowing: Narrowing) -> List<Day>? {
  claim self == old self
  claim (result is not none)
    == any schedule: List<Day> { (old self).is_met_with(narrowing, schedule) }

  limit_count = @limits.size
  changed = narrowing.events()
  saved = changed.map(event => @events[event])
  @narrow(narrowing)
  earliest = @earliest()
  @limits.truncate(limit_count)
  for at, choices in take saved {
    invariant @events.size == (old self).events.size and every event in 0..@events.size {
      @events[event] == (old self).events[event] or changed[at..].has(event)
    }

    @events[changed[at]] = choices
  }

  earliest
}

// Returns the events whose choices it changes.
fn Narrowing.events(self) -> List<Size> {
  match self {
    :on_day(event, _) => [event]
    :off_days(events, _) => events
    :limited(_) => []
  }
}

pub fn Network.narrow(edit self, narrowing: Narrowing) {
  claim every schedule: List<Day> {
    @is_met_by(schedule) == (old self).is_met_with(narrowing, schedule)
  }

  match narrowing {
    :on_day(event, day) => @events[event].narrow_to(day)
    :off_days(events, avoided) => for event in events { @events[event].blocked.extend(avoided) }
    :limited(limits) => @limits.extend(limits)
  }
}
