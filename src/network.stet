// Events with limits on the days between them, and the earliest and latest day that each can have.
//
// If two schedules both satisfy a network, so does the one that takes the earlier day of the two
// for each event, and likewise the later. That holds whatever gaps the events' choices have. So
// there's one earliest schedule and one latest, and pushing dates along the limits finds them with
// no backtracking.
part narrowing

import ./choices { Choices }
import ./days { Day, Span }

// The target's day is at least `gap` days after the source's. An expiry has a negative gap: "at
// most 10 days before arrival" is "at least -10 days after arrival".
pub data Limit { source: Size, target: Size, gap: Int }

// If the source's day is after `after`, the target's can't be before `not_before`. As with a limit,
// a later source never allows an earlier target.
pub data Condition { source: Size, after: Int, target: Size, not_before: Int }

pub data Network { events: List<Choices>, limits: List<Limit>, conditions: List<Condition> = [] }

// One move of the search: a limit moved its target to a later day.
pub data Push { limit: Size, source_day: Day, target_day: Day? }  // It's none if no day was left.

pub spec fn Network.is_met_by(self, schedule: [Day]) -> Bool {
  schedule.size == @events.size
    and (every event in 0..schedule.size { @events[event].allows(schedule[event]) })
    and (every limit in @limits { is_kept(limit, schedule) })
    and (every condition in @conditions { holds(condition, schedule) })
}

pub spec fn holds(condition: Condition, schedule: [Day]) -> Bool {
  condition.source < schedule.size
    and condition.target < schedule.size
    and if schedule[condition.source] > condition.after {
      schedule[condition.target] >= condition.not_before
    }
}

fn Condition.is_broken_by(self, schedule: [Day]) -> Bool {
  (source_day, target_day) = (schedule[@source], schedule[@target])
  source_day > @after and target_day < @not_before
}

pub spec fn is_kept(limit: Limit, schedule: [Day]) -> Bool {
  limit.source < schedule.size
    and limit.target < schedule.size
    and schedule[limit.target] - schedule[limit.source] >= limit.gap
}

// Whether no event has an open day before one that's settled.
pub spec fn Network.has_only_past_records(self) -> Bool {
  every event in @events {
    every day in event.settled { day <= event.opens }
  }
}

pub spec fn is_nowhere_later(a: [Day], b: [Day]) -> Bool {
  a.size <= b.size and every event in 0..a.size { a[event] <= b[event] }
}

// Returns the schedule that has every event on its earliest possible day, or none if there's no
// schedule. It adds the limits' moves to `pushes`.
pub fn Network.earliest_with_trace(self, edit pushes: List<Push>) -> List<Day>? {
  claim if result is some(found) { @is_met_by(found) }
  claim every other: List<Day> {
    if @is_met_by(other) { result is some(found) and is_nowhere_later(found, other) }
  }

  // No move starts from a day that some schedule could beat.
  claim every other: List<Day> {
    if @is_met_by(other) and (old pushes).is_empty() {
      every push in pushes {
        push.limit < @limits.size and push.source_day <= other[@limits[push.limit].source]
      }
    }
  }

  var schedule = List<Day>()
  for event in @events { schedule.push(try event.first_from(days.first_day)) }

  loop {
    var has_moved = false
    for index, limit in @limits {
      source_day = schedule[limit.source]
      if schedule[limit.target] >= source_day + limit.gap { continue }
      target_day = @events[limit.target].first_from(source_day + limit.gap)
      pushes.push(Push { limit: index, source_day, target_day })
      schedule[limit.target] = try target_day
      has_moved = true
    }

    for condition in @conditions {
      if not condition.is_broken_by(schedule) { continue }
      schedule[condition.target] = try @events[condition.target].first_from(condition.not_before)
      has_moved = true
    }

    if not has_moved { return schedule }
  }
}

pub fn Network.earliest(self) -> List<Day>? {
  claim if result is some(found) { @is_met_by(found) }
  claim every other: List<Day> {
    if @is_met_by(other) { result is some(found) and is_nowhere_later(found, other) }
  }

  var pushes = List<Push>()
  @earliest_with_trace(edit pushes)
}

// Returns the schedule that has every event on its latest possible day, or none if there's no
// schedule.
pub fn Network.latest(self) -> List<Day>? {
  claim if result is some(found) { @is_met_by(found) }
  claim every other: List<Day> {
    if @is_met_by(other) { result is some(found) and is_nowhere_later(other, found) }
  }

  var schedule = List<Day>()
  for event in @events { schedule.push(try event.last_until(days.last_day)) }

  loop {
    var has_moved = false
    for limit in reverse @limits {
      bound = schedule[limit.target] - limit.gap
      if schedule[limit.source] <= bound { continue }
      schedule[limit.source] = try @events[limit.source].last_until(bound)
      has_moved = true
    }

    for condition in @conditions {
      if not condition.is_broken_by(schedule) { continue }
      schedule[condition.source] = try @events[condition.source].last_until(condition.after)
      has_moved = true
    }

    if not has_moved { return schedule }
  }
}

// Whether the limits alone keep two events on different days. The network must have a schedule.
pub fn Network.has_wait_between(self, a: Size, b: Size) -> Bool {
  claim every schedule: List<Day> {
    if result and @is_met_by(schedule) { schedule.get(a) != schedule.get(b) }
  }

  // If the two shared a day, each event would be at least this many days after it.
  var leads: List<Int?> = List.filled(@events.size, none)
  leads[a] = 0
  leads[b] = 0
  loop {
    invariant leads[a] == 0 and leads[b] == 0 and @leads_follow(a, b, leads)

    var has_moved = false
    for limit in @limits {
      lead = (leads[limit.source] else continue) + limit.gap
      if leads[limit.target] is some(known) and known >= lead { continue }
      if limit.target == a or limit.target == b { return true }
      leads[limit.target] = lead
      has_moved = true
    }

    if not has_moved { return false }
  }
}

// Whether each schedule that has the two on one day keeps to the leads.
spec fn Network.leads_follow(self, a: Size, b: Size, leads: [Int?]) -> Bool {
  leads.size == @events.size and every schedule: List<Day> {
    if @is_met_by(schedule) and a < schedule.size and schedule.get(b) == schedule[a] {
      every event in 0..leads.size {
        if leads[event] is some(lead) { schedule[event] >= schedule[a] + lead }
      }
    }
  }
}
