// Decides which of a pet's past steps count.
//
// A record is just one more day that its task could have. The earliest schedule has a task on a
// record if any schedule does, so it keeps all the records that can count together.
import ./days { Day }
import ./needs { Constraint, Needs, recorded_doses }
import ./network { Network, Push, holds, is_kept, is_nowhere_later }
import ./trip { Pet, Trip }

// A record that can't count, and the constraint that rules it out. If it takes boosters to get as
// far as that constraint, `recorded_until` is the last day that the records alone cover.
pub data Rejection { task: Size, day: Day, constraint: Constraint, recorded_until: Int? = none }

pub data Review {
  network: Network,  // It lacks today's records that were out of order.
  earliest: List<Day>?,
  pushes: List<Push>,  // How the search got to `earliest`, or to a dead end.
  rejections: List<Rejection>,
}

// Any way of dating a pet's events, where each is either on a settled day or still to be done.
// The claims compare the program's answers with all of these.
pub data Attempt { days: List<Day>, is_settled: List<Bool> }

pub spec fn Attempt.works(self, needs: Needs, network: Network) -> Bool {
  @days.size == network.events.size
    and @is_settled.size == network.events.size
    and (every event in 0..@days.size {
      if @is_settled[event] {
        network.events[event].settled.has(@days[event])
      } else {
        network.events[event].is_open(@days[event])
      }
    })
    and (every limit in network.limits { is_kept(limit, @days) })
    and (every condition in network.conditions { holds(condition, @days) })
    and @is_in_order(needs)
}

pub spec fn Attempt.counts(self, task: Size) -> Bool {
  task < @is_settled.size and @is_settled[task]
}

pub spec fn Attempt.is_in_order(self, needs: Needs) -> Bool {
  every constraint in needs.constraints {
    if constraint.cause is :wait(_)
        and (constraint.source, constraint.target) is (:task(earlier), :task(later))
        and @counts(later) {
      @counts(earlier)
    }
  }
}

pub spec fn Attempt.uses_none_of(self, rejections: [Rejection]) -> Bool {
  every it in rejections { not (@counts(it.task) and @days.get(it.task) == it.day) }
}

// Returns the records that a pet's network lacks, because their cover has lapsed or can't be kept
// up.
pub fn not_kept_alive(trip: Trip, needs: Needs, pet: Pet) -> List<Rejection> {
  claim if needs.network(trip, pet) returns whole { lacks_all(whole, result) }

  var rejections = List<Rejection>()
  for task in 0..needs.tasks.size {
    invariant if needs.network(trip, pet) returns whole { lacks_all(whole, rejections) }

    course = needs.course(trip, task) else continue
    records = recorded_doses(pet, needs.tasks[task].step)
    for at, setback in course.record_setbacks(records) {
      constraint = needs.broken_by(trip, task, setback)
      last = records[records.size - 1]
      recorded_until: Int? = if setback.dose.day > last.day { last.until } else { none }
      rejections.push(Rejection { task, day: records[at].day, constraint, recorded_until })
    }
  }

  rejections
}

pub spec fn lacks_all(network: Network, rejections: [Rejection]) -> Bool {
  every it in rejections {
    it.task < network.events.size and not network.events[it.task].settled.has(it.day)
  }
}

pub fn is_done(network: Network, schedule: [Day], task: Size) -> Bool {
  network.events[task].settled.has(schedule[task])
}

// Whether the constraint's target counts as done, though it has to follow a task that isn't.
fn is_premature(constraint: Constraint, network: Network, schedule: [Day]) -> Bool {
  constraint.cause is :wait(_)
    and (constraint.source, constraint.target) is (:task(earlier), :task(later))
    and is_done(network, schedule, later)
    and not is_done(network, schedule, earlier)
}

pub fn review(needs: Needs, take network: Network) -> Review {
  claim result.network.limits == network.limits
  claim if result.earliest is some(schedule) { result.network.is_met_by(schedule) }

  // A record only counts if each task that it has to follow has a record that counts.
  claim if result.earliest is some(schedule) {
    every constraint in needs.constraints {
      if constraint.cause is :wait(_)
          and (constraint.source, constraint.target) is (:task(earlier), :task(later))
          and result.network.events[later].settled.has(schedule[later]) {
        result.network.events[earlier].settled.has(schedule[earlier])
      }
    }
  }

  // A record is only dropped or rejected if no dates that work could use it.
  claim if network.has_only_past_records() {
    result.network.has_only_past_records() and every attempt: Attempt {
      attempt.works(needs, result.network) == attempt.works(needs, network)
    }
  }

  claim if network.has_only_past_records() and needs.lines_up_with(network) {
    every attempt: Attempt {
      if attempt.works(needs, network) { attempt.uses_none_of(result.rejections) }
    }
  }

  claim if needs.lines_up_with(network) { needs.lines_up_with(result.network) }
  claim every other: List<Day> {
    if result.network.is_met_by(other) {
      result.earliest is some(found) and is_nowhere_later(found, other)
    }
  }

  spec given = network
  var remaining = network, rejections = List<Rejection>()
  loop {
    invariant if given.has_only_past_records() { remaining.has_only_past_records() }
    invariant if given.has_only_past_records() {
      every attempt: Attempt {
        attempt.works(needs, remaining) == attempt.works(needs, given)
      }
    }

    invariant if given.has_only_past_records() {
      every attempt: Attempt {
        if attempt.works(needs, given) { attempt.uses_none_of(rejections) }
      }
    }

    var pushes = List<Push>()
    earliest = remaining.earliest_with_trace(edit pushes)

    // Dates alone can't show that a step done today came before one that's still to do today.
    if earliest is some(schedule)
        and needs.constraints.first_where(it => is_premature(it, remaining, schedule))
          is some(broken) {
      task = needs.position(broken.target)
      spec before = remaining
      prove every attempt: Attempt {
        if given.has_only_past_records() and attempt.works(needs, before) {
          not attempt.counts(task)
        }
      } by {
        earliest_counts_most(needs, before, schedule, attempt)
      }

      rejections.push(Rejection { task, day: schedule[task], constraint: broken })
      drop_record(edit remaining, task, schedule[task])
      continue
    }

    rejections.append(passed_records(needs, remaining, pushes))
    return Review { network: remaining, earliest, pushes, rejections }
  }
}

// If any dates that work use a record for a task, so does the earliest schedule.
pub proof fn earliest_counts_most(
  needs: Needs,
  network: Network,
  earliest: [Day],
  attempt: Attempt,
) {
  require network.has_only_past_records(), network.is_met_by(earliest)
  require attempt.works(needs, network)
  require if network.is_met_by(attempt.days) { is_nowhere_later(earliest, attempt.days) }
  claim is_nowhere_later(earliest, attempt.days)
  claim every task in 0..earliest.size {
    if attempt.is_settled[task] { network.events[task].settled.has(earliest[task]) }
  }
}

fn drop_record(edit network: Network, task: Size, day: Day) {
  claim network.limits == (old network).limits and network.events.size == (old network).events.size
  claim if (old network).has_only_past_records() { network.has_only_past_records() }
  claim every needs: Needs, attempt: Attempt {
    if attempt.works(needs, network) { attempt.works(needs, old network) }
  }

  claim every needs: Needs, attempt: Attempt {
    if attempt.works(needs, old network) and not attempt.counts(task) {
      attempt.works(needs, network)
    }
  }

  network.events[task].settled.retain(it => it != day)
}

// Returns each record that the search moved past, with the first constraint that did so.
fn passed_records(needs: Needs, network: Network, pushes: [Push]) -> List<Rejection> {
  claim every it in result {
    any push in pushes {
      push.limit < needs.constraints.size
        and needs.constraints[push.limit].target == :task(it.task)
        and it.day < push.source_day + needs.constraints[push.limit].gap
    }
  }

  var passed = List<Rejection>(), seen = Set<(Size, Day)>()
  for push in pushes {
    // The limits on a pet's own doses come after the constraints, and its records are judged first.
    constraint = needs.constraints.get(push.limit) else continue
    :task(task) = constraint.target else continue
    for day in network.events[task].settled {
      if day < push.source_day + constraint.gap and not seen.has((task, day)) {
        seen.add((task, day))
        passed.push(Rejection { task, day, constraint })
      }
    }
  }

  passed
}
