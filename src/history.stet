// Decides which of a pet's past steps count.
//
// A record is just one more day that its task could have. The earliest schedule has a task on a
// record if any schedule does, so it keeps all the records that can count together.
import ./days { Day }
import ./needs { Constraint, Needs }
import ./network { Network, Push }

// A record that can't count, and the constraint that rules it out.
pub data Rejection { task: Size, day: Day, constraint: Constraint }

pub data Review {
  network: Network,  // It lacks today's records that were out of order.
  earliest: List<Day>?,
  pushes: List<Push>,  // How the search got to `earliest`, or to a dead end.
  rejections: List<Rejection>,
}

pub fn is_done(network: Network, schedule: [Day], task: Size) -> Bool {
  network.events[task].settled.has(schedule[task])
}

// Whether the constraint's target counts as done, though it has to follow a task that isn't.
fn is_premature(constraint: Constraint, network: Network, schedule: [Day]) -> Bool {
  constraint.cause is :wait(_)
    and (constraint.source, constraint.target) is (:task(earlier), :task(later))
    and is_done(network, schedule, later)
    and not is_done(network, schedule, earlier)
}

pub fn review(needs: Needs, take network: Network) -> Review {
  claim result.network.limits == network.limits
  claim if result.earliest is some(schedule) { result.network.is_met_by(schedule) }

  // A record only counts if each task that it has to follow has a record that counts.
  claim if result.earliest is some(schedule) {
    every constraint in needs.constraints {
      if constraint.cause is :wait(_)
          and (constraint.source, constraint.target) is (:task(earlier), :task(later))
          and result.network.events[later].settled.has(schedule[later]) {
        result.network.events[earlier].settled.has(schedule[earlier])
      }
    }
  }

  var remaining = network, rejections = List<Rejection>()
  loop {
    var pushes = List<Push>()
    earliest = remaining.earliest_with_trace(edit pushes)

    // Dates alone can't show that a step done today came before one that's still to do today.
    if earliest is some(schedule)
        and needs.constraints.first_where(it => is_premature(it, remaining, schedule))
          is some(broken) {
      task = needs.position(broken.target)
      rejections.push(Rejection { task, day: schedule[task], constraint: broken })
      remaining.events[task].settled.retain(day => day != schedule[task])
      continue
    }

    rejections.append(passed_records(needs, remaining, pushes))
    return Review { network: remaining, earliest, pushes, rejections }
  }
}

// Returns each record that the search moved past, with the first constraint that did so.
fn passed_records(needs: Needs, network: Network, pushes: [Push]) -> List<Rejection> {
  var passed = List<Rejection>(), seen = Set<(Size, Day)>()
  for push in pushes {
    constraint = needs.constraints[push.limit]
    :task(task) = constraint.target else continue
    for day in network.events[task].settled {
      if day < push.source_day + constraint.gap and not seen.has((task, day)) {
        seen.add((task, day))
        passed.push(Rejection { task, day, constraint })
      }
    }
  }

  passed
}
