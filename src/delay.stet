// How late the flights can be while every step keeps its date.
import ./days { Day }
import ./itinerary
import ./needs { Constraint, Needs }
import ./network { Limit, Network, is_kept }

// The days of delay that a pet's schedule can absorb, and the constraint that one more would break.
pub data Margin { days: Int, constraint: Constraint }

// Returns none if no delay can spoil the schedule, which has a day for each event of the network.
pub fn margin(needs: Needs, schedule: [Day], is_booked: [Bool]) -> Margin? {
  // If cover runs out on the same day that a rule is broken, it's the cover that's named.
  var constraints = needs.in_force(schedule).sorted_by(it => it.cause is not :cover)
  for task, booked in is_booked {
    if booked and itinerary.journey_to_place_of(needs.journeys, schedule[task]) is some(journey) {
      flight = journey.last_flight
      constraints.push(Constraint {
        source: :landing(flight),
        target: :task(task),
        gap: 0,
        flight,
        cause: :abroad,
      })
    }
  }

  limits = constraints.map(constraint => needs.limit(constraint))
  (index, days) = try tightest(limits, schedule, needs.position(:takeoff(0)))
  var constraint = constraints[index]
  if (constraint.cause, constraint.target) is (:cover, :task(dose)) {
    constraint.cause = :lapse(needs.tasks[dose].step.name, schedule[dose] - constraint.gap)
  }

  Margin { days, constraint }
}

// Whether a limit holds when its source and target are late by these numbers of days.
spec fn survives(limit: Limit, schedule: [Day], source_delay: Int, target_delay: Int) -> Bool {
  limit.source < schedule.size
    and limit.target < schedule.size
    and (schedule[limit.target] + target_delay) - (schedule[limit.source] + source_delay)
      >= limit.gap
}

// Returns the limit that a delay breaks first, and the longest delay that it survives. The events
// from `first_flight` on are the takeoffs and landings.
fn tightest(limits: [Limit], schedule: [Day], first_flight: Size) -> (Size, Int)? {
  // Each takeoff and landing may be late by its own amount, up to the answer.
  claim every limit in limits {
    every source_delay: Int, target_delay: Int {
      if is_kept(limit, schedule)
          and target_delay >= 0
          and (limit.source >= first_flight or source_delay == 0)
          and (result is none or result is some((_, most)) and source_delay <= most)
          and source_delay >= 0 {
        survives(limit, schedule, source_delay, target_delay)
      }
    }
  }

  // One more day breaks the limit that's named.
  claim if result is some((index, most)) {
    index < limits.size
      and limits[index].source >= first_flight
      and not survives(limits[index], schedule, most + 1, 0)
  }

  var best: (Size, Int)? = none
  for index, limit in limits {
    if limit.source < first_flight { continue }
    slack = schedule[limit.target] - schedule[limit.source] - limit.gap
    if best is none or best is some((_, least)) and slack < least { best = (index, slack) }
  }

  best
}

// Returns a pet's network, narrowed to the schedules that can absorb this delay.
pub fn reserved(needs: Needs, take network: Network, delay: Int) -> Network {
  var narrowed = network
  for edit limit in narrowed.limits {
    if limit.source >= needs.position(:takeoff(0)) { limit.gap += delay }
  }

  for edit condition in narrowed.conditions { condition.not_before += delay }

  missed = itinerary.repeated_dates_missed(needs.journeys, delay)
  for index, task in needs.tasks {
    narrowed.events[index].blocked.extend(missed)
    narrowed.events[index].stays = itinerary.stays_before(needs.journeys, task.flights[0], delay)
  }

  narrowed
}
