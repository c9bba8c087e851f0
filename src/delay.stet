// How late the flights can be while every appointment keeps its date.
import ./doings { Doing }
import ./choices
import ./days { Day }
import ./history
import ./itinerary
import ./lateness { Timetable }
import ./needs { Constraint, Needs }
import ./network { Network }
import ./stand_ins
import ./trip { Record }

// The days of delay that a pet's schedule can absorb, and the constraint that one more would break.
pub data Margin { days: Int, constraint: Constraint }

// Returns none if no delay can spoil the schedule, which has a day for each event of the network.
// `doings` has the pet's own, in the order that they're kept.
pub fn margin(needs: Needs, records: [Record], doings: [Doing], schedule: [Day]) -> Margin? {
  // If cover runs out on the same day that a rule is broken, it's the cover that's named.
  var constraints = needs.constraints + needs.asked_of_doses(schedule)
  constraints.sort_by(it => it.cause is not :cover(_, _))
  for task in doings.flat_map(it => it.tasks).sorted() {
    if itinerary.journey_to_place_of(needs.journeys, schedule[task]) is some(journey) {
      flight = journey.last_flight
      constraints.push(Constraint {
        source: :landing(flight),
        target: :task(task),
        gap: 0,
        flight,
        cause: :abroad,
      })
    }
  }

  // Each task gets a second event that keeps its day, for what no stand-in can help with.
  var network = stand_ins.network(needs, records, doings, schedule)
  own_days = schedule[..needs.tasks.size]
  network.events.extend(own_days.map(day => choices.only(day)))
  for constraint in constraints {
    var limit = needs.limit(constraint)
    if is_about_own_day(needs, constraint) { limit.target += schedule.size }

    network.limits.push(limit)
  }

  (index, days) = try timetable(needs, network).tightest(schedule + own_days)
  Margin { days, constraint: constraints[index] }
}

// An appointment abroad has to be kept, and it's the latest dose that gives cover and meets a
// maximum before a flight, whichever stands in as the first.
fn is_about_own_day(needs: Needs, constraint: Constraint) -> Bool {
  :task(task) = constraint.target else return false
  constraint.cause is :abroad | :cover(_, _)
    or constraint.source.is_flight() and needs.tasks[task].step.lasts is not none
}

fn timetable(needs: Needs, take network: Network) -> Timetable {
  var flight_of: List<Size?> = List.filled(network.events.size, none)
  for journey in needs.journeys {
    for flight in journey.first_flight..=journey.last_flight {
      flight_of[needs.position(:takeoff(flight))] = flight
      flight_of[needs.position(:landing(flight))] = flight
    }
  }

  Timetable { network, flight_of }
}

// Returns a pet's network, narrowed to the schedules that can absorb this delay, or none if its
// records can't. One record may stand in for another, but what's still to be done has to last.
pub fn reserved(needs: Needs, network: Network, delay: Int) -> Network? {
  earliest = try network.earliest()
  on_time = timetable(needs, network)
  var narrowed = copy network
  for index, limit in network.limits {
    if not on_time.is_expiry(limit) { continue }
    if not history.is_done(network, earliest, limit.target) {
      narrowed.limits[index].gap += delay
      continue
    }

    reach = on_time.reach(index, earliest, delay)
    if reach.days < delay { return none }

    // What's still to be done has to wait for the records that take over.
    for task in 0..needs.tasks.size {
      edit event = narrowed.events[task]
      event.opens = max(event.opens, reach.schedule[task])
    }
  }

  for edit condition in narrowed.conditions { condition.not_before += delay }

  missed = itinerary.repeated_dates_missed(needs.journeys, delay)
  for index, task in needs.tasks {
    narrowed.events[index].blocked.extend(missed)
    narrowed.events[index].stays = itinerary.stays_before(needs.journeys, task.flights[0], delay)
  }

  narrowed
}
