// How late the flights can be while every appointment keeps its date.
import ./choices
import ./days { Day }
import ./doings { Doing }
import ./history
import ./itinerary
import ./lateness { Timetable }
import ./needs { Constraint, Needs }
import ./network { Limit, Network }
import ./stand_ins
import ./trip { Record }

// The days of delay that a pet's schedule can absorb, and the constraint that one more would break.
pub data Margin { days: Int, constraint: Constraint }

// Returns none if no delay can spoil the schedule, which has a day for each event of the network.
// `doings` has the pet's own, in the order that they're kept.
pub fn margin(needs: Needs, records: [Record], doings: [Doing], schedule: [Day]) -> Margin? {
  var trial = Trial {
    network: stand_ins.network(needs, records, doings, schedule),
    start: schedule,
  }

  // Of those that the same day breaks, the first is named, so cover comes first. It's the latest
  // dose that gives cover and meets a maximum, whichever stands in as the first. And an appointment
  // abroad has to be kept, even if another could stand in for it.
  asked = needs.asked_of_doses(schedule)
  for cover in asked.filter(it => it.cause is :cover(_, _)) { trial.add_on_own_day(needs, cover) }

  for constraint in needs.constraints { trial.add(constraint, needs.limit(constraint)) }

  for maximum in asked.filter(it => it.cause is :expiry(_)) { trial.add_on_own_day(needs, maximum) }

  for landing in landings_in_time(needs, doings, schedule) { trial.add_on_own_day(needs, landing) }

  (limit, days) = try timetable(needs, trial.network).tightest(trial.start)
  Margin { days, constraint: trial.constraints[limit] }
}

// Says that the pet has to land before each doing that's abroad.
fn landings_in_time(needs: Needs, doings: [Doing], schedule: [Day]) -> List<Constraint> {
  doings.flat_map(it => it.tasks).sorted().filter_map(task => {
    flight = (try itinerary.journey_to_place_of(needs.journeys, schedule[task])).last_flight
    Constraint { source: :landing(flight), target: :task(task), gap: 0, flight, cause: :abroad }
  })
}

// The network that a delay is tried on, in which each task may move to a stand-in. `start` has each
// event's day when no flight is late, and `constraints` has the one behind each limit.
type Trial { network: Network, start: List<Day>, constraints: List<Constraint> = [] }
  claim @network.limits.size == @constraints.size

fn Trial.add(edit self, take constraint: Constraint, limit: Limit) {
  @network.limits.push(limit)
  @constraints.push(constraint)
}

// Adds a constraint that its target has to meet on its own day, whatever stands in for it.
fn Trial.add_on_own_day(edit self, needs: Needs, take constraint: Constraint) {
  limit = needs.limit(constraint)
  target = @fixed(limit.target)
  @add(constraint, Limit { ..limit, target })
}

// Returns an event that stays on this one's own day. It adds one if this one could move.
fn Trial.fixed(edit self, event: Size) -> Size {
  day = @start[event]
  if @network.events[event].first_from(day + 1) is none { return event }
  @network.events.push(choices.only(day))
  @start.push(day)
  @start.size - 1
}

fn timetable(needs: Needs, take network: Network) -> Timetable {
  var flight_of: List<Size?> = List.filled(network.events.size, none)
  for journey in needs.journeys {
    for flight in journey.first_flight..=journey.last_flight {
      flight_of[needs.position(:takeoff(flight))] = flight
      flight_of[needs.position(:landing(flight))] = flight
    }
  }

  Timetable { network, flight_of }
}

// Returns a pet's network, narrowed to the schedules that can absorb this delay, or none if its
// records can't. One record may stand in for another, but what's still to be done has to last.
pub fn reserved(needs: Needs, network: Network, delay: Int) -> Network? {
  earliest = try network.earliest()
  on_time = timetable(needs, network)
  var narrowed = copy network
  for index, limit in network.limits {
    if not on_time.is_expiry(limit) { continue }
    if not history.is_done(network, earliest, limit.target) {
      narrowed.limits[index].gap += delay
      continue
    }

    reach = on_time.reach(index, earliest, delay)
    if reach.days < delay { return none }

    // What's still to be done has to wait for the records that take over.
    for task in 0..needs.tasks.size {
      edit event = narrowed.events[task]
      event.opens = max(event.opens, reach.schedule[task])
    }
  }

  for edit condition in narrowed.conditions { condition.not_before += delay }

  missed = itinerary.repeated_dates_missed(needs.journeys, delay)
  for index, task in needs.tasks {
    narrowed.events[index].blocked.extend(missed)
    narrowed.events[index].stays = itinerary.stays_before(needs.journeys, task.flights[0], delay)
  }

  narrowed
}
