// Expands the requirements of the itinerary's countries into tasks, and constraints on their days.
// These are the same for every pet, until its boosters are added.
part boosters

import graph
import ./choices { Choices }
import ./cover { Ask, Border, Course, Dose, Setback }
import ./days { Day, Span }
import ./itinerary { Journey }
import ./network { Condition, Limit, Network }
import ./rules { Point, Rule, Step }
import ./source { Mistake }
import ./trip { Closure, Pet, Trip }

// A step that needs a date: for the whole trip, for one border or as one dose. Either a record or a
// doing gives it one. `flights` go to the countries that ask for it, and `after` has the tasks that
// must come before it.
pub data Task { step: Step, flights: List<Size> = [], after: List<Size> = [], role: Role = :first }

// The rules' orders and waits are about a step's first task. If that has a record and the step
// lasts, the last record has a task too, since the boosters go on from there.
pub type Role = first | recorded(Dose) | booster

pub type Event = task(Size) | birth | takeoff(Size) | landing(Size)

pub fn Event.is_flight(self) -> Bool { self is :takeoff(_) | :landing(_) }

// Why a constraint exists. Whatever its rules say, a country's steps have to be done by the time
// that the pet sets off for it, and a step that's planned abroad needs the pet to have landed.
pub type Cause =
  | wait(Rule)
  | expiry(Rule)
  | setting_off
  | abroad
  | cover(step: Text, dose: Dose)  // The dose's cover has to reach the country.

// The target is at least `gap` days after the source, for the country that `flight` goes to.
pub data Constraint { source: Event, target: Event, gap: Int, flight: Size, cause: Cause }

// Whether it says that a task has to be done in time for a flight.
pub fn Constraint.is_deadline(self) -> Bool { @target.is_flight() }

pub type Needs {
  pub readonly tasks: List<Task>,  // Each comes after the tasks that it has to follow.
  pub readonly journeys: List<Journey>,
  pub readonly constraints: List<Constraint>,

  // These bind a step that lasts. They aren't constraints until it's known which dose they fall on.
  pub readonly renewals: List<Renewal> = [],
  series: List<Series> = [],  // Only a pet's own needs have these.
}

// A step's name, and its flight if it's done for each border.
type TaskKey = (Text, Size?)

fn task_key(trip: Trip, point: Point, flight: Size) -> TaskKey? {
  :step(name) = point else return none
  (name, if step_named(trip, name).is_per_border { flight } else { none })
}

fn step_named(trip: Trip, name: Str) -> Step {
  trip.steps.get(name) else panic("a rule only names steps that were declared")
}

fn keys_in_order(trip: Trip) -> List<TaskKey> {
  var keys = Set<TaskKey>(), edges = List<(TaskKey, TaskKey)>()
  for index, flight in trip.flights {
    for rule in flight.rules {
      named = [rule.earlier, rule.later].filter_map(point => task_key(trip, point, index))
      keys.extend(named)
      if named is [earlier, later] { edges.push((later, earlier)) }
    }
  }

  // Where it can, this keeps a step's tasks side by side, in the order of their flights.
  step_names = Set.of(keys.map(key => key.0)).keys()
  step_edges = edges.map(((later, earlier)) => (later.0, earlier.0))
  if graph.dependency_order(step_names, step_edges) is :sorted(steps) {
    return steps.flat_map(name => keys.keys().filter(key => key.0 == name))
  }

  match graph.dependency_order(keys.keys(), edges) {
    :sorted(ordered) => ordered
    :cycle(circle) => {
      names = circle.map(key => key.0).join(", ")
      fail Mistake {
        message: "the rules put these steps in a circle, so none can be first: {names}",
      }
    }
  }
}

pub fn expand(trip: Trip) -> Needs {
  keys = keys_in_order(trip)
  var needs = Needs {
    tasks: keys.map(key => Task { step: step_named(trip, key.0) }),
    journeys: itinerary.journeys(trip.flights),
    constraints: [],
  }

  for journey in copy needs.journeys {
    for flight in journey.first_flight..=journey.last_flight {
      for rule in trip.flights[flight].rules {
        earlier = event_at(trip, keys, rule.earlier, journey, flight)
        later = event_at(trip, keys, rule.later, journey, flight)
        needs.add_rule(rule, earlier, later, flight)
        for event in [earlier, later] {
          if event is :task(task) { needs.require_task(task, trip, flight) }
        }
      }
    }
  }

  needs
}

fn event_at(trip: Trip, keys: [TaskKey], point: Point, journey: Journey, flight: Size) -> Event {
  match point {
    :step(_) => {
      key = task_key(trip, point, flight)
      :task(keys.find_where(it => it == key) else panic("each step in a rule has a task"))
    }
    :birth => :birth
    :departure => :takeoff(journey.first_flight)
    :arrival => :landing(flight)
    :exit => if flight + 1 < trip.flights.size { :takeoff(flight + 1) } else { :landing(flight) }
  }
}

fn Needs.add_rule(edit self, rule: Rule, earlier: Event, later: Event, flight: Size) {
  @constraints.push(Constraint {
    source: earlier,
    target: later,
    gap: rule.min_days,
    flight,
    cause: :wait(rule),
  })

  if rule.max_days is some(max_days) {
    if later.is_flight() and earlier is :task(task) and @tasks[task].step.lasts is not none {
      @renewals.push(Renewal { task, flight, end: later, term: :maximum(rule, max_days) })
    } else {
      @constraints.push(Constraint {
        source: later,
        target: earlier,
        gap: -max_days,
        flight,
        cause: :expiry(rule),
      })
    }
  }

  if (earlier, later) is (:task(first), :task(second)) { @tasks[second].after.push_unique(first) }
}

fn Needs.require_task(edit self, task: Size, trip: Trip, flight: Size) {
  if @tasks[task].flights.has(flight) { return }
  @tasks[task].flights.push(flight)
  @constraints.push(@setting_off(task, flight))
  @require_cover(task, trip, flight)
}

// Says that a task is done by the day that the pet sets off for this flight's country.
pub fn Needs.setting_off(self, task: Size, flight: Size) -> Constraint {
  journey = @journeys[@journeys.partition_point(it => it.last_flight < flight)]
  target = Event.takeoff(journey.first_flight)
  Constraint { source: :task(task), target, gap: 0, flight, cause: :setting_off }
}

// Returns an event's position in a pet's network, where the tasks come first.
pub fn Needs.position(self, event: Event) -> Size {
  match event {
    :task(task) => task
    :birth => @tasks.size
    :takeoff(flight) => @tasks.size + 1 + 2 * flight
    :landing(flight) => @tasks.size + 2 + 2 * flight
  }
}

// Call this when the trip's flights have moved to other dates.
pub fn Needs.reschedule(edit self, trip: Trip) { @journeys = itinerary.journeys(trip.flights) }

pub spec fn Needs.rescheduled(self, trip: Trip) -> Needs {
  Needs { ..self, journeys: itinerary.journeys(trip.flights) }
}

pub fn Needs.without_deadlines(self) -> Needs {
  Needs { ..self, constraints: @constraints.filter(constraint => not constraint.is_deadline()) }
}

// Leaves out the flights' deadlines and expiries, and has the pet wait at home for its last
// journey, so that no day is lost to the others.
pub fn Needs.without_flights(self) -> Needs {
  constraints = @constraints.filter(it => not it.source.is_flight() and not it.target.is_flight())
  Needs { ..self, constraints, renewals: [], journeys: @journeys.last_items(1) }
}

// Returns one pet's network. It has a limit for each constraint, in the same order, and then those
// for the pet's own doses.
pub fn Needs.network(self, trip: Trip, pet: Pet) -> Network {
  claim @lines_up_with(result)
  claim if @series.is_empty() { result.limits.size == @constraints.size }
  claim every task in 0..@tasks.size {
    if @course(trip, task) is some(course) {
      lacks_lost_records(result.events[task], course, recorded_doses(pet, @tasks[task].step))
    }
  }

  claim if pet.has_no_record_after(trip.today) { result.has_only_past_records() }

  var events = List.filled_by(@tasks.size, task => @choices_for(task, trip, pet))

  // After one of these dates, a later one may really be sooner, so no task can be made to follow
  // it.
  out_of_turn = itinerary.dates_out_of_turn(@journeys)
  for task in @tasks {
    for earlier in task.after { events[earlier].blocked.extend(out_of_turn) }
  }

  events.push(choices.only(pet.born))
  for flight in trip.flights {
    events.push(choices.only(flight.leaves))
    events.push(choices.only(flight.arrives))
  }

  var limits = @constraints.map(constraint => @limit(constraint))
  limits.append(@dose_limits())
  Network { events, limits, conditions: @dose_conditions(trip) }
}

// Whether the network begins with a limit for each constraint, and only its tasks have open days.
pub spec fn Needs.lines_up_with(self, network: Network) -> Bool {
  network.events.size >= @tasks.size
    and (every event in @tasks.size..network.events.size {
      network.events[event].opens > network.events[event].closes
    })
    and network.limits.size >= @constraints.size
    and every index, constraint in @constraints {
      network.limits[index].gap == constraint.gap
        and (if constraint.source is :task(task) { network.limits[index].source == task })
        and (if constraint.target is :task(task) { network.limits[index].target == task })
    }
}

pub fn Needs.limit(self, constraint: Constraint) -> Limit {
  source = @position(constraint.source)
  Limit { source, target: @position(constraint.target), gap: constraint.gap }
}

fn Needs.choices_for(self, task: Size, trip: Trip, pet: Pet) -> Choices {
  claim if pet.has_no_record_after(trip.today) {
    every day in result.settled { day <= result.opens }
  }

  claim if @course(trip, task) is some(course) {
    lacks_lost_records(result, course, recorded_doses(pet, @tasks[task].step))
  }

  Task { step, flights, role, .. } = @tasks[task]
  if role is :recorded(dose) { return choices.only(dose.day) }
  var found = @openings(trip, step, flights[0])
  if role is :booster { return found }

  found.settled = pet.records.filter(record => record.step == step.name).map(record => record.day)
  if @course(trip, task) is some(course) {
    keep_alive(edit found, course, recorded_doses(pet, step))
  }

  found
}

// Returns the days on which a step can be done for a flight, with no deadline.
pub fn Needs.openings(self, trip: Trip, step: Step, flight: Size) -> Choices {
  closure = trip.closures.get(step.provider) else Closure {}
  var found = Choices {
    opens: trip.today,
    closes: days.last_day,
    closed_weekdays: closure.weekdays,
    blocked: closure.spans,
    stays: itinerary.stays_before(@journeys, flight),
  }

  // A dose's date has to tell which other doses and flights it comes before.
  if step.lasts is not none { found.blocked.extend(itinerary.dates_out_of_turn(@journeys)) }
  found
}
