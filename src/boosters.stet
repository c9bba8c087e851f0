// What the countries ask of a step that lasts. That first narrows a pet's choices for the first
// dose, and once those are known, it adds a task for each booster.
part of needs

// What one country asks of the latest dose that the pet has had when it sets off. `task` is the
// step's first dose, and `end` is the takeoff or landing that the latest has to be good for.
pub data Renewal { task: Size, flight: Size, end: Event, term: Term }
pub type Term = covered | maximum(rule: Rule, days: Int)

// One pet's tasks for a step that lasts, from the dose that the boosters go on from to the last.
data Series { doses: List<Size>, renewals: List<Renewal> }

fn Needs.require_cover(edit self, task: Size, trip: Trip, flight: Size) {
  if @tasks[task].step.lasts is none { return }
  is_transit = trip.flights[flight].visit is :transit
  var end: Event = if is_transit { :takeoff(flight + 1) } else { :landing(flight) }

  // Across the date line, the pet may have been on a later date before then.
  for earlier in 0..flight + 1 {
    for event in [Event.takeoff(earlier), :landing(earlier)] {
      if flight_day(trip, event) > flight_day(trip, end) { end = event }
    }
  }

  @renewals.push(Renewal { task, flight, end, term: :covered })
}

fn Needs.renewals_of(self, task: Size) -> List<Renewal> { @renewals.filter(it => it.task == task) }

pub fn flight_day(trip: Trip, event: Event) -> Day {
  match event {
    :takeoff(flight) => trip.flights[flight].leaves
    :landing(flight) => trip.flights[flight].arrives
    :task(_) | :birth => panic("only a takeoff or a landing has a flight's day")
  }
}

// Returns the journey with the latest date, up to this flight's. The pet has had a dose when it
// sets off for the flight's country if it's by that date, which the date line can put after its
// own.
pub fn Needs.latest_start(self, flight: Size) -> Journey {
  @journeys.filter(it => it.first_flight <= flight).max_by(it => it.leaves)
    else panic("the first journey has the first flight")
}

// It has a border for each of the task's renewals. Returns none if there aren't any, as for a
// booster or a step that doesn't last.
pub fn Needs.course(self, trip: Trip, task: Size) -> Course? {
  Task { step, role: :first, .. } = @tasks[task] else return none
  lasts = step.lasts else return none
  borders = @renewals_of(task).map(it => {
    day = flight_day(trip, it.end)
    ask: Ask = match it.term {
      :covered => :cover_through(day)
      :maximum(_, most) => :dose_since(day - most)
    }

    Border { sets_off: @latest_start(it.flight).leaves, ask }
  })

  closes = (try borders.last()).sets_off
  Course { lasts, borders, openings: Choices { ..@openings(trip, step, @last_flight()), closes } }
}

// A booster may be given during any stay before this flight.
fn Needs.last_flight(self) -> Size { @journeys[@journeys.size - 1].last_flight }

// Returns the records of a step that lasts, from first to last.
pub fn recorded_doses(pet: Pet, step: Step) -> List<Dose> {
  claim every later in 0..result.size {
    every at in 0..later { result[at].day <= result[later].day }
  }

  pet.records
    .filter(it => it.step == step.name)
    .map(it => Dose { day: it.day, until: it.until else panic("its step lasts") })
    .sorted_by(it => it.day)
}

pub spec fn lacks_lost_records(choices: Choices, course: Course, records: [Dose]) -> Bool {
  every at, record in records {
    if at < course.record_setbacks(records).size { not choices.settled.has(record.day) }
  }
}

// Leaves just the first doses whose cover can be kept up to the last border.
fn keep_alive(edit choices: Choices, course: Course, records: [Dose]) {
  lost = course.record_setbacks(records).size
  if lost > 0 { choices.settled.retain(day => day > records[lost - 1].day) }
  if course.too_early() is some(early) {
    choices.blocked.push(Span { first: days.first_day, last: early.last_day })
  }
}

// Returns the pet without the records whose cover has lapsed by today.
pub fn Needs.without_lapsed_records(self, pet: Pet, today: Day) -> Pet {
  var left = copy pet
  for Task { step, .. } in @tasks {
    lasts = step.lasts else continue
    records = recorded_doses(pet, step)
    lapsed = records[..cover.until_today(today, lasts).record_setbacks(records).size]
    last = lapsed.last() else continue
    left.records.retain(it => it.step != step.name or it.day > last.day)
  }

  left
}

// Returns what a renewal asks of one dose, which is that of the task `given`.
fn Needs.asked_of(self, renewal: Renewal, given: Size, dose: Dose) -> Constraint {
  (gap, cause): (Int, Cause) = match renewal.term {
    :covered => (dose.day - dose.until, :cover(@tasks[given].step.name, dose))
    :maximum(rule, most) => (-most, :expiry(rule))
  }

  Constraint { source: renewal.end, target: :task(given), gap, flight: renewal.flight, cause }
}

// Returns the constraint that a setback's dose breaks.
pub fn Needs.broken_by(self, trip: Trip, task: Size, setback: Setback) -> Constraint {
  asked = @renewals_of(task)
  if setback.too_old_for is some(border) { return @asked_of(asked[border], task, setback.dose) }

  covers = asked.filter(it => it.term is :covered)
  broken = covers.first_where(it => flight_day(trip, it.end) > setback.dose.until) else covers[0]
  @asked_of(broken, task, setback.dose)
}

// Returns the days from this dose through the last day of its cover. Its step has to last.
pub fn Task.cover_days(self) -> Int {
  if @role is :recorded(dose) { return dose.until - dose.day }
  @step.lasts else panic("only a step that lasts has doses")
}

// Returns one pet's own needs, which have the fewest boosters that will do. `latest` has the last
// day of each task's window, or none if it's done. One schedule has all those days, and no sooner
// first dose needs fewer boosters, so no plan has fewer for any step.
pub fn Needs.with_boosters(self, trip: Trip, pet: Pet, latest: [Day?]) -> Needs {
  var own = copy self
  for task, last_day in latest {
    course = @course(trip, task) else continue
    start = last_day.map(day => course.dose_on(day))
      else recorded_doses(pet, @tasks[task].step).last()
      else panic("a task that's done has a record")
    :boosters(found) = course.upkeep(start) else panic("a first dose is one that can be kept alive")

    var doses: List<Size> = [
      if last_day is none { own.add_dose(task, :recorded(start), task) } else { task },
    ]
    for _ in found {
      doses.push(own.add_dose(task, :booster, doses[doses.size - 1]))
    }

    own.series.push(Series { doses, renewals: @renewals_of(task) })
  }

  own
}

fn Needs.add_dose(edit self, first: Size, role: Role, previous: Size) -> Size {
  after: List<Size> = if role is :booster { [previous] } else { [] }
  @tasks.push(Task { step: @tasks[first].step, flights: [@last_flight()], after, role })
  @tasks.size - 1
}

// Returns the most days that a renewal allows from this dose to its end.
fn Renewal.days_from(self, dose: Task) -> Int {
  if @term is :maximum(_, most) { most } else { dose.cover_days() }
}

// Returns the limits that keep each booster after the dose before it and within its cover, and have
// the last dose meet every renewal. Their order lets one pass of a search go along a whole series.
fn Needs.dose_limits(self) -> List<Limit> {
  var limits = List<Limit>()
  for Series { doses, renewals } in @series {
    for at in 1..doses.size {
      limits.push(Limit { source: doses[at - 1], target: doses[at], gap: 1 })
    }

    for at in reverse 1..doses.size {
      gap = -@tasks[doses[at - 1]].cover_days()
      limits.push(Limit { source: doses[at], target: doses[at - 1], gap })
    }

    last = doses[doses.size - 1]
    if @tasks[last].role is :booster {
      flight = @latest_start(renewals[renewals.size - 1].flight).last_flight
      limits.push(@limit(@setting_off(last, flight)))
    }

    for renewal in renewals {
      gap = -renewal.days_from(@tasks[last])
      limits.push(Limit { source: @position(renewal.end), target: last, gap })
    }
  }

  limits
}

// Which dose is the latest at a border can differ from plan to plan. So an earlier dose has to meet
// a renewal too, if the next is after the pet sets off for that country.
fn Needs.dose_conditions(self, trip: Trip) -> List<Condition> {
  var conditions = List<Condition>()
  for Series { doses, renewals } in @series {
    for renewal in renewals {
      (sets_off, end) = (@latest_start(renewal.flight).leaves, flight_day(trip, renewal.end))
      for at in 1..doses.size {
        conditions.push(Condition {
          source: doses[at],
          after: sets_off,
          target: doses[at - 1],
          not_before: end - renewal.days_from(@tasks[doses[at - 1]]),
        })
      }
    }
  }

  conditions
}

// Returns what the renewals ask of a schedule's doses: of each step's last, and then of the earlier
// ones whose conditions apply.
pub fn Needs.asked_of_doses(self, schedule: [Day]) -> List<Constraint> {
  var of_last = List<Constraint>(), of_earlier = List<Constraint>()
  for Series { doses, renewals } in @series {
    given =
      doses.map(it => Dose { day: schedule[it], until: schedule[it] + @tasks[it].cover_days() })
    last = doses.size - 1
    for renewal in renewals {
      of_last.push(@asked_of(renewal, doses[last], given[last]))
      sets_off = @latest_start(renewal.flight).leaves
      for at in 0..last {
        if given[at + 1].day > sets_off {
          of_earlier.push(@asked_of(renewal, doses[at], given[at]))
        }
      }
    }
  }

  of_last + of_earlier
}
