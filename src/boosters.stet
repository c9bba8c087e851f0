// What the countries ask of a step that lasts. That first narrows a pet's choices for the first
// dose, and once those are known, it adds a task for each booster.
part of needs

fn Needs.require_cover(edit self, task: Size, trip: Trip, flight: Size) {
  lasts = @tasks[task].step.lasts else return
  is_transit = trip.flights[flight].visit is :transit
  var source: Event = if is_transit { :takeoff(flight + 1) } else { :landing(flight) }

  // Across the date line, the pet may have been on a later date before then.
  for earlier in 0..flight + 1 {
    for event in [Event.takeoff(earlier), :landing(earlier)] {
      if flight_day(trip, event) > flight_day(trip, source) { source = event }
    }
  }

  @renewals.push(Constraint { source, target: :task(task), gap: -lasts, flight, cause: :cover })
}

fn Needs.renewals_of(self, task: Size) -> List<Constraint> {
  @renewals.filter(it => it.target == :task(task))
}

pub fn flight_day(trip: Trip, event: Event) -> Day {
  match event {
    :takeoff(flight) => trip.flights[flight].leaves
    :landing(flight) => trip.flights[flight].arrives
    :task(_) | :birth => panic("a renewal counts back from a flight")
  }
}

// Returns the journey with the latest date, up to this flight's. The pet has had a dose when it
// sets off for the flight's country if it's by that date, which the date line can put after its
// own.
pub fn Needs.latest_start(self, flight: Size) -> Journey {
  @journeys.filter(it => it.first_flight <= flight).max_by(it => it.leaves)
    else panic("the first journey has the first flight")
}

// It has a border for each of the task's renewals. Returns none if there aren't any, as for a
// booster or a step that doesn't last.
pub fn Needs.course(self, trip: Trip, task: Size) -> Course? {
  Task { step, role: :first, .. } = @tasks[task] else return none
  lasts = step.lasts else return none
  borders = @renewals_of(task).map(it => {
    day = flight_day(trip, it.source)
    ask: Ask = if it.cause is :cover { :cover_through(day) } else { :dose_since(day + it.gap) }
    Border { sets_off: @latest_start(it.flight).leaves, ask }
  })

  closes = (try borders.last()).sets_off
  Course { lasts, borders, openings: Choices { ..@openings(trip, step, @last_flight()), closes } }
}

// A booster may be given during any stay before this flight.
fn Needs.last_flight(self) -> Size { @journeys[@journeys.size - 1].last_flight }

// Returns the records of a step that lasts, from first to last.
pub fn recorded_doses(pet: Pet, step: Step) -> List<Dose> {
  claim every later in 0..result.size {
    every at in 0..later { result[at].day <= result[later].day }
  }

  pet.records
    .filter(it => it.step == step.name)
    .map(it => Dose { day: it.day, until: it.until else panic("its step lasts") })
    .sorted_by(it => it.day)
}

pub spec fn lacks_lost_records(choices: Choices, course: Course, records: [Dose]) -> Bool {
  every at, record in records {
    if at < course.record_setbacks(records).size { not choices.settled.has(record.day) }
  }
}

// Leaves just the first doses whose cover can be kept up to the last border.
fn keep_alive(edit choices: Choices, course: Course, records: [Dose]) {
  lost = course.record_setbacks(records).size
  if lost > 0 { choices.settled.retain(day => day > records[lost - 1].day) }
  if course.too_early() is some(early) {
    choices.blocked.push(Span { first: days.first_day, last: early.last_day })
  }
}

// Returns the pet without the records whose cover has lapsed by today.
pub fn Needs.without_lapsed_records(self, pet: Pet, today: Day) -> Pet {
  var left = copy pet
  for Task { step, .. } in @tasks {
    lasts = step.lasts else continue
    records = recorded_doses(pet, step)
    lapsed = records[..cover.until_today(today, lasts).record_setbacks(records).size]
    last = lapsed.last() else continue
    left.records.retain(it => it.step != step.name or it.day > last.day)
  }

  left
}

// Returns the renewal that a setback breaks.
pub fn Needs.broken_by(self, trip: Trip, task: Size, setback: Setback) -> Constraint {
  asked = @renewals_of(task)
  if setback.too_old_for is some(border) { return asked[border] }

  until = setback.dose.until
  covers = asked.filter(it => it.cause is :cover)
  broken = covers.first_where(it => flight_day(trip, it.source) > until) else covers[0]
  Constraint { ..broken, cause: :lapse(@tasks[task].step.name, until) }
}

// Returns the days from this dose through the last day of its cover. Its step has to last.
pub fn Task.cover_days(self) -> Int {
  if @role is :recorded(dose) { return dose.until - dose.day }
  @step.lasts else panic("only a step that lasts has doses")
}

// Returns one pet's own needs, which have the fewest boosters that will do. `latest` has the last
// day of each task's window, or none if it's done. One schedule has all those days, and no sooner
// first dose needs fewer boosters, so no plan has fewer for any step.
pub fn Needs.with_boosters(self, trip: Trip, pet: Pet, latest: [Day?]) -> Needs {
  var own = copy self
  for task, last_day in latest {
    course = @course(trip, task) else continue
    start = last_day.map(day => course.dose_on(day))
      else recorded_doses(pet, @tasks[task].step).last()
      else panic("a task that's done has a record")
    :boosters(found) = course.upkeep(start) else panic("a first dose is one that can be kept alive")

    var doses: List<Size> = [
      if last_day is none { own.add_dose(task, :recorded(start), task) } else { task },
    ]
    for _ in found {
      doses.push(own.add_dose(task, :booster, doses[doses.size - 1]))
    }

    own.link_doses(doses, @renewals_of(task))
  }

  own
}

fn Needs.add_dose(edit self, first: Size, role: Role, previous: Size) -> Size {
  after: List<Size> = if role is :booster { [previous] } else { [] }
  @tasks.push(Task { step: @tasks[first].step, flights: [@last_flight()], after, role })
  @tasks.size - 1
}

// The constraints are in the order that lets one pass of a search go along the whole row of doses.
fn Needs.link_doses(edit self, doses: [Size], renewals: [Constraint]) {
  last = doses[doses.size - 1]
  flight = @latest_start(renewals[renewals.size - 1].flight).last_flight
  for at in 1..doses.size {
    (source, target) = (Event.task(doses[at - 1]), Event.task(doses[at]))
    @constraints.push(Constraint { source, target, gap: 1, flight, cause: :cover })
  }

  for at in reverse 1..doses.size {
    (source, target) = (Event.task(doses[at]), Event.task(doses[at - 1]))
    gap = -@tasks[doses[at - 1]].cover_days()
    @constraints.push(Constraint { source, target, gap, flight, cause: :cover })
  }

  if @tasks[last].role is :booster { @constraints.push(@setting_off(last, flight)) }

  // Which dose is the latest at a border can differ from plan to plan.
  for renewal in renewals {
    @constraints.push(@applied_to(last, renewal))
    for at in 1..doses.size {
      @provisos.push(Proviso { constraint: @applied_to(doses[at - 1], renewal), next: doses[at] })
    }
  }
}

fn Needs.applied_to(self, dose: Size, renewal: Constraint) -> Constraint {
  gap = if renewal.cause is :cover { -@tasks[dose].cover_days() } else { renewal.gap }
  Constraint { ..renewal, target: :task(dose), gap }
}

fn Needs.condition(self, trip: Trip, proviso: Proviso) -> Condition {
  Constraint { source, target, gap, flight, .. } = proviso.constraint
  Condition {
    source: proviso.next,
    after: @latest_start(flight).leaves,
    target: @position(target),
    not_before: flight_day(trip, source) + gap,
  }
}

// Returns the constraints that apply to a schedule.
pub fn Needs.in_force(self, schedule: [Day]) -> List<Constraint> {
  provided = @provisos.filter(it => schedule[it.next] > @latest_start(it.constraint.flight).leaves)
  @constraints + provided.map(it => it.constraint)
}
