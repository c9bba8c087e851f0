// What the countries ask of a step that lasts, and what that leaves of one pet's choices.
part of needs

fn Needs.require_cover(edit self, task: Size, trip: Trip, flight: Size) {
  lasts = @tasks[task].step.lasts else return
  is_transit = trip.flights[flight].visit is :transit
  source: Event = if is_transit { :takeoff(flight + 1) } else { :landing(flight) }
  @renewals.push(Constraint { source, target: :task(task), gap: -lasts, flight, cause: :cover })
}

fn Needs.renewals_of(self, task: Size) -> List<Constraint> {
  @renewals.filter(it => it.target == :task(task))
}

pub fn flight_day(trip: Trip, event: Event) -> Day {
  match event {
    :takeoff(flight) => trip.flights[flight].leaves
    :landing(flight) => trip.flights[flight].arrives
    :task(_) | :birth => panic("a renewal counts back from a flight")
  }
}

// Returns the journey that this flight is a part of.
pub fn Needs.journey_of(self, flight: Size) -> Journey {
  @journeys.first_where(it => flight <= it.last_flight) else panic("a trip ends with an entry")
}

// Returns none unless the task is the first dose of a step that lasts. There's a border for each of
// its renewals.
pub fn Needs.course(self, trip: Trip, task: Size) -> Course? {
  Task { step, flights, .. } = @tasks[task]
  lasts = step.lasts else return none
  var borders = @renewals_of(task).map(it => {
    Border {
      sets_off: @journey_of(it.flight).leaves,
      ask: :cover_through(flight_day(trip, it.source)),
    }
  })

  // Even with no flight to catch, cover that has run out by today is no use.
  if borders.is_empty() {
    borders.push(Border { sets_off: trip.today, ask: :cover_through(trip.today) })
  }

  openings = @openings(trip, step, flights[flights.size - 1])
  Course {
    lasts,
    borders,
    openings: Choices { ..openings, closes: borders[borders.size - 1].sets_off },
  }
}

// Returns the records of a step that lasts, from first to last.
pub fn recorded_doses(pet: Pet, step: Step) -> List<Dose> {
  pet.records
    .filter(it => it.step == step.name)
    .map(it => Dose { day: it.day, until: it.until else panic("its step lasts") })
    .sorted_by(it => it.day)
}

// Leaves just the first doses whose cover can be kept up to the last border.
fn keep_alive(edit choices: Choices, course: Course, records: [Dose]) {
  lost = course.record_setbacks(records).size
  if lost > 0 { choices.settled.retain(day => day > records[lost - 1].day) }
  if course.too_early() is some(early) {
    choices.blocked.push(Span { first: days.first_day, last: early.last_day })
  }
}

// Returns the renewal that a setback breaks.
pub fn Needs.broken_by(self, trip: Trip, task: Size, setback: Setback) -> Constraint {
  asked = @renewals_of(task)
  until = setback.dose.until
  covers = asked.filter(it => it.cause is :cover)
  broken = covers.first_where(it => flight_day(trip, it.source) > until) else covers[0]
  Constraint { ..broken, cause: :lapse(@tasks[task].step.name, until) }
}
