// Checks a finished plan against the rules as the agent wrote them.
//
// It's a second opinion, so it deliberately uses neither the constraints nor the networks that the
// plan came from.
import ./days { Day }
import ./needs { Task }
import ./plan { Entry, PetPlan, Plan }
import ./rules { Point, Rule }
import ./trip { Flight, Pet, Trip }

// `required` has the tasks that every pet has to have.
pub fn passes(trip: Trip, required: [Task], plan: Plan) -> Bool {
  if plan.pets.size != trip.pets.size { return false }
  if plan.pets.any(pet => pet.entries.size != pet.needs.tasks.size) { return false }
  turns = doing_turns(plan) else return false
  for index, pet in trip.pets {
    (tasks, entries) = (plan.pets[index].needs.tasks[..], plan.pets[index].entries[..])
    if tasks.first_items(required.size) != required { return false }
    if not keeps_bookings(pet, plan.pets[index]) { return false }
    for task, entry in entries {
      if not is_possible(trip, pet, tasks[task], entry) { return false }
      if (entry.window is none) != (turns[index][task] is none) { return false }
    }

    for flight in 0..trip.flights.size {
      crossing = Crossing {
        flights: trip.flights,
        flight,
        pet,
        tasks,
        entries,
        turns: turns[index],
      }

      if not trip.flights[flight].rules.all(rule => crossing.meets(rule)) { return false }
      for task in required {
        if task.step.lasts is not none
            and task.flights.has(flight)
            and not crossing.is_covered(task.step.name) {
          return false
        }
      }
    }
  }

  true
}

// Returns where each pet's tasks come among all the doings. It's none if one is planned twice, or
// as another step, or in an appointment that has the wrong day or provider.
fn doing_turns(plan: Plan) -> List<List<Size?>>? {
  unplanned: Size? = none
  var turns = plan.pets.map(pet => List.filled(pet.entries.size, unplanned)), turn: Size = 0
  for appointment in plan.appointments {
    for doing in appointment.doings {
      if not (doing.window.first <= appointment.day <= doing.window.last) { return none }
      pet = try plan.pets.get(doing.pet)
      tasks = pet.needs.tasks
      for task in doing.tasks {
        entry = try pet.entries.get(task)
        if appointment.day != entry.day
            or appointment.provider != tasks[task].step.provider
            or tasks[task].step != tasks[doing.tasks[0]].step
            or turns[doing.pet][task] is not none {
          return none
        }

        turns[doing.pet][task] = turn
      }

      turn += 1
    }
  }

  turns
}

// Whether each booking is either not used, or kept by a doing of its step that's planned for
// its day, and nothing else is said to be kept.
fn keeps_bookings(pet: Pet, planned: PetPlan) -> Bool {
  if planned.kept.size != pet.bookings.size { return false }
  for at, booking in pet.bookings {
    task = planned.kept[at] else continue
    entry = planned.entries.get(task) else return false
    if entry.window is none
        or entry.day != booking.day
        or planned.needs.tasks[task].step.name != booking.step {
      return false
    }
  }

  true
}

// Whether the step really was done on that day, or really can be.
fn is_possible(trip: Trip, pet: Pet, task: Task, entry: Entry) -> Bool {
  day = entry.day
  window = entry.window
    else return pet.records.any(record => record.step == task.step.name and record.day == day)
  is_closed = trip.closures.get(task.step.provider) is some(closure)
    and (closure.weekdays.has(days.weekday(day)) or closure.spans.any(span => span.has(day)))
  trip.today <= window.first <= day <= window.last
    and not is_closed
    and flights_taken(trip.flights, day) is some(taken)
    and task.flights.all(flight => taken <= flight)
}

// Returns how many flights come before a step on this day, or none if the pet is on its way.
fn flights_taken(flights: [Flight], day: Day) -> Int? {
  if day <= flights[0].leaves { return 0 }
  for next in 1..flights.size {
    stays = flights[next - 1].visit is :enter
    if stays and flights[next - 1].arrives <= day <= flights[next].leaves { return next }
  }

  none
}

// One pet's arrival in one country.
type Crossing {
  flights: [Flight],
  flight: Size,
  pet: read Pet,
  tasks: [Task],
  entries: [Entry],
  turns: [Size?],
}

// When a point of a rule falls. Whatever their dates, what has happened comes first, then the
// doings, by the flights before them and by their turns, and last the flights that they're for.
data When { day: Day, order: (Int, Int) }

fn past(day: Day) -> When { When { day, order: (-1, 0) } }
fn flown(day: Day) -> When { When { day, order: (Int.max_value(), 0) } }

fn Crossing.meets(self, rule: Rule) -> Bool {
  (some(first), some(second)) = (@find(rule.earlier), @find(rule.later)) else return false
  var latest = first
  if rule.earlier is :step(name) and rule.later is not :step(_) and @lasts(name) {
    latest = (@latest_dose(name) else return false).when
  }

  second.day - first.day >= rule.min_days
    and (rule.max_days is none or rule.max_days is some(most) and second.day - latest.day <= most)
    and first.order <= second.order
}

fn Crossing.lasts(self, name: Str) -> Bool {
  @tasks.any(task => task.step.name == name and task.step.lasts is not none)
}

// One dose of a step that lasts, and the last day of its cover.
data Given { when: When, until: Int }

// Returns the first dose that counts and every later one, in the order that the pet has them.
fn Crossing.doses(self, name: Str) -> List<Given>? {
  first = try @find(:step(name))
  var found = List<Given>()
  for record in @pet.records {
    if first == past(first.day) and record.step == name and record.day >= first.day {
      found.push(Given { when: past(record.day), until: try record.until })
    }
  }

  for at, task in @tasks {
    if task.step.name == name and @turns[at] is not none {
      when = try @when(at)
      found.push(Given { when, until: when.day + try task.step.lasts })
    }
  }

  found.sort_by(it => (it.when.order, it.when.day))
  if found.first()?.when == first { found } else { none }
}

// Returns the latest dose that the pet has had when it sets off for this country.
fn Crossing.latest_dose(self, name: Str) -> Given? {
  copy try (try @doses(name)).last_where(it => it.when.order.0 <= @flight)
}

fn Crossing.is_covered(self, name: Str) -> Bool {
  doses = @doses(name) else return false
  for at in 1..doses.size {
    if not (doses[at - 1].when.day < doses[at].when.day <= doses[at - 1].until) { return false }
  }

  end = @find(if @flights[@flight].visit is :transit { :exit } else { :arrival })
  (some(dose), some(last)) = (@latest_dose(name), end) else return false
  last.day <= dose.until
    and @flights[..@flight + 1].all(it => max(it.leaves, it.arrives) <= dose.until)
}

fn Crossing.when(self, task: Size) -> When? {
  day = @entries[task].day
  turn = @turns[task] else return past(day)
  When { day, order: (try flights_taken(@flights, day), turn) }
}

fn Crossing.find(self, point: Point) -> When? {
  match point {
    :step(name) =>
      @when(try @tasks.find_where(it => it.step.name == name and it.flights.has(@flight)))
    :birth => past(@pet.born)
    :departure => {
      last_stay = @flights[..@flight].find_last_where(it => it.visit is :enter) else -1
      flown(@flights[last_stay + 1].leaves)
    }
    :arrival => flown(@flights[@flight].arrives)
    :exit => flown(@flights.get(@flight + 1)?.leaves else @flights[@flight].arrives)
  }
}
