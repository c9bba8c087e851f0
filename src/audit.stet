// Checks a finished plan against the rules as the agent wrote them.
//
// It's a second opinion, so it deliberately uses neither the constraints nor the networks that the
// plan came from.
import ./days { Day }
import ./needs { Task }
import ./plan { Entry, Plan }
import ./rules { Point, Rule }
import ./trip { Flight, Pet, Trip }

pub fn passes(trip: Trip, tasks: [Task], plan: Plan) -> Bool {
  if plan.pets.size != trip.pets.size { return false }
  for index, pet in trip.pets {
    entries = plan.pets[index].entries
    if entries.size != tasks.size { return false }
    for task, entry in entries {
      if not is_possible(trip, pet, tasks[task], entry) { return false }
    }

    for flight in 0..trip.flights.size {
      crossing = Crossing { flights: trip.flights, flight, born: pet.born, tasks, entries }
      if not trip.flights[flight].rules.all(rule => crossing.meets(rule)) { return false }
    }
  }

  true
}

// Whether the step really was done on that day, or really can be.
fn is_possible(trip: Trip, pet: Pet, task: Task, entry: Entry) -> Bool {
  day = entry.day
  window = entry.window
    else return pet.records.any(record => record.step == task.step.name and record.day == day)
  is_closed = trip.closures.get(task.step.provider) is some(closure)
    and (closure.weekdays.has(days.weekday(day)) or closure.spans.any(span => span.has(day)))
  trip.today <= window.first <= day <= window.last
    and not is_closed
    and task.flights.all(flight => is_in_reach(trip.flights, flight, day))
}

// Whether, on this day, the pet is at home or in a country that it entered before this flight.
fn is_in_reach(flights: [Flight], flight: Size, day: Day) -> Bool {
  for index in 0..flight {
    stays = flights[index].visit is :enter
    if stays and flights[index].arrives <= day <= flights[index + 1].leaves { return true }
  }

  day <= flights[0].leaves
}

// One pet's arrival in one country.
type Crossing { flights: [Flight], flight: Size, born: Day, tasks: [Task], entries: [Entry] }

fn Crossing.meets(self, rule: Rule) -> Bool {
  (some((first, first_is_past)), some((second, second_is_past))) =
    (@find(rule.earlier), @find(rule.later)) else return false
  second - first >= rule.min_days
    and (rule.max_days is none or rule.max_days is some(most) and second - first <= most)
    and (first_is_past or not second_is_past)
}

// Returns the point's day, and whether it has already happened.
fn Crossing.find(self, point: Point) -> (Day, Bool)? {
  match point {
    :step(name) => {
      task = try @tasks.find_where(it => it.step.name == name and it.flights.has(@flight))
      (@entries[task].day, @entries[task].window is none)
    }
    :birth => (@born, true)
    :departure => {
      last_stay = @flights[..@flight].find_last_where(it => it.visit is :enter) else -1
      (@flights[last_stay + 1].leaves, false)
    }
    :arrival => (@flights[@flight].arrives, false)
    :exit => (@flights.get(@flight + 1)?.leaves else @flights[@flight].arrives, false)
  }
}
