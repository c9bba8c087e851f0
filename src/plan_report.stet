// Writes a plan out for the people who will follow it.
import ./appointments { Appointment }
import ./days { Day }
import ./itinerary
import ./needs { Needs, Task }
import ./plan { PetPlan, Plan }
import ./trip { Trip }
import ./windows { Window }
import ./wording

const window_note =
  "Each window is as wide as the rules allow. Moving a step within it may move others too.\n"

// One doing of a step, which may serve the tasks of several borders. It has no window if it's done.
data Doing { tasks: List<Task>, day: Day, window: Window? }

// Tasks are only merged if they're side by side, so that the result keeps their order.
fn doings(needs: Needs, pet: PetPlan, tasks: [Size]) -> List<Doing> {
  var merged = List<Doing>()
  for index in tasks {
    task = needs.tasks[index]
    entry = pet.entries[index]
    if edit merged.last() is some(last)
        and last.tasks[0].step == task.step
        and last.day == entry.day
        and (last.window is none) == (entry.window is none) {
      last.tasks.push(task)
      if (last.window, entry.window) is (some(a), some(b)) {
        last.window = Window { first: max(a.first, b.first), last: min(a.last, b.last) }
      }
    } else {
      merged.push(Doing { tasks: [task], day: entry.day, window: entry.window })
    }
  }

  merged
}

// All of a pet's doings, from first to last.
fn timeline(needs: Needs, pet: PetPlan) -> List<Doing> {
  tasks = List.filled_by(needs.tasks.size, task => Size(task))
  doings(
    needs,
    pet,
    tasks.sorted_by(it => (pet.entries[it].day, pet.entries[it].window is not none)),
  )
}

fn place(trip: Trip, needs: Needs, day: Day) -> Text {
  journey = itinerary.journey_to_place_of(needs.journeys, day) else return "at home"
  "in {trip.flights[journey.last_flight].country}"
}

fn limits(window: Window) -> Text {
  "earliest {days.show(window.first)}, latest {days.show(window.last)}"
}

pub fn calendar(trip: Trip, needs: Needs, plan: Plan) -> Text {
  var text = "OWNER'S CALENDAR, as of {days.show(trip.today)}\n{window_note}"
  for index, pet in plan.pets {
    var past = ""
    for doing in timeline(needs, pet) {
      if doing.window is none {
        past.add("  Done: {wording.title(trip, doing.tasks)}, {days.show(doing.day)}\n")
      }
    }

    past.add(wording.rejections(trip, needs, pet.rejections))
    if not past.is_empty() { text.add("\n{trip.pets[index].name} so far\n{past}") }
  }

  for journey in needs.journeys {
    for appointment in plan.appointments {
      flights_taken = itinerary.journey_to_place_of(needs.journeys, appointment.day)
          .map(it => it.last_flight + 1)
        else 0
      if flights_taken == journey.first_flight {
        text.add(appointment_text(trip, needs, plan, appointment))
      }
    }

    for flight in trip.flights[journey.first_flight..=journey.last_flight] {
      text.add("\n{days.show(flight.leaves)}  Fly to {wording.visit(flight)}, ")
      text.add("arriving {days.show(flight.arrives)}\n")
    }
  }

  text
}

fn appointment_text(trip: Trip, needs: Needs, plan: Plan, appointment: Appointment) -> Text {
  day = appointment.day
  var text = "\n{days.show(day)}  {appointment.provider.title}, {place(trip, needs, day)}\n"
  for pet, bookings in appointment.bookings.group_by(booking => booking.pet) {
    for doing in doings(needs, plan.pets[pet], bookings.map(booking => booking.task)) {
      window = doing.window else panic("only a task with a window is booked")
      text.add("  {trip.pets[pet].name}: {wording.title(trip, doing.tasks)}\n")
      text.add("      {limits(window)}\n")
    }
  }

  text
}

pub fn checklist(trip: Trip, needs: Needs, plan: Plan) -> Text {
  var text = "VET'S CHECKLIST, as of {days.show(trip.today)}\n{window_note}"
  for index, pet in plan.pets {
    text.add("\n{trip.pets[index].name}, born {days.show(trip.pets[index].born)}\n")
    rejected = pet.rejections.filter(it => needs.tasks[it.task].step.provider is :vet)
    text.add(wording.rejections(trip, needs, rejected))

    for_vet = timeline(needs, pet).filter(doing => doing.tasks[0].step.provider is :vet)
    if for_vet.is_empty() { text.add("  Nothing is needed from the vet.\n") }
    for doing in for_vet { text.add(checklist_item(trip, needs, doing)) }
  }

  text
}

fn checklist_item(trip: Trip, needs: Needs, doing: Doing) -> Text {
  name = doing.tasks[0].step.name
  heading = "{days.show(doing.day)}  {wording.title(trip, doing.tasks)} ({name})"
  window = doing.window else return "  [x] {heading}\n"
  var text = "  [ ] {heading}, {place(trip, needs, doing.day)}\n      {limits(window)}\n"
  for flight in doing.tasks.flat_map(task => task.flights).map(index => trip.flights[index]) {
    for rule in flight.rules {
      if rule.earlier == :step(name) or rule.later == :step(name) {
        text.add("      {wording.visit(flight)}: {rule.line.text}\n")
      }
    }
  }

  text
}

pub fn delay(trip: Trip, plan: Plan) -> Text {
  most = plan.delay() else return "FLIGHT DELAY\nThe plan can absorb any delay.\n"
  amount = if most == 0 { "no delay" } else { "a delay of up to {wording.day_count(most)}" }
  var text = "FLIGHT DELAY\nThe plan can absorb {amount}. One day more would break:\n"
  for index, pet in plan.pets {
    if pet.margin is some(margin) and margin.days == most {
      text.add("  For {trip.pets[index].name}, {wording.requirement(trip, margin.constraint)}\n")
    }
  }

  text
}
