// Writes a plan out for the people who will follow it. A task is always looked up in its own pet's
// needs, since only those have that pet's boosters.
import ./appointments { Appointment }
import ./days { Day }
import ./doings { Doing }
import ./itinerary { Journey }
import ./needs { Task, recorded_doses }
import ./plan { PetPlan, Plan }
import ./rules { Step }
import ./trip { Pet, Trip }
import ./windows { Window }
import ./wording

const window_note =
  "Each window is as wide as the rules allow. Moving a step within it may move others too.\n"

// The records that count, each with its tasks and its day. Every record after a first dose is a
// booster.
fn shown_records(pet: Pet, planned: PetPlan) -> List<(List<Task>, Day)> {
  firsts = planned.counted.map(it => (it.tasks.map(task => planned.needs.tasks[task]), it.day))
  var found = copy firsts
  for (tasks, first_day) in firsts {
    if tasks[0].step.lasts is none { continue }
    for dose in recorded_doses(pet, tasks[0].step).filter(it => it.day > first_day) {
      found.push(([Task { ..tasks[0], role: :recorded(dose) }], dose.day))
    }
  }

  found.sorted_by(((_, day)) => day)
}

fn place(trip: Trip, journeys: [Journey], day: Day) -> Text {
  journey = itinerary.journey_to_place_of(journeys, day) else return "at home"
  "in {trip.flights[journey.last_flight].name()}"
}

fn limits(window: Window) -> Text {
  "earliest {days.show(window.first)}, latest {days.show(window.last)}"
}

fn mark(pet: PetPlan, doing: Doing) -> Str {
  if pet.is_booked(doing) { " (booked)" } else { "" }
}

// Lists a pet's bookings that the plan doesn't use, for the steps that are wanted.
fn unused_text(trip: Trip, pet: Pet, planned: PetPlan, is_wanted: fn(Step) -> Bool) -> Text {
  var text = ""
  for booking in planned.unused(pet) {
    step = trip.steps.get(booking.step) else panic("only a step that was declared can be booked")
    if is_wanted(step) {
      text.add("  Booking not used: {step.title}, {days.show(booking.day)}\n")
    }
  }

  text
}

pub fn calendar(trip: Trip, plan: Plan) -> Text {
  var text = "OWNER'S CALENDAR, as of {days.show(trip.today)}\n{window_note}"
  for index, pet in plan.pets {
    var past = ""
    for (tasks, day) in shown_records(trip.pets[index], pet) {
      past.add("  Done: {wording.title(trip, tasks)}, {days.show(day)}\n")
    }

    past.add(wording.rejections(trip, pet.needs, pet.rejections))
    past.add(unused_text(trip, trip.pets[index], pet, _ => true))
    if not past.is_empty() { text.add("\n{trip.pets[index].name} so far\n{past}") }
  }

  journeys = itinerary.journeys(trip.flights)
  for journey in journeys {
    for appointment in plan.appointments {
      if itinerary.flights_taken(journeys, appointment.day) == journey.first_flight {
        text.add(appointment_text(trip, journeys, plan, appointment))
      }
    }

    for flight in trip.flights[journey.first_flight..=journey.last_flight] {
      text.add("\n{days.show(flight.leaves)}  Fly to {wording.visit(flight)}, ")
      text.add("arriving {days.show(flight.arrives)}\n")
    }
  }

  text
}

fn appointment_text(trip: Trip, journeys: [Journey], plan: Plan, appointment: Appointment) -> Text {
  day = appointment.day
  var text = "\n{days.show(day)}  {appointment.provider.title}, {place(trip, journeys, day)}\n"
  for doing in appointment.doings {
    pet = plan.pets[doing.pet]
    title = wording.title(trip, doing.tasks.map(task => pet.needs.tasks[task]))
    text.add("  {trip.pets[doing.pet].name}: {title}{mark(pet, doing)}\n")
    text.add("      {limits(doing.window)}\n")
  }

  text
}

pub fn checklist(trip: Trip, plan: Plan) -> Text {
  var to_do: List<Text> = List.filled(plan.pets.size, "")
  for appointment in plan.appointments {
    if appointment.provider is not :vet { continue }
    for doing in appointment.doings {
      to_do[doing.pet].add(checklist_item(trip, plan.pets[doing.pet], doing))
    }
  }

  var text = "VET'S CHECKLIST, as of {days.show(trip.today)}\n{window_note}"
  for index, pet in plan.pets {
    text.add("\n{trip.pets[index].name}, born {days.show(trip.pets[index].born)}\n")
    rejected = pet.rejections.filter(it => pet.needs.tasks[it.task].step.provider is :vet)
    text.add(wording.rejections(trip, pet.needs, rejected))
    text.add(unused_text(trip, trip.pets[index], pet, step => step.provider is :vet))

    done =
      shown_records(trip.pets[index], pet).filter(((tasks, _)) => tasks[0].step.provider is :vet)
    for (tasks, day) in done { text.add("  [x] {checklist_heading(trip, tasks, day)}\n") }

    text.add(to_do[index])
    if done.is_empty() and to_do[index].is_empty() {
      text.add("  Nothing is needed from the vet.\n")
    }
  }

  text
}

fn checklist_heading(trip: Trip, tasks: [Task], day: Day) -> Text {
  "{days.show(day)}  {wording.title(trip, tasks)} ({tasks[0].step.name})"
}

fn checklist_item(trip: Trip, pet: PetPlan, doing: Doing) -> Text {
  day = doing.day
  tasks = doing.tasks.map(task => pet.needs.tasks[task])
  name = tasks[0].step.name
  var text = "  [ ] {checklist_heading(trip, tasks, day)}, {place(trip, pet.needs.journeys, day)}"
  text.add("{mark(pet, doing)}\n      {limits(doing.window)}\n")
  if tasks[0] is Task { role: :booster, after: [previous], .. } {
    until = pet.entries[previous].day + pet.needs.tasks[previous].cover_days()
    return "{text}      {wording.cover(name, until)}\n"
  }

  for flight in tasks.flat_map(task => task.flights).map(index => trip.flights[index]) {
    for rule in flight.rules {
      if rule.earlier == :step(name) or rule.later == :step(name) {
        text.add("      {wording.visit(flight)}: {rule.line.text}\n")
      }
    }
  }

  text
}

pub fn delay(trip: Trip, plan: Plan) -> Text {
  most = plan.delay() else return "FLIGHT DELAY\nThe plan can absorb any delay.\n"
  amount = if most == 0 { "no delay" } else { "a delay of up to {wording.day_count(most)}" }
  var text = "FLIGHT DELAY\nThe plan can absorb {amount}. One day more would break:\n"
  for index, pet in plan.pets {
    if pet.margin is some(margin) and margin.days == most {
      text.add("  For {trip.pets[index].name}, {wording.requirement(trip, margin.constraint)}\n")
    }
  }

  text
}
