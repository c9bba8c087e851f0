// Fixes the days that the owner has already booked, so that the other dates are chosen around them.
//
// A booking only narrows a pet's network, once its windows, records and boosters are settled. So it
// can't change those, or break a requirement.
import ./days { Day }
import ./needs { Task }
import ./trip { Booking }
import ./windows { Outlook, Window }

// Whether the task is the step's first that's still to be done, by border and then by position.
spec fn is_next(task: Size, tasks: [Task], windows: [Window?], step: Str) -> Bool {
  is_to_do(task, tasks, windows, step) and every other in 0..tasks.size {
    if is_to_do(other, tasks, windows, step) {
      task == other
        or tasks[task].flights.first() is some(own)
          and tasks[other].flights.first() is some(others)
          and (own < others or own == others and task < other)
    }
  }
}

spec fn is_to_do(task: Size, tasks: [Task], windows: [Window?], step: Str) -> Bool {
  task < tasks.size
    and task < windows.size
    and tasks[task].step.name == step
    and windows[task] is not none
}

// Whether the schedule has each task that keeps a booking on that booking's day.
spec fn honors(schedule: [Day], kept: [Size?], bookings: [Booking]) -> Bool {
  kept.size <= bookings.size and every at in 0..kept.size {
    if kept[at] is some(task) { schedule.get(task) == bookings[at].day }
  }
}

// Narrows the outlook's network to each booking that fits with those kept above it. Returns the
// task that keeps each booking, or none for one that isn't used.
pub fn keep(edit outlook: Outlook, tasks: [Task], bookings: [Booking]) -> List<Size?> {
  claim result.size == bookings.size
  claim outlook.windows == (old outlook).windows

  // The schedules that are left met every requirement before, and are all those that keep these.
  claim every schedule: List<Day> {
    outlook.network.is_met_by(schedule)
      == ((old outlook).network.is_met_by(schedule) and honors(schedule, result, bookings))
  }

  // No booking costs a pet its plan.
  claim if any schedule: List<Day> { (old outlook).network.is_met_by(schedule) } {
    any schedule: List<Day> { outlook.network.is_met_by(schedule) }
  }

  claim every at in 0..result.size {
    if result[at] is some(task) { is_next(task, tasks, outlook.windows, bookings[at].step) }
  }

  // A booking is only given up if no schedule has it along with those that are kept above it.
  claim every at in 0..result.size {
    every task: Size, schedule: List<Day> {
      if result[at] is none
          and is_next(task, tasks, outlook.windows, bookings[at].step)
          and (old outlook).network.is_met_by(schedule)
          and honors(schedule, result[..at], bookings) {
        schedule.get(task) != bookings[at].day
      }
    }
  }

  var kept = List<Size?>()
  for booking in bookings {
    if next_task(tasks, outlook.windows, booking.step) is some(task)
        and outlook.network.narrow_if_possible(:on_day(task, booking.day)) is not none {
      kept.push(task)
    } else {
      kept.push(none)
    }
  }

  kept
}

// Of a step's tasks that are still to be done, returns the one for the first border. Boosters are
// for the last flight, and are listed in order after their first dose.
fn next_task(tasks: [Task], windows: [Window?], step: Str) -> Size? {
  claim if result is some(task) { is_next(task, tasks, windows, step) }
  claim if result is none {
    every task in 0..tasks.size { not is_to_do(task, tasks, windows, step) }
  }

  var next: Size? = none
  for at, task in tasks {
    if task.step.name != step or windows[at] is none { continue }
    if next is some(found) and tasks[found].flights[0] <= task.flights[0] { continue }
    next = at
  }

  next
}
