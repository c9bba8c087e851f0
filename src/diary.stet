// Fixes the days that the owner has already booked, so that the other dates are chosen around them.
//
// A booking only narrows a pet's network, once its windows, records and boosters are settled. So it
// can't change those, or break a requirement.
import ./days { Day }
import ./needs { Task }
import ./network { Network }
import ./trip { Booked }
import ./windows { Outlook, Window }

// Narrows the outlook's network to each booking that fits with those kept above it. Returns the
// task that keeps each booking, or none for one that isn't used.
pub fn keep(edit outlook: Outlook, tasks: [Task], booked: [Booked]) -> List<Size?> {
  var kept = List<Size?>()
  for wanted in booked {
    if next_doing(tasks, outlook.windows, wanted.step) is some(task)
        and fix(edit outlook.network, task, wanted.day) {
      kept.push(task)
    } else {
      kept.push(none)
    }
  }

  kept
}

// Of a step's tasks that are still to be done, returns the one for the first border. Boosters are
// for the last flight, and are listed in order after their first dose.
fn next_doing(tasks: [Task], windows: [Window?], step: Str) -> Size? {
  var next: Size? = none
  for at, task in tasks {
    if task.step.name != step or windows[at] is none { continue }
    if next is some(found) and tasks[found].flights[0] <= task.flights[0] { continue }
    next = at
  }

  next
}

// Puts a task on a day, unless that would leave no schedule.
fn fix(edit network: Network, task: Size, day: Day) -> Bool {
  before = copy network.events[task]
  network.events[task].narrow_to(day)
  if network.earliest() is not none { return true }
  network.events[task] = before
  false
}
