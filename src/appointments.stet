// Turns the tasks that share a day into appointments, in the order that they have to be kept.
import ./days { Day }
import ./needs { Task }
import ./rules { Provider }
import ./windows { Window }

// One doing of a step for a pet. It has several tasks if it serves several borders, and its window
// is then the one in which it can serve them all.
pub data Booking { day: Day, pet: Size, tasks: List<Size>, window: Window }

pub data Appointment { day: Day, provider: Provider, bookings: List<Booking> }

// A provider has one appointment in a day, unless another's step has to come between two of theirs.
// Each booking has to be listed after those that it must follow. `tasks` has each pet's tasks.
pub fn arrange(tasks: [List<Task>], bookings: [Booking]) -> List<Appointment> {
  var arranged = List<Appointment>()
  ordered = bookings.sorted_by(booking => (booking.day, booking.pet))
  for day, same_day in ordered.group_by(booking => booking.day) {
    var waiting = copy same_day
    while waiting.first() is some(first) {
      provider = Provider.all.first_where(it => can_finish(tasks, waiting, it))
        else provider_of(tasks, first)
      (ready, rest) = split_ready(tasks, waiting, provider)
      arranged.push(Appointment { day, provider, bookings: ready })
      waiting = rest
    }
  }

  arranged
}

fn provider_of(tasks: [List<Task>], booking: Booking) -> Provider {
  tasks[booking.pet][booking.tasks[0]].step.provider
}

// Whether the provider has something to do, and could do all of it now.
fn can_finish(tasks: [List<Task>], waiting: [Booking], provider: Provider) -> Bool {
  (ready, rest) = split_ready(tasks, waiting, provider)
  not ready.is_empty() and not rest.any(booking => provider_of(tasks, booking) == provider)
}

// Returns the bookings that the provider can do without anyone else, and then the others.
fn split_ready(
  tasks: [List<Task>],
  waiting: [Booking],
  provider: Provider,
) -> (List<Booking>, List<Booking>) {
  var ready = List<Booking>(), rest = List<Booking>(), held = Set<(Size, Size)>()
  for booking in waiting {
    own = tasks[booking.pet]
    is_held = booking.tasks.any(task => own[task].after.any(it => held.has((booking.pet, it))))
    if provider_of(tasks, booking) == provider and not is_held {
      ready.push(booking)
    } else {
      rest.push(booking)
      for task in booking.tasks { held.add((booking.pet, task)) }
    }
  }

  (ready, rest)
}
