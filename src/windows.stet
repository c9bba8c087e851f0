// Narrows each of a pet's tasks to a window of dates.
import ./days { Day }
import ./history { Rejection }
import ./needs { Needs }
import ./network { Limit, Network }
import ./trip { Pet, Trip }

pub data Window { first: Day, last: Day }

pub data Outlook {
  network: Network,        // In this one, a task that's done can't be booked again.
  windows: List<Window?>,  // For each task. It's none for one that's done.
  rejections: List<Rejection>,
}

// Returns none if no dates meet the requirements.
pub fn narrow(trip: Trip, needs: Needs, pet: Pet) -> Outlook? {
  review = history.review(needs, needs.network(trip, pet))
  earliest = try review.earliest
  is_done =
    List.filled_by(needs.tasks.size, task => history.is_done(review.network, earliest, task))

  var network = review.network
  for task in 0..needs.tasks.size {
    if is_done[task] { network.events[task].close_bookings() }
  }

  latest = network.latest() else panic("the earliest schedule still fits")
  windows: List<Window?> = List.filled_by(needs.tasks.size, task => {
    if is_done[task] { none } else { Window { first: earliest[task], last: latest[task] } }
  })

  Outlook { network, windows, rejections: review.rejections }
}

// Returns the window in which these tasks can all be on one day, or none if they can't. That may be
// less than their own windows have in common, since a day may suit each only in a different plan.
pub fn Outlook.shared_window(self, tasks: [Size]) -> Window? {
  var tied = copy @network
  for task in tasks {
    tied.limits.push(Limit { source: tasks[0], target: task, gap: 0 })
    tied.limits.push(Limit { source: task, target: tasks[0], gap: 0 })
  }

  Window { first: (try tied.earliest())[tasks[0]], last: (try tied.latest())[tasks[0]] }
}
