// Narrows each of a pet's tasks to a window of dates.
import ./days { Day }
import ./history { Attempt, Rejection }
import ./needs { Needs }
import ./network { Limit, Network, is_nowhere_later }
import ./trip { Pet, Trip }

pub data Window { first: Day, last: Day }

pub data Outlook {
  network: Network,        // In this one, a task that's done has no open days.
  windows: List<Window?>,  // For each task. It's none for one that's done.
  rejections: List<Rejection>,
}

// Whether the attempt uses a record for just the tasks that have no window.
pub spec fn agrees(attempt: Attempt, windows: [Window?]) -> Bool {
  every task in 0..windows.size { attempt.counts(task) == (windows[task] is none) }
}

// A task has no window just if some dates that work use a record for it. Of the dates that use
// those records, none are outside a window, some have each first day, and some each last day.
pub spec fn are_exact(windows: [Window?], needs: Needs, whole: Network) -> Bool {
  windows.size == needs.tasks.size
    and (every attempt: Attempt {
      every task in 0..windows.size {
        if attempt.works(needs, whole) and windows[task] is some(window) {
          not attempt.counts(task)
            and if agrees(attempt, windows) {
              attempt.days.get(task) is some(day) and window.first <= day <= window.last
            }
        }
      }
    })
    and (any attempt: Attempt {
      attempt.works(needs, whole) and agrees(attempt, windows) and every task in 0..windows.size {
        if windows[task] is some(window) { attempt.days.get(task) == window.first }
      }
    })
    and (any attempt: Attempt {
      attempt.works(needs, whole) and agrees(attempt, windows) and every task in 0..windows.size {
        if windows[task] is some(window) { attempt.days.get(task) == window.last }
      }
    })
}

// Returns none if no dates meet the requirements.
pub fn narrow(trip: Trip, needs: Needs, pet: Pet) -> Outlook? {
  proved require pet.has_no_record_after(trip.today)
  spec whole = needs.network(trip, pet)
  claim (result is not none) == any attempt: Attempt { attempt.works(needs, whole) }
  claim if result is some(outlook) { are_exact(outlook.windows, needs, whole) }
  claim if result is some(outlook) {
    every attempt: Attempt {
      if attempt.works(needs, whole) { attempt.uses_none_of(outlook.rejections) }
    }
  }

  // The outlook's network has just the dates that work and use those records.
  claim if result is some(outlook) {
    every schedule: List<Day> {
      outlook.network.is_met_by(schedule) == any attempt: Attempt {
        attempt.days == schedule
          and attempt.works(needs, whole)
          and agrees(attempt, outlook.windows)
      }
    }
  }

  review = history.review(needs, needs.network(trip, pet))
  spec reviewed = review.network
  prove every attempt: Attempt {
    if attempt.works(needs, whole) { reviewed.is_met_by(attempt.days) }
  }

  earliest = try review.earliest
  is_done =
    List.filled_by(needs.tasks.size, task => history.is_done(review.network, earliest, task))

  var network = review.network
  close_done(edit network, is_done)
  prove network.is_met_by(earliest)
  latest = network.latest() else panic("the earliest schedule still fits")
  windows: List<Window?> = List.filled_by(needs.tasks.size, task => {
    if is_done[task] { none } else { Window { first: earliest[task], last: latest[task] } }
  })

  // Records come before open days, so the earliest schedule is on a record wherever any dates are.
  prove every attempt: Attempt {
    if attempt.works(needs, whole) {
      is_nowhere_later(earliest, attempt.days) and every task in 0..is_done.size {
        if attempt.counts(task) { is_done[task] }
      }
    }
  }

  prove every attempt: Attempt {
    if attempt.works(needs, whole) and agrees(attempt, windows) { network.is_met_by(attempt.days) }
  }

  // So each schedule that's left has the same tasks done, and is in order because that one is.
  prove every schedule: List<Day> {
    if network.is_met_by(schedule) {
      as_attempt(reviewed, schedule).works(needs, whole)
        and agrees(as_attempt(reviewed, schedule), windows)
    }
  }

  prove as_attempt(reviewed, earliest).works(needs, whole)
  prove as_attempt(reviewed, latest).works(needs, whole)
  Outlook { network, windows, rejections: review.rejections }
}

fn close_done(edit network: Network, is_done: [Bool]) {
  require is_done.size <= network.events.size
  claim every schedule: List<Day> {
    network.is_met_by(schedule)
      == ((old network).is_met_by(schedule) and every task in 0..is_done.size {
        if is_done[task] { (old network).events[task].settled.has(schedule[task]) }
      })
  }

  for task in 0..is_done.size {
    if is_done[task] { network.events[task].keep_only_settled() }
  }
}

// The attempt that uses a record wherever the schedule is on one.
spec fn as_attempt(network: Network, schedule: List<Day>) -> Attempt {
  Attempt {
    days: schedule,
    is_settled: range_list(0, schedule.size).map(
      event => event < network.events.size and network.events[event].settled.has(schedule[event])
    ),
  }
}

pub spec fn are_all_on(day: Day, tasks: [Size], schedule: [Day]) -> Bool {
  every task in tasks { schedule.get(task) == day }
}

// Returns the window in which these tasks can all be on one day, or none if they can't. That may be
// less than their own windows have in common, since a day may suit each only in a different plan.
pub fn Outlook.shared_window(self, tasks: [Size]) -> Window? {
  require tasks.size > 0
  claim every schedule: List<Day>, day: Day {
    if @network.is_met_by(schedule) and are_all_on(day, tasks, schedule) {
      result is some(window) and window.first <= day <= window.last
    }
  }

  claim if result is some(window) {
    (any schedule: List<Day> {
      @network.is_met_by(schedule) and are_all_on(window.first, tasks, schedule)
    })
      and any schedule: List<Day> {
        @network.is_met_by(schedule) and are_all_on(window.last, tasks, schedule)
      }
  }

  var tied = copy @network
  for at, task in tasks {
    invariant every schedule: List<Day> {
      tied.is_met_by(schedule)
        == (@network.is_met_by(schedule) and every other in tasks[..at] {
          other < schedule.size and schedule.get(tasks[0]) == schedule[other]
        })
    }

    tied.limits.push(Limit { source: tasks[0], target: task, gap: 0 })
    tied.limits.push(Limit { source: task, target: tasks[0], gap: 0 })
  }

  Window { first: (try tied.earliest())[tasks[0]], last: (try tied.latest())[tasks[0]] }
}
