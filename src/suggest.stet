// Chooses one date from each window.
//
// Each preference narrows the networks, and is kept only if a schedule still exists. In order: keep
// off the days of flights, leave room for a delay, space boosters out, don't repeat a step, share
// appointments, and be early. The days that the owner has booked are already fixed, so they come
// before all of these.
import graph
import ./choices
import ./days { Day, Span }
import ./delay
import ./needs { Needs }
import ./network { Condition, Limit, Narrowing, Network }
import ./rules { Step }
import ./spacing
import ./windows { Outlook }

// Given each pet's needs and outlook, returns a schedule for each pet's network.
pub fn schedules(needs: [Needs], outlooks: [Outlook], wanted_delay: Size) -> List<List<Day>> {
  calm = List.filled_by(outlooks.size, pet => off_flight_days(needs[pet], outlooks[pet]))
  drafts = choose(needs, outlooks, calm, wanted_delay)

  // A doing that turns out to be on the day of a flight may as well serve other borders too.
  opened = List.filled_by(calm.size, pet => {
    with_drafted_flight_days(needs[pet], outlooks[pet], calm[pet], drafts[pet])
  })

  if opened == calm { drafts } else { choose(needs, outlooks, opened, wanted_delay) }
}

// Applies the other preferences to networks that already keep off the days of flights.
fn choose(
  needs: [Needs],
  outlooks: [Outlook],
  calm: [Network],
  wanted_delay: Size,
) -> List<List<Day>> {
  room = reservable_delay(needs, calm, wanted_delay)
  var joint = joined(List.filled_by(calm.size, pet => {
    var network = delay.reserved(needs[pet], calm[pet], room) else panic("every pet has that room")
    spacing.spread(needs[pet], edit network)
    network
  }))

  // A pet's part of the joint network runs from its start to the next pet's.
  var due = List<Due>(), starts: List<Size> = [0]
  for pet, outlook in outlooks {
    for task, window in outlook.windows {
      if window is none { continue }
      step = needs[pet].tasks[task].step
      due.push(Due { event: starts[pet] + task, pet, step })
    }

    starts.push(starts[pet] + outlook.network.events.size)
  }

  repeated = due.filter(it => it.step.is_per_border)
  _ = gather(edit joint, repeated.group_by(it => (it.pet, it.step.name[..])).values())
  gathered = gather(edit joint, due.group_by(it => it.step.provider).values())
  List.filled_by(outlooks.size, pet => {
    with_latest_records(outlooks[pet], gathered[starts[pet]..starts[pet + 1]])
  })
}

// A task that's still to be done, and its event in the joint network.
data Due { event: Size, pet: Size, step: Step }

fn flight_days(needs: Needs) -> List<Span> {
  needs.journeys.map(journey => Span {
    first: min(journey.leaves, journey.arrives),
    last: max(journey.leaves, journey.arrives),
  })
}

fn off_flight_days(needs: Needs, outlook: Outlook) -> Network {
  var network = copy outlook.network
  for task in 0..needs.tasks.size {
    _ = network.narrow_if_possible(:off_days([task], flight_days(needs)))
  }

  network
}

// Lets all the tasks of a step use just those days of flights that the draft has one of them on.
fn with_drafted_flight_days(
  needs: Needs,
  outlook: Outlook,
  calm: Network,
  draft: [Day],
) -> Network {
  flying = flight_days(needs)
  rushed_steps = List
    .filled_by(needs.tasks.size, it => Size(it))
    .filter(it => outlook.windows[it] is not none)
    .group_by(it => needs.tasks[it].step.name[..])
    .values()
    .filter(tasks => tasks.any(task => flying.any(span => span.has(draft[task]))))

  var network = copy calm
  for tasks in rushed_steps.filter(it => can_be_one_doing(needs, it)) {
    var avoided = copy flying
    for task in tasks {
      avoided = avoided.flat_map(span => span.without(draft[task]))
    }

    for task in tasks {
      network.events[task].blocked = outlook.network.events[task].blocked + avoided
    }
  }

  // That may have freed another step from the day of a flight.
  for tasks in rushed_steps { _ = network.narrow_if_possible(:off_days(tasks, flying)) }

  network
}

// Whether there are several tasks, and none has to follow another by way of other steps.
fn can_be_one_doing(needs: Needs, tasks: [Size]) -> Bool {
  followed = tasks.flat_map(task => needs.tasks[task].after)
  earlier = graph.reachable(followed, task => copy needs.tasks[task].after)
  tasks.size > 1 and not tasks.any(task => earlier.has(task))
}

// Returns the longest delay, up to the wanted one, that every pet can leave room for.
fn reservable_delay(needs: [Needs], networks: [Network], wanted: Size) -> Size {
  pets = List.filled_by(networks.size, it => Size(it))
  wanted.partition_point(days => {
    pets.all(pet => delay.reserved(needs[pet], networks[pet], days + 1)?.earliest() is not none)
  })
}

fn joined(networks: [Network]) -> Network {
  var joint = Network { events: [], limits: [] }
  for network in networks {
    offset = joint.events.size
    joint.events.extend(network.events)
    for limit in network.limits {
      joint.limits.push(Limit {
        ..limit,
        source: limit.source + offset,
        target: limit.target + offset,
      })
    }

    for condition in network.conditions {
      joint.conditions.push(Condition {
        ..condition,
        source: condition.source + offset,
        target: condition.target + offset,
      })
    }
  }

  joint
}

// Ties the tasks of each class together on as few days as it can, and returns the earliest
// schedule. It takes the most urgent first, which gives the fewest days if the tasks don't limit
// each other.
fn gather(edit network: Network, classes: [List<Due>]) -> List<Day> {
  (some(first), some(latest)) =
    (network.earliest(), network.latest()) else panic("each preference leaves a schedule")
  var earliest = first
  for class in classes {
    var leaders = List<Size>()
    for event in class.map(it => it.event).sorted_by(it => latest[it]) {
      var is_tied = false
      for leader in leaders {
        is_tied =
          earliest[event] <= latest[leader] and tie(edit network, edit earliest, leader, event)
        if is_tied { break }
      }

      if not is_tied { leaders.push(event) }
    }
  }

  earliest
}

// Puts two events on the same day if it can, and keeps `earliest` up to date.
fn tie(edit network: Network, edit earliest: List<Day>, a: Size, b: Size) -> Bool {
  // It only gives up if no schedule has them together.
  claim every schedule: List<Day> {
    if (old network).is_met_by(schedule) and schedule.get(a) == schedule.get(b) { result }
  }

  together = Narrowing.limited([
    Limit { source: a, target: b, gap: 0 },
    Limit { source: b, target: a, gap: 0 },
  ])
  if earliest[a] == earliest[b] {
    network.narrow(together)
    return true
  }

  // Tied across a wait, they would push each other a few days at a time all the way to the flight.
  if network.has_wait_between(a, b) { return false }
  earliest = network.narrow_if_possible(together) else return false
  true
}

// Where several records could count for a task, this picks the latest, which expires last.
fn with_latest_records(outlook: Outlook, schedule: [Day]) -> List<Day> {
  var network = copy outlook.network
  for task, window in outlook.windows {
    if window is not none { network.events[task] = choices.only(schedule[task]) }
  }

  network.latest() else panic("a schedule of a narrowed network fits the whole one")
}
