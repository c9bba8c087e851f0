// Explains why a pet has no plan, and finds a later departure that would work.
import ./choices { Choices }
import ./days { Day }
import ./history { Attempt, Rejection, Review }
import ./needs { Constraint, Event, Needs, Renewal, flight_day }
import ./network { Push }
import ./trip { Flight, Pet, Trip }
import ./windows

// How far past the planned trip to look.
pub const search_years = 5
const search_days = search_years * 366

// The source can't be before `source_day`, so the target can't be before `target_day`. That's none
// in the last link, where the target has no day left. If the chain goes around a loop, `skipped`
// links are left out before this one.
pub data Link { constraint: Constraint, source_day: Day, target_day: Day?, skipped: Size = 0 }

// Returns the day that the target can't be before, whether or not that day is open. A link about
// cover names the latest dose that can't be kept alive, so the first dose has to be after it.
pub fn Link.bound(self) -> Int {
  if @constraint.cause is :cover(_, dose) { dose.day + 1 } else { @source_day + @constraint.gap }
}

pub data Obstacle {
  start: Event,
  start_day: Day?,  // Its earliest choice. If it has none, that's the whole obstacle.
  chain: List<Link>,
  rejections: List<Rejection>,
  // What the chain chose from. It lacks today's records that are out of order.
  events: List<Choices>,
}

// The last day on which a chain may put a task.
pub fn horizon(trip: Trip) -> Day {
  ends = trip.flights.map(it => max(it.leaves, it.arrives)).max() else panic("a trip has a flight")
  min(ends + search_days, days.last_day)
}

fn review_to_horizon(trip: Trip, needs: Needs, pet: Pet) -> Review {
  var network = needs.network(trip, pet)
  closes = horizon(trip)
  for task in 0..needs.tasks.size { network.events[task].closes = closes }

  history.review(needs, network)
}

// The pet must be one that has no plan.
pub fn explain(trip: Trip, needs: Needs, pet: Pet) -> Obstacle {
  var found = explain_by_rules(trip, needs, pet)
  found.rejections = history.not_kept_alive(trip, needs, pet) + found.rejections
  chain =
    unmet_maximum(trip, needs, pet) else chain_from_cover(trip, needs, found) else return found
  Obstacle { ..found, start: chain[0].constraint.source, start_day: chain[0].source_day, chain }
}

// A search with the flights' deadlines would stop at the first that it breaks, perhaps halfway
// along the chain. So this searches without them, and then takes the one that's missed by most.
fn explain_by_rules(trip: Trip, needs: Needs, pet: Pet) -> Obstacle {
  relaxed = needs.without_deadlines()
  review = review_to_horizon(trip, relaxed, pet)
  events = review.network.events
  first_choices = events.map(event => event.first_from(days.first_day))
  if first_choices.find_where(day => day is none) is some(task) {
    return Obstacle { start: :task(task), start_day: none, chain: [], rejections: [], events }
  }

  last = if review.earliest is some(schedule) {
    worst_deadline(needs, schedule)
  } else {
    link_for(relaxed, review.pushes.last() else panic("a dead end is reached by a push"))
  }

  // A dead end's own push moved nothing.
  moves = review.pushes.filter(push => push.target_day is not none)
  chain = abridged(relaxed, pushes_behind(relaxed, moves, last.constraint.source)) + [last]
  start = chain[0].constraint.source
  Obstacle { start, start_day: chain[0].source_day, chain, rejections: review.rejections, events }
}

// Returns the chain for a maximum that no dose can meet, whether it's a first dose or a booster.
fn unmet_maximum(trip: Trip, needs: Needs, pet: Pet) -> List<Link>? {
  for renewal in needs.renewals {
    Renewal { task, flight, end, term: :maximum(rule, most) } = renewal else continue
    step = needs.tasks[task].step
    source_day = flight_day(trip, end)
    if pet.records.any(it => it.step == step.name and it.day >= source_day - most) { continue }

    openings = Choices { ..needs.openings(trip, step, flight), closes: horizon(trip) }
    link = Link {
      constraint: Constraint {
        source: end,
        target: :task(task),
        gap: -most,
        flight,
        cause: :expiry(rule),
      },
      source_day,
      target_day: openings.first_from(source_day - most),
    }

    day = link.target_day else return [link]
    if day > needs.latest_start(flight).leaves {
      return [
        link,
        Link { constraint: needs.setting_off(task, flight), source_day: day, target_day: none },
      ]
    }
  }

  none
}

// If the chain has a first dose wait because the cover of a sooner one would run out, this returns
// a chain that begins with that.
fn chain_from_cover(trip: Trip, needs: Needs, found: Obstacle) -> List<Link>? {
  for at in reverse 0..found.chain.size + 1 {
    (event, bound, day): (Event, Int, Day?) = if found.chain.get(at - 1) is some(link) {
      (link.constraint.target, link.bound(), link.target_day)
    } else {
      (found.start, days.first_day, found.start_day)
    }

    :task(task) = event else continue
    early = (needs.course(trip, task) else continue).too_early() else continue
    if bound > early.last_day or found.events[task].settled.any(it => it == day) { continue }

    constraint = needs.broken_by(trip, task, early.setback)
    source_day = flight_day(trip, constraint.source)
    return [Link { constraint, source_day, target_day: day }] + found.chain[at..]
  }

  none
}

fn link_for(needs: Needs, push: Push) -> Link {
  constraint = needs.constraints[push.limit]
  Link { constraint, source_day: push.source_day, target_day: push.target_day }
}

fn worst_deadline(needs: Needs, schedule: [Day]) -> Link {
  constraint = needs.constraints.filter(it => it.is_deadline()).max_by(it => {
    schedule[needs.position(it.source)] + it.gap - schedule[needs.position(it.target)]
  }) else panic("a pet that has no plan has a task, and each task has a deadline")

  Link { constraint, source_day: schedule[needs.position(constraint.source)], target_day: none }
}

// Returns the pushes that brought an event to its final day, in the order that they happened.
fn pushes_behind(needs: Needs, pushes: [Push], event: Event) -> List<Push> {
  var behind = List<Push>(), current = event
  for push in reverse pushes {
    constraint = needs.constraints[push.limit]
    if constraint.target == current {
      behind.push(push)
      current = constraint.source
    }
  }

  behind.reversed()
}

// Keeps the first and last use of each constraint, since a contradiction repeats for years.
fn abridged(needs: Needs, pushes: [Push]) -> List<Link> {
  var last_use = Map<Size, Size>()
  for index, push in pushes { last_use[push.limit] = index }

  var links = List<Link>(), used = Set<Size>(), skipped: Size = 0
  for index, push in pushes {
    if used.has(push.limit) and last_use.get(push.limit) != index {
      skipped += 1
    } else {
      links.push(Link { ..link_for(needs, push), skipped })
      used.add(push.limit)
      skipped = 0
    }
  }

  links
}

// Whether some task can't be done by the horizon, even with no deadline.
pub fn Obstacle.is_endless(self) -> Bool {
  last = @chain.last() else return true
  last.constraint.target is :task(_)
}

// Whether the steps wouldn't fit even with no flight to catch. An endless obstacle isn't enough for
// that, since a record may expire before the flight, or a task's only day be on the way to a stop.
pub fn Obstacle.is_hopeless(self, trip: Trip, needs: Needs, pet: Pet) -> Bool {
  if not @is_endless() { return false }

  // No flight asks for cover then, but cover that has already run out is still no use.
  current = needs.without_lapsed_records(pet, trip.today)
  review_to_horizon(trip, needs.without_flights(), current).earliest is none
}

// Returns the trip with all of its flights this many days later, or none if the calendar ends
// first. It leaves out what a pet's network doesn't need, so that a long search doesn't copy every
// pet.
pub fn put_off(trip: Trip, shift: Int) -> Trip? {
  claim if result is some(later) {
    later.today == trip.today
      and later.closures == trip.closures
      and later.flights.size == trip.flights.size
      and every index, flight in trip.flights {
        later.flights[index].leaves == flight.leaves + shift
          and later.flights[index].arrives == flight.arrives + shift
          and later.flights[index].visit == flight.visit
      }
  }

  claim (result is not none) == every flight in trip.flights {
    days.first_day <= flight.leaves + shift <= days.last_day
      and days.first_day <= flight.arrives + shift <= days.last_day
  }

  var flights = List<Flight>()
  for flight in trip.flights {
    (leaves, arrives) = (try Day.of(flight.leaves + shift), try Day.of(flight.arrives + shift))
    flights.push(Flight {
      leaves,
      arrives,
      visit: flight.visit,
      country: flight.country,
      rules: [],
    })
  }

  Trip { today: trip.today, steps: Map(), flights, closures: trip.closures }
}

pub fn suits_all(trip: Trip, needs: Needs, pets: [Pet]) -> Bool {
  proved require every pet in pets { pet.has_no_record_after(trip.today) }
  claim result == every pet in pets {
    any attempt: Attempt { attempt.works(needs, needs.network(trip, pet)) }
  }

  pets.all(pet => windows.narrow(trip, needs, pet) is not none)
}

// Returns the fewest days by which the whole itinerary can be put off so that every pet has a plan.
// It tries each day, since a record may expire and rule out the days after one that works.
pub fn postponement(trip: Trip, needs: Needs) -> Int? {
  proved require trip.has_no_future_record()
  claim if result is some(shift) { shift >= 1 and put_off(trip, shift) is not none }
  claim every shift in 1..=(result else search_days) {
    if put_off(trip, shift) is some(later) {
      suits_all(later, needs.rescheduled(later), trip.pets) == (result == shift)
    }
  }

  var moved = copy needs
  for shift in 1..search_days + 1 {
    later = put_off(trip, shift) else continue
    moved.reschedule(later)
    prove moved == needs.rescheduled(later)
    if suits_all(later, moved, trip.pets) { return shift }
  }

  none
}
