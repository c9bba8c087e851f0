// Makes the plan for a whole trip, or says what prevents one.
import graph
import ./appointments { Appointment, Doing }
import ./audit
import ./days { Day }
import ./delay { Margin }
import ./bookings
import ./history { Attempt, Rejection }
import ./needs { Needs, Task }
import ./obstacle { Obstacle }
import ./suggest
import ./trip { Booking, Pet, Trip }
import ./windows { Outlook, Window }

// A task's suggested day and its window, or with no window, the day of the record that counts.
pub data Entry { day: Day, window: Window? }

// It has an entry for each task of the pet's own needs.
pub data PetPlan {
  needs: Needs,
  entries: List<Entry>,
  rejections: List<Rejection>,
  margin: Margin?,
  kept: List<Size?> = [],  // The task that keeps each of the pet's bookings, if it's used.
}

pub data Plan { pets: List<PetPlan>, appointments: List<Appointment> }

pub type Postponement = works_after(days: Int) | none_found | not_tried

// It has each pet that can't travel, by its position in the trip.
pub data Refusal { obstacles: List<(Size, Obstacle)>, postponement: Postponement }

pub type Outcome = planned(Plan) | refused(Refusal)

pub fn make(trip: Trip, needs: Needs, wanted_delay: Size) -> Outcome {
  proved require trip.has_no_future_record()
  claim if result is :planned(plan) { audit.passes(trip, needs.tasks, plan) }

  // A trip is refused just if some pet has no dates that work.
  claim (result is :planned(_)) == every pet in trip.pets {
    any attempt: Attempt { attempt.works(needs, needs.network(trip, pet)) }
  }

  claim if result is :planned(plan) {
    plan.pets.size == trip.pets.size and every index, pet in trip.pets {
      windows.are_exact(
        plan.pets[index].entries.map(it => it.window),
        plan.pets[index].needs,
        plan.pets[index].needs.network(trip, pet),
      )
    }
  }

  // A pet's own needs only differ if some step lasts.
  claim if result is :planned(plan) and needs.renewals.is_empty() {
    every pet in plan.pets { pet.needs == needs }
  }

  claim if result is :planned(plan) {
    every index, pet in trip.pets {
      every attempt: Attempt {
        if attempt.works(needs, needs.network(trip, pet)) {
          attempt.uses_none_of(plan.pets[index].rejections)
        }
      }
    }
  }

  claim if result is :refused(found) and found.postponement is :works_after(shift) {
    obstacle.postponement(trip, needs) == shift
  }

  claim if result is :refused(found) and found.postponement is :none_found {
    obstacle.postponement(trip, needs) is none
  }

  outlooks = trip.pets.map(pet => windows.narrow(trip, needs, pet))
  if outlooks.any(outlook => outlook is none) { return :refused(refusal(trip, needs, outlooks)) }

  var own_needs = List<Needs>(), own_outlooks = List<Outlook>()
  for index, pet in trip.pets {
    outlook = outlooks[index] else panic("every pet has dates that work")
    (own, own_outlook) = with_cover(trip, needs, pet, outlook)
    own_needs.push(own)
    own_outlooks.push(own_outlook)
  }

  plan = assemble(trip, own_needs, own_outlooks, wanted_delay)
  if not audit.passes(trip, needs.tasks, plan) { panic("the suggested dates break a requirement") }
  :planned(plan)
}

// Returns one pet's own needs and outlook, given its outlook for the needs that all the pets share.
fn with_cover(trip: Trip, needs: Needs, pet: Pet, outlook: Outlook) -> (Needs, Outlook) {
  proved require pet.has_no_record_after(trip.today)
  proved require windows.are_exact(outlook.windows, needs, needs.network(trip, pet))
  claim if needs.renewals.is_empty() { result.0 == needs }
  claim windows.are_exact(result.1.windows, result.0, result.0.network(trip, pet))
  claim if needs.network(trip, pet) returns whole {
    every attempt: Attempt {
      if attempt.works(needs, whole) and attempt.uses_none_of(outlook.rejections) {
        attempt.uses_none_of(result.1.rejections)
      }
    }
  }

  rejections = history.not_kept_alive(trip, needs, pet) + outlook.rejections
  if needs.renewals.is_empty() { return (needs, Outlook { ..outlook, rejections }) }

  own = needs.with_boosters(trip, pet, outlook.windows.map(window => window?.last))
  boosted =
    windows.narrow(trip, own, pet) else panic("the latest first doses can have those boosters")
  (own, Outlook { ..boosted, rejections })
}

fn assemble(trip: Trip, own_needs: [Needs], outlooks: [Outlook], wanted_delay: Size) -> Plan {
  claim result.pets.size <= outlooks.size
  claim every index, pet in result.pets {
    pet.entries.map(it => it.window) == outlooks[index].windows
      and pet.rejections == outlooks[index].rejections
      and pet.needs == own_needs[index]
  }

  // Only the suggested dates come from these. Windows are as if nothing were booked.
  var fixed = copy outlooks, kept = List<List<Size?>>()
  for pet in 0..fixed.size {
    kept.push(bookings.keep(edit fixed[pet], own_needs[pet].tasks, trip.pets[pet].bookings))
  }

  var pets = List<PetPlan>(), planned = List<Doing>()
  schedules = suggest.schedules(own_needs, fixed, wanted_delay)
  for pet, schedule in schedules {
    needs = own_needs[pet]
    outlook = outlooks[pet]
    entries = List.filled_by(outlook.windows.size, task => Entry {
      day: schedule[task],
      window: outlook.windows[task],
    })

    for tasks in doings(needs, entries) {
      Entry { day, window: some(own) } = entries[tasks[0]] else continue
      window = if tasks.size == 1 {
        own
      } else {
        outlook.shared_window(tasks) else panic("they share the suggested day")
      }

      planned.push(Doing { day, pet, tasks, window })
    }

    pets.push(PetPlan {
      needs,
      entries,
      rejections: outlook.rejections,
      margin: none,
      kept: kept[pet],
    })
  }

  // Whether a doing can stand in for another depends on its place among the appointments.
  arranged = appointments.arrange(own_needs.map(it => it.tasks), planned)
  in_order = arranged.flat_map(it => it.doings).group_by(it => it.pet)
  for pet, schedule in schedules {
    own = in_order.get(pet) else []
    pets[pet].margin = delay.margin(own_needs[pet], trip.pets[pet].records, own, schedule)
  }

  Plan { pets, appointments: arranged }
}

// Returns a pet's tasks from first to last, grouped where one doing of a step serves several
// borders.
pub fn doings(needs: Needs, entries: [Entry]) -> List<List<Size>> {
  List
    .filled_by(entries.size, task => Size(task))
    .sorted_by(it => (entries[it].day, entries[it].window is not none))
    .chunks_by(it => (entries[it].day, entries[it].window is not none))
    .flat_map(same_day => doings_of_day(needs.tasks, same_day))
}

// The tasks that are gathered so far for one record or doing.
data Group { step: Text, tasks: List<Size> = [], follows: List<Int> = [] }

// A task joins the first doing of its step, unless it has to follow that one by way of other steps.
fn doings_of_day(tasks: [Task], same_day: [Size]) -> List<List<Size>> {
  var found = List<Group>(), doing_of = Map<Size, Int>()
  for task in same_day {
    step = tasks[task].step.name
    follows = tasks[task].after.filter_map(it => copy try doing_of.get(it))
    before = graph.reachable(follows, it => copy found[it].follows)
    var at = 0
    while at < found.size and (found[at].step != step or before.has(at)) { at += 1 }

    if at == found.size { found.push(Group { step }) }
    found[at].tasks.push(task)
    for earlier in follows { found[at].follows.push_unique(earlier) }

    doing_of[task] = at
  }

  order = graph.Graph
      .of(found, (edges, doing) => edges.add_all(doing.follows))
      .reverse_toposort() catch _ {
    panic("no task joins a doing that it has to follow")
  }

  order.map(at => copy found[at].tasks)
}

fn refusal(trip: Trip, needs: Needs, outlooks: [Outlook?]) -> Refusal {
  proved require trip.has_no_future_record()

  var obstacles = List<(Size, Obstacle)>()
  for pet, outlook in outlooks {
    if outlook is none {
      obstacles.push((pet, obstacle.explain(trip, needs, trip.pets[pet])))
    }
  }

  is_hopeless = obstacles.any(((pet, found)) => found.is_hopeless(trip, needs, trip.pets[pet]))
  postponement: Postponement = if is_hopeless {
    :not_tried
  } else if obstacle.postponement(trip, needs) is some(shift) {
    :works_after(shift)
  } else {
    :none_found
  }

  Refusal { obstacles, postponement }
}

// Whether the owner booked the doing that has these tasks.
pub fn PetPlan.is_booked(self, tasks: [Size]) -> Bool { tasks.any(task => @kept.has(task)) }

// Returns the pet's bookings that no doing keeps, in the file's order.
pub fn PetPlan.unused(self, pet: Pet) -> List<Booking> {
  var found = List<Booking>()
  for at, booking in pet.bookings {
    if @kept[at] is none { found.push(booking) }
  }

  found
}

// Returns the days of delay that every pet's dates can absorb, or none if there's no limit.
pub fn Plan.delay(self) -> Int? { @pets.filter_map(pet => pet.margin?.days).min() }
