// Makes the plan for a whole trip, or says what prevents one.
import ./appointments { Appointment }
import ./audit
import ./bookings
import ./days { Day }
import ./delay { Margin }
import ./doings { Counted, Doing }
import ./history { Attempt, Rejection }
import ./needs { Needs }
import ./obstacle { Obstacle }
import ./suggest
import ./trip { Booking, Pet, Trip }
import ./windows { Outlook, Window }

// A task's suggested day and its window, or with no window, the day of the record that counts.
pub data Entry { day: Day, window: Window? }

pub data PetPlan {
  needs: Needs,  // Those that the pets share, with the tasks for this one's boosters added last.
  entries: List<Entry>,  // For each task.
  counted: List<Counted> = [],
  rejections: List<Rejection>,
  margin: Margin?,
  kept: List<Size?> = [],  // The task that keeps each of the pet's bookings, if it's used.
}

pub data Plan { pets: List<PetPlan>, appointments: List<Appointment> }

pub type Postponement = works_after(days: Int) | none_found | not_tried

// It has each pet that can't travel, by its position in the trip.
pub data Refusal { obstacles: List<(Size, Obstacle)>, postponement: Postponement }

pub type Outcome = planned(Plan) | refused(Refusal)

pub fn make(trip: Trip, needs: Needs, wanted_delay: Size) -> Outcome {
  proved require trip.has_no_future_record()
  claim if result is :planned(plan) { audit.passes(trip, needs.tasks, plan) }

  // A trip is refused just if some pet has no dates that work.
  claim (result is :planned(_)) == every pet in trip.pets {
    any attempt: Attempt { attempt.works(needs, needs.network(trip, pet)) }
  }

  claim if result is :planned(plan) {
    plan.pets.size == trip.pets.size and every index, pet in trip.pets {
      windows.are_exact(
        plan.pets[index].entries.map(it => it.window),
        plan.pets[index].needs,
        plan.pets[index].needs.network(trip, pet),
      )
    }
  }

  // A pet's own needs only differ if some step lasts.
  claim if result is :planned(plan) and needs.renewals.is_empty() {
    every pet in plan.pets { pet.needs == needs }
  }

  claim if result is :planned(plan) {
    every index, pet in trip.pets {
      every attempt: Attempt {
        if attempt.works(needs, needs.network(trip, pet)) {
          attempt.uses_none_of(plan.pets[index].rejections)
        }
      }
    }
  }

  claim if result is :refused(found) and found.postponement is :works_after(shift) {
    obstacle.postponement(trip, needs) == shift
  }

  claim if result is :refused(found) and found.postponement is :none_found {
    obstacle.postponement(trip, needs) is none
  }

  outlooks = trip.pets.map(pet => windows.narrow(trip, needs, pet))
  if outlooks.any(outlook => outlook is none) { return :refused(refusal(trip, needs, outlooks)) }

  var own_needs = List<Needs>(), own_outlooks = List<Outlook>()
  for index, pet in trip.pets {
    outlook = outlooks[index] else panic("every pet has dates that work")
    (own, own_outlook) = with_cover(trip, needs, pet, outlook)
    own_needs.push(own)
    own_outlooks.push(own_outlook)
  }

  plan = assemble(trip, own_needs, own_outlooks, wanted_delay)
  if not audit.passes(trip, needs.tasks, plan) { panic("the suggested dates break a requirement") }
  :planned(plan)
}

// Returns one pet's own needs and outlook, given its outlook for the needs that all the pets share.
fn with_cover(trip: Trip, needs: Needs, pet: Pet, outlook: Outlook) -> (Needs, Outlook) {
  proved require pet.has_no_record_after(trip.today)
  proved require windows.are_exact(outlook.windows, needs, needs.network(trip, pet))
  claim if needs.renewals.is_empty() { result.0 == needs }
  claim windows.are_exact(result.1.windows, result.0, result.0.network(trip, pet))
  claim if needs.network(trip, pet) returns whole {
    every attempt: Attempt {
      if attempt.works(needs, whole) and attempt.uses_none_of(outlook.rejections) {
        attempt.uses_none_of(result.1.rejections)
      }
    }
  }

  rejections = history.not_kept_alive(trip, needs, pet) + outlook.rejections
  if needs.renewals.is_empty() { return (needs, Outlook { ..outlook, rejections }) }

  own = needs.with_boosters(trip, pet, outlook.windows.map(window => window?.last))
  boosted =
    windows.narrow(trip, own, pet) else panic("the latest first doses can have those boosters")
  (own, Outlook { ..boosted, rejections })
}

// Chooses the dates, given each pet's own needs and outlook.
fn assemble(trip: Trip, own_needs: [Needs], outlooks: [Outlook], wanted_delay: Size) -> Plan {
  claim result.pets.size <= outlooks.size
  claim every index, pet in result.pets {
    pet.entries.map(it => it.window) == outlooks[index].windows
      and pet.rejections == outlooks[index].rejections
      and pet.needs == own_needs[index]
  }

  (narrowed, kept) = with_bookings(trip, own_needs, outlooks)
  schedules = suggest.schedules(own_needs, narrowed, wanted_delay)
  arranged = appointments_for(own_needs, outlooks, schedules)

  // Whether a doing can stand in for another depends on its place among the appointments.
  in_order = arranged.flat_map(it => it.doings).group_by(it => it.pet)
  pets = List.filled_by(schedules.size, pet => {
    (needs, outlook, schedule) = (own_needs[pet], outlooks[pet], schedules[pet])
    PetPlan {
      needs,
      entries: entries_of(outlook, schedule),
      counted: doings.counted(needs.tasks, outlook, schedule),
      rejections: outlook.rejections,
      margin: delay.margin(needs, trip.pets[pet].records, in_order.get(pet) else [], schedule),
      kept: kept[pet],
    }
  })

  Plan { pets, appointments: arranged }
}

// Returns each pet's outlook narrowed to its bookings, and the task that keeps each booking. Only
// the suggested dates come from those outlooks, since windows are as if nothing were booked.
fn with_bookings(
  trip: Trip,
  own_needs: [Needs],
  outlooks: [Outlook],
) -> (List<Outlook>, List<List<Size?>>) {
  var narrowed = copy outlooks, kept = List<List<Size?>>()
  for pet in 0..narrowed.size {
    kept.push(bookings.keep(edit narrowed[pet], own_needs[pet].tasks, trip.pets[pet].bookings))
  }

  (narrowed, kept)
}

fn appointments_for(
  own_needs: [Needs],
  outlooks: [Outlook],
  schedules: [List<Day>],
) -> List<Appointment> {
  var planned = List<Doing>()
  for pet, schedule in schedules {
    planned.append(doings.planned(pet, own_needs[pet].tasks, outlooks[pet], schedule))
  }

  appointments.arrange(own_needs.map(it => it.tasks), planned)
}

fn entries_of(outlook: Outlook, schedule: [Day]) -> List<Entry> {
  List.filled_by(outlook.windows.size, task => Entry {
    day: schedule[task],
    window: outlook.windows[task],
  })
}

fn refusal(trip: Trip, needs: Needs, outlooks: [Outlook?]) -> Refusal {
  proved require trip.has_no_future_record()

  var obstacles = List<(Size, Obstacle)>()
  for pet, outlook in outlooks {
    if outlook is none {
      obstacles.push((pet, obstacle.explain(trip, needs, trip.pets[pet])))
    }
  }

  is_hopeless = obstacles.any(((pet, found)) => found.is_hopeless(trip, needs, trip.pets[pet]))
  postponement: Postponement = if is_hopeless {
    :not_tried
  } else if obstacle.postponement(trip, needs) is some(shift) {
    :works_after(shift)
  } else {
    :none_found
  }

  Refusal { obstacles, postponement }
}

pub fn PetPlan.is_booked(self, doing: Doing) -> Bool { doing.tasks.any(task => @kept.has(task)) }

// Returns the pet's bookings that no doing keeps, in the file's order.
pub fn PetPlan.unused(self, pet: Pet) -> List<Booking> {
  var found = List<Booking>()
  for at, booking in pet.bookings {
    if @kept[at] is none { found.push(booking) }
  }

  found
}

// Returns the days of delay that every pet's dates can absorb, or none if there's no limit.
pub fn Plan.delay(self) -> Int? { @pets.filter_map(pet => pet.margin?.days).min() }
