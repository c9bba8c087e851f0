// Compares whole plans and refusals with the model's, before they're put into words.
import ../helpers { day }
import ../needs { Needs, Task }
import ../plan { PetPlan, Plan, Refusal }
import ../trip { Trip }
import ./answers { answer_in }
import ./model { Dates, Dog, Listed, Slot, When, World }

fn from_today(number: Int) -> Int { number - day("2027-01-08") }

fn slot_of(task: Task) -> Slot {
  model.slot(model.step_names.find(task.step.name) else panic("it's the model's"), task.flights[0])
}

// Returns the pet's suggested dates, in the model's order.
fn expect_exact_windows(world: World, dog: Dog, needed: Needs, pet: PetPlan) -> Dates {
  slots = world.slots()
  tasks =
    slots.map(slot => needed.tasks.find_where(it => slot_of(it) == slot) else panic("no task"))
  expect tasks.size == needed.tasks.size
  entries = tasks.map(task => pet.entries[task])
  dates = entries.map(it => When { day: from_today(it.day), is_past: it.window is none })
  all_plans = world.plans(dog)
  expect all_plans.has(dates)

  // A step isn't done again if any plan can use a record of it.
  plans = all_plans.filter(plan => plan.map(it => it.is_past) == dates.map(it => it.is_past))
  for index, entry in entries {
    expect dates[index].is_past == all_plans.any(plan => plan[index].is_past)
    rejected = pet.rejections.filter(it => it.task == tasks[index]).map(it => from_today(it.day))
    expect not all_plans.any(plan => plan[index].is_past and rejected.has(plan[index].day))

    window = entry.window else continue
    expect from_today(window.first) == plans.map(plan => plan[index].day).min()
    expect from_today(window.last) == plans.map(plan => plan[index].day).max()
    expect rejected.sorted()
      == dog.records.filter(it => it.0 == slots[index].0).map(it => it.1).sorted()
  }

  dates
}

fn expect_right_plan(world: World, needed: Needs, made: Plan) {
  var suggested = List<(Dog, Dates, Listed)>()
  for index, dog in world.dogs {
    listed = made.appointments
      .flat_map(it => it.doings)
      .filter(it => it.pet == index)
      .map(it => (slot_of(needed.tasks[it.tasks[0]]).0, from_today(it.day)))
    suggested.push((dog, expect_exact_windows(world, dog, needed, made.pets[index]), listed))
  }

  for delay in 0..20 {
    expect suggested.all(((dog, dates, listed)) => world.survives(dog, dates, delay, listed))
      == (delay <= (made.delay() else 20))
  }

  var kept = List<(Size, Size)>()
  for doing in made.appointments.flat_map(it => it.doings) {
    entries = made.pets[doing.pet].entries
    for task in doing.tasks {
      expect doing.day == entries[task].day and not kept.has((doing.pet, task))
      expect needed.tasks[task].after.all(it => {
        entries[it].window is none or kept.has((doing.pet, it))
      })

      kept.push((doing.pet, task))
    }
  }

  expect kept.size == suggested.sum(((_, dates, _)) => dates.count(it => not it.is_past))
}

fn expect_right_refusal(world: World, parsed: Trip, needed: Needs, refused: Refusal) {
  for index, dog in world.dogs {
    expect refused.obstacles.any(it => it.0 == index) == world.plans(dog).is_empty()
  }

  for shift in 1..=3 {
    later = world.put_off(shift)
    works = later.dogs.all(dog => not later.plans(dog).is_empty())
    expect works == (refused.postponement == :works_after(shift))
    if works { break }
  }

  // Each link starts where the last one ended, and the final one can't be met.
  for (pet, found) in refused.obstacles {
    for task, choices in needed.network(parsed, parsed.pets[pet]).events {
      for record in choices.settled {
        expect found.events[task].settled.has(record)
          or record == parsed.today
            and found.rejections.any(it => it.task == task and it.day == record)
      }
    }

    var event = found.start, reached = found.start_day
    for link in found.chain {
      expect link.skipped > 0 or (link.constraint.source == event and link.source_day == reached)
      event = link.constraint.target
      reached = link.target_day
      next = found.events[needed.position(event)].first_from(link.source_day + link.constraint.gap)
      expect reached == next
    }

    expect reached is none
  }
}

test "plans and refusals agree with the model" {
  set_time_limit(120s)
  var planned = 0, refused = 0
  for index, world in model.worlds(each(0..12), [(:plain, 250), (:borders, 50), (:hops, 50)]) {
    answer = answer_in(world, index % 4)
    match answer.outcome {
      :planned(made) => {
        expect_right_plan(world, answer.needs, made)
        planned += 1
      }
      :refused(refusal) => {
        expect_right_refusal(world, answer.trip, answer.needs, refusal)
        refused += 1
      }
    }
  }

  expect planned > 50 and refused > 50
}
