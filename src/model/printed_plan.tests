// Compares the text that the owner and the vet get with the model. It looks at nothing else.
import ./answers { Printed, printed_in }
import ./booking_model { next_slot }
import ./model { Dates, Dog, Listed, World }
import ./printout { Calendar, Checklist, Item, shown }

// The rules that name an item's step, for the borders that it serves.
fn rules_about(world: World, item: Item) -> List<Text> {
  var found = List<Text>()
  for index, leg in world.legs {
    if not item.borders.is_empty() and not item.borders.has(index) { continue }
    for demand in leg.demands.filter(it => it.names(item.step)) {
      found.push("{leg.visit(index)}: {demand.line()}")
    }
  }

  found
}

// Somebody who works down the list never does a step before one that it has to follow.
fn expect_in_order(world: World, items: [Item]) {
  listed = items.flat_map(item => item.slots(world).map(it => (item.dog, world.slots()[it])))
  for index, leg in world.legs {
    for demand in leg.demands {
      (:step(earlier), :step(later)) = (demand.earlier, demand.later) else continue
      for at, (dog, slot) in listed {
        if slot == model.slot(later, index) {
          expect not listed[at..].has((dog, model.slot(earlier, index)))
        }
      }
    }
  }
}

// Returns the dates that one dog's items give, where each slot has to get just one.
fn dates_of(world: World, items: [Item]) -> Dates {
  given = items.flat_map(item => item.slots(world).map(it => (it, item.when))).sorted_by(it => it.0)
  expect given.map(it => Int(it.0)) == List.filled_by(world.slots().size, it => Int(it))
  given.map(it => it.1)
}

// Returns the dog's dates.
fn expect_right_dates(world: World, dog: Size, calendar: Calendar) -> Dates {
  items = calendar.items_of(dog)
  expect_in_order(world, items)
  dates = dates_of(world, items)
  all_plans = world.plans(world.dogs[dog])
  expect all_plans.has(dates)
  expect alternatives(world, world.dogs[dog], dates).has(dates)

  plans = all_plans.filter(plan => plan.map(it => it.is_past) == dates.map(it => it.is_past))
  for item in items.filter(it => not it.when.is_past) {
    served = item.slots(world)
    expect not all_plans.any(plan => served.any(it => plan[it].is_past))

    // A doing for several borders has to serve them all on any day that's given for it.
    together = plans.filter(plan => served.all(it => plan[it] == plan[served[0]]))
    days = together.map(plan => plan[served[0]].day).sorted()
    expect item.window == (days[0], days[days.size - 1])
  }

  for rejected in calendar.rejected.filter(it => it.item.dog == dog) {
    item = rejected.item
    expect world.dogs[dog].records.has((item.step, item.when.day))
    expect not all_plans.any(plan => plan[item.slots(world)[0]] == item.when)
    expect rules_about(world, item).has(printout.split(rejected.reason, " [").0)
  }

  dates
}

fn expect_right_places(world: World, calendar: Calendar) {
  expect calendar.flights == List.filled_by(world.legs.size, index => {
    leg = world.legs[index]
    "{shown(leg.leaves)}  Fly to {leg.visit(index)}, arriving {shown(leg.arrives)}"
  })

  for visit in calendar.visits {
    flown = visit.flights_above
    expect world.legs_flown(visit.item.when.day) == Int(flown)
    expect visit.item.place == if flown == 0 { "at home" } else { "in L{flown - 1}" }
    expect visit.provider.lower_ascii() == world.doers[visit.item.step].name
  }

  // A dog is never given the same treatment twice in a day.
  doses = calendar.visits.map(it => (it.item.dog, it.item.step, it.item.when.day))
  expect Set.of(doses).size == doses.size
}

// The vet is told just what the owner is about the vet's steps.
fn expect_right_checklist(world: World, calendar: Calendar, checklist: Checklist) {
  items = checklist.items.map(it => it.0)
  for_vet = calendar.items().filter(it => world.doers[it.step] is :vet)
  expect items.sorted_by(it => (it.dog, it.step, it.borders))
    == for_vet.sorted_by(it => (it.dog, it.step, it.borders))
  expect_in_order(world, items)
  expect checklist.rejected == calendar.rejected.filter(it => world.doers[it.item.step] is :vet)
  for (item, rules) in checklist.items {
    if not item.when.is_past { expect rules == rules_about(world, item) }
  }
}

// Returns the plans that count the same records as these dates, and keep the bookings that can be.
fn alternatives(world: World, dog: Dog, dates: Dates) -> List<Dates> {
  plans = world.plans(dog).filter(plan => plan.map(it => it.is_past) == dates.map(it => it.is_past))
  booking_model.sift(
    dog,
    plans,
    (plan, step) => next_slot(world, plan, step).map(it => plan[it].day),
  )
}

// Returns the alternatives that need no more doings on days of travel. A step that several borders
// ask for can only be on one if the dates have a doing of it on that very day.
fn rivals(world: World, dog: Dog, dates: Dates) -> List<Dates> {
  steps = world.slots().map(it => it.0)
  rushed = on_travel_days(world, dates)
  alternatives(world, dog, dates).filter(plan => {
    on_travel_days(world, plan).all(slot => {
      has_one_date = steps.count(it => it == steps[slot]) == 1
      rushed.any(it => steps[it] == steps[slot] and (has_one_date or dates[it] == plan[slot]))
    })
  })
}

fn doing_count(steps: [Size], dates: Dates, slots: [Size]) -> Size {
  Set.of(slots.map(it => (steps[it], dates[it].day))).size
}

// Returns the most of the wanted delay that a plan could absorb with no more on days of travel.
fn room_for_delay(world: World, dog: Dog, dates: Dates, wanted: Size) -> Int {
  steps = world.slots().map(it => it.0)
  rushed = on_travel_days(world, dates)
  alone = rushed.filter(slot => {
    rushed.count(it => steps[it] == steps[slot] and dates[it] == dates[slot]) == 1
  })

  // No step is on a day of travel for nothing, though a doing that's there may serve other borders.
  calmer = alternatives(world, dog, dates)
    .filter(plan => on_travel_days(world, plan).all(it => rushed.has(it)))
  for plan in calmer {
    left = on_travel_days(world, plan)
    expect alone.all(it => left.has(it))
      or doing_count(steps, plan, left) >= doing_count(steps, dates, rushed)
    expect Set.of(left.map(it => steps[it])) == Set.of(rushed.map(it => steps[it]))
  }

  var most = 0
  for plan in rivals(world, dog, dates) + if alone == rushed { calmer } else { [] } {
    while most < wanted and world.survives(dog, plan, most + 1) { most += 1 }
  }

  most
}

// What steps of one kind have together on one day is moved to another.
data Move { kind: Int, from: Int, to: Int }

fn splits_nothing(moves: [Move]) -> Bool {
  moves.all(a => moves.all(b => (a.kind, a.from) != (b.kind, b.from) or a.to == b.to))
}

// No rivals with room for the delay bring two of a kind's dates together, and split none. `kinds`
// has the kind of each step.
fn expect_none_could_merge(world: World, suggested: [(Dog, Dates)], room: Int, kinds: [Int]) {
  slots = world.slots()
  var ways: List<List<Move>> = [[]]
  for (dog, dates) in suggested {
    planned = List.filled_by(dates.size, it => Size(it)).filter(it => not dates[it].is_past)
    own = rivals(world, dog, dates).filter(plan => world.survives(dog, plan, room)).map(plan => {
      planned.map(it => Move { kind: kinds[slots[it].0], from: dates[it].day, to: plan[it].day })
    })

    ways = own.flat_map(moves => ways.map(it => it + moves).filter(it => splits_nothing(it)))
  }

  for moves in ways {
    expect Set.of(moves.map(it => (it.kind, it.to))).size
      == Set.of(moves.map(it => (it.kind, it.from))).size
  }
}

fn on_travel_days(world: World, dates: Dates) -> List<Size> {
  List
    .filled_by(dates.size, it => Size(it))
    .filter(it => not dates[it].is_past and world.is_travel_day(dates[it].day))
}

// A dog is named just if one more day is too much for it, and so is a rule that would do that
// alone.
fn expect_right_culprit(
  world: World,
  dog: Size,
  dates: Dates,
  listed: Listed,
  delay: Int,
  text: Str,
) {
  named = printout.culprits(text, dog)
  expect named.size == if world.survives(world.dogs[dog], dates, delay, listed) { 0 } else { 1 }
  reason = named.first() else return
  if reason.ends_with("has to land before its appointment there") {
    expect world.misses_appointment(dates, delay)
    return
  }

  var alone = copy world
  for index, leg in world.legs {
    for at, demand in leg.demands {
      if demand.later is not :step(_)
          and not reason.starts_with("{leg.visit(index)}: {demand.line()} [") {
        alone.legs[index].demands[at].high = none
      }
    }
  }

  expect not alone.meets_demands_when_late(world.dogs[dog], dates, delay, listed)
}

// Returns false if the world has no plan.
fn expect_right_text(world: World, wanted_delay: Size) -> Bool {
  Printed { calendar, checklist, delay_text } = printed_in(world, wanted_delay) else return false
  expect_right_places(world, calendar)
  expect_right_checklist(world, calendar, checklist)

  suggested = List.filled_by(
    world.dogs.size,
    dog => (world.dogs[dog], expect_right_dates(world, dog, calendar)),
  )
  stated = printout.delay(delay_text)
  for delay in 0..20 {
    survivals = List.filled_by(world.dogs.size, dog => {
      world.survives(world.dogs[dog], suggested[dog].1, delay, calendar.listed(dog))
    })

    expect survivals.all(it => it) == (delay <= (stated else 20))
  }

  for dog, (_, dates) in suggested {
    expect_right_culprit(world, dog, dates, calendar.listed(dog), (stated else 20) + 1, delay_text)
  }

  // The room that's left doesn't count on a planned doing to stand in.
  room = suggested.map(((dog, dates)) => room_for_delay(world, dog, dates, wanted_delay)).min()
    else panic("there's a dog")
  for delay in 0..=wanted_delay {
    expect suggested.all(((dog, dates)) => world.survives(dog, dates, delay)) == (delay <= room)
  }

  // No dose could be spared, and no visit.
  for own in suggested { expect_none_could_merge(world, [own], room, [0, 1, 2]) }

  expect_none_could_merge(world, suggested, room, world.doers.map(it => Int(it)))
  true
}

// Returns how many of the worlds have a plan.
fn expect_right_texts(worlds: [World]) -> Int {
  var planned = 0
  for index, world in worlds {
    if expect_right_text(world, index % 4) { planned += 1 }
  }

  planned
}

test "the printed calendar, checklist and delay agree with the model" {
  set_time_limit(120s)
  planned =
    expect_right_texts(model.worlds(each(100..112), [(:plain, 100), (:borders, 250), (:hops, 150)]))
  expect planned > 100
}

test "where records take over from each other, the dates and the delay agree with the model" {
  set_time_limit(120s)
  planned = expect_right_texts(model.worlds(each(900..912), [(:repeats, 300)]))
  expect planned > 50
}

test "where one border's doing may suit another, the dates and the delay agree with the model" {
  set_time_limit(120s)
  planned = expect_right_texts(model.worlds(each(940..952), [(:transits, 300)]))
  expect planned > 30
}

test "with bookings, the printed calendar, checklist and delay agree with the model" {
  set_time_limit(120s)
  seed = each(500..512)
  unbooked = model.worlds(seed, [(:plain, 100), (:borders, 200), (:hops, 100)])
  planned = expect_right_texts(booking_model.with_bookings(seed, unbooked))
  expect planned > 100
}
