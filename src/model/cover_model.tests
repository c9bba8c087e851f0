// Adds cover and boosters to the model, by trying every set of days for the boosters. It's written
// from the owner's rules, and shares nothing with the program.
import random { Rng }
import ./model { Anchor, Dates, Demand, Dog, Listed, When, World }
import ./printout { Item, shown }

// The dates of the first doses and other steps, and the days of each slot's planned boosters.
pub data Plan { dates: Dates, boosters: List<List<Int>> }

pub data Dose { when: When, until: Int }

// A world of up to two weeks, in which one or two steps last a few days.
fn random_world(edit rng: Rng) -> World {
  var world = model.random_world(edit rng), later = 0
  is_hurried = rng.chance(0.3)  // Then stays are short, and half the flights cross the date line.
  for edit leg in world.legs {
    if not is_hurried { later += rng.below(3) }
    leg.leaves += later
    if is_hurried and rng.chance(0.5) { later = leg.leaves - 1 - leg.arrives }
    leg.arrives += later
    leg.demands.truncate(2)
    if rng.chance(0.7) {
      point: Anchor = [Anchor.departure, :arrival, :exit][rng.below(3)]
      high: Int? = if rng.chance(0.4) { 2 + rng.below(4) } else { none }
      leg.demands.push(Demand { earlier: :step(0), later: point, low: rng.below(3), high })
    }
  }

  world.lasts = [1 + rng.below(6), if rng.chance(0.4) { 2 + rng.below(6) } else { none }, none]
  closes = rng.below(9)
  for day in closes..closes + rng.below(4) { world.holidays.push((:vet, day)) }

  for edit dog in world.dogs {
    dog.born = -9
    for _ in 0..rng.below(4) { dog.records.push_unique((0, -rng.below(9))) }

    for record in dog.records {
      if world.lasts[record.0] is not none and rng.chance(0.3) {
        dog.untils[record] = record.1 + rng.below(20)
      }
    }
  }

  world
}

// Leaves out the worlds in which it would take too long to try every plan.
pub fn worlds(seed: Int, count: Size) -> List<World> {
  var rng = random.new(seed), found = List<World>()
  for _ in 0..count { found.push(random_world(edit rng)) }

  found.filter(world => world.slots().size <= 3 and world.legs.all(leg => leg.leaves <= 11))
}

// Worlds in which the first step lasts, and the dogs have several records of each step.
pub fn worlds_of_repeats(seed: Int, count: Size) -> List<World> {
  var rng = random.new(seed)
  var found = model.worlds(seed, [(:repeats, count)])
  for edit world in found {
    world.lasts[0] = 3 + rng.below(9)
    if rng.chance(0.5) {
      high = 1 + rng.below(3)
      world.legs[0].demands.push(Demand { earlier: :step(0), later: :step(1), low: 0, high })
    }
  }

  found.filter(it => it.slots().size <= 3)
}

// Returns a first dose, the records after it, and then the planned boosters.
pub fn doses(world: World, dog: Dog, step: Size, first: When, boosters: [Int]) -> List<Dose> {
  lasts = world.lasts[step] else panic("the step lasts")
  recorded = dog.records.filter(it => first.is_past and it.0 == step and it.1 > first.day).sorted()
  whens = [first]
    + recorded.map(it => When { day: it.1, is_past: true })
    + boosters.map(day => When { day, is_past: false })
  whens.map(when => {
    own_until: Int? = if when.is_past { dog.untils.get((step, when.day)) } else { none }
    Dose { when, until: own_until else (when.day + lasts) }
  })
}

fn is_unbroken(given: [Dose]) -> Bool {
  for at in 1..given.size {
    if not (given[at - 1].when.day < given[at].when.day <= given[at - 1].until) { return false }
  }

  true
}

// Checks the reason that's given for a record whose cover fails. It has to begin with the cover
// that the dog really has, and any other date has to be called one with boosters.
pub fn expect_real_cover(world: World, dog: Dog, item: Item, reason: Str) {
  words = reason.strip_prefix("{model.step_names[item.step]} cover only until ") else return
  own = shown(recorded_reach(world, dog, item.step, item.when))
  expect words == own or words.starts_with("{own}, or ") and words.ends_with(" with boosters")
  expect words.count(own) == 1
}

pub fn latest_before(world: World, leg: Size, given: [Dose]) -> Dose? {
  copy try given.last_where(it => {
    it.when.is_past or world.legs_flown(it.when.day) is some(flown) and flown <= leg
  })
}

pub fn is_covered(world: World, leg: Size, dose: Dose, delay: Int) -> Bool {
  end = world.day_of(leg, if world.legs[leg].stays { :arrival } else { :exit })
  passed = world.legs[..leg + 1].flat_map(it => [it.leaves, it.arrives]) + [end]
  passed.all(day => day + delay <= dose.until)
}

// Whether the doses do for every country that names the step, if each flight is this late.
pub fn suffice(world: World, step: Size, given: [Dose], delay: Int = 0) -> Bool {
  for index, leg in world.legs {
    for demand in leg.demands.filter(it => it.names(step)) {
      latest = latest_before(world, index, given) else return false
      if not is_covered(world, index, latest, delay) { return false }
      if demand.high is some(high)
          and demand.later is not :step(_)
          and world.day_of(index, demand.later) + delay - latest.when.day > high {
        return false
      }
    }
  }

  is_unbroken(given)
}

// Returns each way to add one more booster that's on time.
fn extended(world: World, dog: Dog, step: Size, first: When, ways: [List<Int>]) -> List<List<Int>> {
  var longer = List<List<Int>>()
  for boosters in ways {
    last = doses(world, dog, step, first, boosters).last() else panic("there's a first dose")
    for day in max(last.when.day + 1, 0)..=last.until {
      if world.is_open(step, day, is_followed: true) { longer.push(boosters + [day]) }
    }
  }

  longer
}

// Returns all the smallest sets of boosters that keep this first dose alive.
pub fn fewest_boosters(world: World, dog: Dog, step: Size, first: When) -> List<List<Int>> {
  var ways: List<List<Int>> = [[]]
  if world.lasts[step] is none { return ways }
  if not is_unbroken(doses(world, dog, step, first, [])) { return [] }
  loop {
    working = ways.filter(it => suffice(world, step, doses(world, dog, step, first, it)))
    if ways.is_empty() or not working.is_empty() { return working }
    ways = extended(world, dog, step, first, ways)
  }
}

// Returns the last day of a record's cover if the dog is never given another dose. It goes a day at
// a time, by the latest dose that the dog had had before that day.
pub fn recorded_reach(world: World, dog: Dog, step: Size, record: When) -> Int {
  recorded = doses(world, dog, step, record, [])
  var day = record.day
  while recorded.last_where(it => it.when.day <= day) is some(dose) and day < dose.until {
    day += 1
  }

  day
}

// Returns the last day that a record's cover can reach, if boosters are given just for that.
pub fn reach(world: World, dog: Dog, step: Size, record: When) -> Int {
  if not is_unbroken(doses(world, dog, step, record, [])) {
    return recorded_reach(world, dog, step, record)
  }

  var ways: List<List<Int>> = [[]], most = Int.min_value()
  while not ways.is_empty() {
    for boosters in ways {
      given = doses(world, dog, step, record, boosters)
      most = max(most, given[given.size - 1].until)
    }

    ways = extended(world, dog, step, record, ways)
  }

  most
}

// Returns every way to date the dog's steps, each with the fewest boosters that those dates allow.
pub fn plans(world: World, dog: Dog) -> List<Plan> {
  slots = world.slots()
  var found = List<Plan>(), known = Map<(Size, Int, Bool), List<List<Int>>>()
  for dates in world.plans(dog) {
    var ways: List<List<List<Int>>> = [[]]
    for at, first in dates {
      step = slots[at].0
      own = known.get_or_insert_by(
        (step, first.day, first.is_past),
        () => fewest_boosters(world, dog, step, first),
      )
      ways = ways.flat_map(way => own.map(boosters => way + [boosters]))
    }

    found.append(ways.map(boosters => Plan { dates, boosters }))
  }

  found
}

// Returns how long each slot's planned boosters come after the dose before them. Halfway through
// what the step lasts is long enough, so more counts for nothing.
pub fn waits(world: World, dog: Dog, plan: Plan) -> List<List<Int>> {
  var found = List<List<Int>>()
  for at, (step, _) in world.slots() {
    lasts = world.lasts[step] else continue
    given = doses(world, dog, step, plan.dates[at], plan.boosters[at]).map(it => it.when)
    var own = List<Int>()
    for next in 1..given.size {
      if given[next].is_past { continue }
      own.push(min(given[next].day - given[next - 1].day, lasts - lasts / 2))
    }

    found.push(own)
  }

  found
}

// Whether the plan still works whichever flights are late, each by up to this many days. Cover
// comes from the latest dose, whichever stands in as the first.
pub fn survives(world: World, dog: Dog, plan: Plan, delay: Int, listed: Listed) -> Bool {
  for at, (step, _) in world.slots() {
    if world.lasts[step] is none { continue }
    given = doses(world, dog, step, plan.dates[at], plan.boosters[at])
    if not suffice(world, step, given, delay) { return false }
    if world.misses_appointment(given.map(it => it.when), delay) { return false }
  }

  world.survives(dog, plan.dates, delay, listed)
}
