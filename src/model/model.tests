// A slow, obvious model of the spec, for worlds that are small enough to try every plan. It shares
// nothing with the program, which sees a world only as text. Day 0 is today, Friday 2027-01-08.
import random { Rng }
import time

// The last is done at each border.
pub const step_names: [Str] = ["a", "b", "c"]
const per_border = 2

const weekdays: [Str] = [
  "friday", "saturday", "sunday", "monday", "tuesday", "wednesday", "thursday",
]

pub type Anchor = step(Size) | birth | departure | arrival | exit
pub data Demand { earlier: Anchor, later: Anchor, low: Int, high: Int? }
pub data Leg { leaves: Int, arrives: Int, stays: Bool, demands: List<Demand> }

pub data Dog {
  born: Int,
  records: List<(Size, Int)>,
  untils: Map<(Size, Int), Int> = Map(),  // For the records that have their own last day of cover.
  bookings: List<(Size, Int)> = [],       // booking_model has the rules for these.
}

pub type Doer = vet | authority | owner

pub data World {
  legs: List<Leg>,
  dogs: List<Dog>,
  doers: List<Doer> = [:vet, :vet, :authority],  // Who does each step.
  vet_rests_on: List<Int>,                       // Days of this week, and so of every week.
  holidays: List<(Doer, Int)>,
  // If a step lasts, cover_model has the rest of its rules.
  lasts: List<Int?> = [none, none, none],
}

// A step that needs a date, and its leg if it's done at each border.
pub type Slot = (Size, Size?)
pub data When { day: Int, is_past: Bool }
pub type Dates = List<When>  // In the order of the world's slots.

pub fn random_world(edit rng: Rng) -> World {
  var legs = List<Leg>(), day = rng.below(5)
  leg_count = 1 + rng.below(3)
  for index in 0..leg_count {
    arrives = day + if rng.chance(0.1) { -1 } else { rng.below(3) }
    var demands = List<Demand>()
    for _ in 0..rng.below(4) { demands.push(random_demand(edit rng)) }

    legs.push(Leg {
      leaves: day,
      arrives,
      stays: index == leg_count - 1 or rng.chance(0.5),
      demands,
    })

    day = arrives + rng.below(3)
  }

  var dogs = List<Dog>()
  for _ in 0..=rng.below(2) {
    var records = List<(Size, Int)>()
    for _ in 0..rng.below(5) { records.push_unique((rng.below(3), -rng.below(4))) }

    dogs.push(Dog { born: -3 - rng.below(2), records })
  }

  World {
    legs,
    dogs,
    vet_rests_on: if rng.chance(0.5) { [2] } else { [] },
    holidays: [(:authority, rng.below(8))],
  }
}

// A world in which every border asks for the last step, so that one doing often serves several.
// Anyone may do any step, and they have more days off.
fn world_of_borders(edit rng: Rng) -> World {
  var world = random_world(edit rng).put_off(2)
  world.doers = List.filled_by(3, _ => Doer.all[rng.below(3)])
  world.holidays = List.filled_by(rng.below(6), _ => (world.doers[rng.below(3)], rng.below(8)))
  for edit leg in world.legs {
    low = rng.below(2) * rng.below(3)
    high: Int? = if rng.chance(0.7) { low + rng.below(3) } else { none }
    leg.demands = [
      match rng.below(5) {
        0 => Demand {
          earlier: :step(per_border),
          later: :arrival,
          low,
          high: low + 2 + rng.below(6),
        }
        1 => Demand { earlier: :step(per_border), later: :step(1), low, high }
        else => Demand { earlier: :step(0), later: :step(per_border), low, high }
      },
    ]
  }

  world
}

// A world of short stays, in which the date line brings a date back. Only the last country asks for
// anything, so that steps can be done at each stop.
fn world_of_hops(edit rng: Rng) -> World {
  var legs = List<Leg>(), day = rng.below(2)
  for flight_days in [rng.below(3), -1, rng.between(-1, 1)] {
    legs.push(Leg { leaves: day, arrives: day + flight_days, stays: true, demands: [] })
    day += flight_days + rng.below(2 * legs.size)
  }

  step = Anchor.step(rng.below(3))
  legs[2].demands.push(Demand { earlier: :birth, later: step, low: rng.below(8), high: none })
  if rng.chance(0.5) { legs[2].demands.push(random_demand(edit rng)) }
  World { ..random_world(edit rng), legs }
}

// A world whose waits take weeks, and whose vet is open on few days.
fn slow_world(edit rng: Rng) -> World {
  var world = random_world(edit rng)
  world.vet_rests_on = rng.sample([0, 1, 2, 3, 4, 5, 6], rng.below(7))
  for edit leg in world.legs {
    for edit demand in leg.demands {
      longer = rng.below(2) * rng.below(12)
      demand.low += longer
      demand.high = demand.high.map(high => high + longer)
    }
  }

  world
}

// A world in which two steps can't be done again, since the vet is open on one day of the week and
// they have to be a few days apart. All depends on the records.
fn world_of_records(edit rng: Rng) -> World {
  var world = random_world(edit rng)
  world.vet_rests_on = rng.sample([0, 1, 2, 3, 4, 5, 6], 6)
  gap = 1 + rng.below(3)
  world.legs[0].demands.push(Demand { earlier: :step(0), later: :step(1), low: gap, high: gap })
  for edit dog in world.dogs { dog.records = [(0, -3), (1, gap - 3)] }

  world
}

// A world in which the dog has had steps done on most of the last days, and each is only good for a
// short while, so that a delay ends one record as it lets in the next.
fn world_of_repeats(edit rng: Rng) -> World {
  var world = random_world(edit rng)
  world.vet_rests_on = []
  for index in 0..world.legs.size {
    (step, later) = (Anchor.step(rng.below(3)), [Anchor.departure, :arrival, :exit][rng.below(3)])
    low = max(world.day_of(index, later) + rng.between(-1, 3), 0)
    edit demands = world.legs[index].demands
    demands.truncate(rng.below(2))
    demands.push(Demand { earlier: step, later, low, high: low + rng.below(4) })
    if step != :step(per_border) and rng.chance(0.5) {
      gap = rng.below(4)
      high: Int? = if rng.chance(0.5) { gap + rng.below(4) } else { none }
      demands.push(Demand { earlier: step, later: :step(per_border), low: gap, high })
    }
  }

  for edit dog in world.dogs {
    dog.born = -6
    dog.records = []
    for step in 0..3 {
      if step == per_border and rng.chance(0.5) { continue }
      for day in rng.sample([-5, -4, -3, -2, -1, 0], 2 + rng.below(3)) {
        dog.records.push((step, day))
      }
    }
  }

  world
}

// A world in which each border wants the last step at another time, mostly before the dog leaves
// home, so that one border's doing may come to suit another.
fn world_of_transits(edit rng: Rng) -> World {
  var world = world_of_borders(edit rng).put_off(2)
  for index in 0..world.legs.size {
    if index + 1 < world.legs.size and rng.chance(0.7) { world.legs[index].stays = false }
    low = max(world.legs[index].arrives - rng.below(world.legs[0].leaves + 1), 0)
    edit demands = world.legs[index].demands
    demands.retain(it => it.later is :step(_) and rng.chance(0.6))
    for edit demand in demands { demand = Demand { ..demand, low: 0, high: none } }

    demands.push(Demand {
      earlier: :step(per_border),
      later: :arrival,
      low,
      high: low + rng.below(3),
    })
  }

  // Another step may share a day with the last border's doing, and have to follow the first's.
  if rng.chance(0.5) {
    age = 3 + rng.below(world.legs[0].leaves + 1)
    world.legs[world.legs.size - 1].demands = [Anchor.step(1), :step(per_border)].map(step => {
      Demand { earlier: :birth, later: step, low: age, high: none }
    })

    world.legs[0].demands.push(Demand {
      earlier: :step(per_border),
      later: :step(1),
      low: 0,
      high: none,
    })
  }

  world
}

pub type Kind = plain | borders | hops | slow | records | repeats | transits

fn world_of(kind: Kind, edit rng: Rng) -> World {
  match kind {
    :plain => random_world(edit rng)
    :borders => world_of_borders(edit rng)
    :hops => world_of_hops(edit rng)
    :slow => slow_world(edit rng)
    :records => world_of_records(edit rng)
    :repeats => world_of_repeats(edit rng)
    :transits => world_of_transits(edit rng)
  }
}

// Draws this many worlds of each kind, and leaves out those in which it would take too long to try
// every plan.
pub fn worlds(seed: Int, counts: [(Kind, Size)]) -> List<World> {
  var rng = random.new(seed), found = List<World>()
  for (kind, count) in counts {
    for _ in 0..count { found.push(world_of(kind, edit rng)) }
  }

  found.filter(world => world.slots().size <= 4)
}

fn random_demand(edit rng: Rng) -> Demand {
  step = rng.below(3)
  (earlier, later): (Anchor, Anchor) = match rng.below(8) {
    0 => (:birth, :step(step))
    1 => (:step(step), :departure)
    2 | 3 => (:step(step), :arrival)
    4 => (:step(step), :exit)
    else => (:step(rng.below(2) * min(step, 1)), :step(max(step, 1)))
  }

  low = if rng.chance(0.5) { 0 } else { rng.below(4) }
  high: Int? = if rng.chance(0.5) { low + rng.below(6) } else { none }
  Demand { earlier: if earlier == later { :birth } else { earlier }, later, low, high }
}

pub fn date(day: Int) -> time.Date {
  time.Date { year: 2027, month: 1, day: 8 }.plus_days(day) else panic("it's near today")
}

fn word(anchor: Anchor) -> Str {
  match anchor {
    :step(step) => step_names[step]
    :birth => "birth"
    :departure => "departure"
    :arrival => "arrival"
    :exit => "exit"
  }
}

fn Leg.heading(self, index: Int) -> Text { "{if @stays { "enter" } else { "transit" }} L{index}" }

pub fn Leg.visit(self, index: Int) -> Text {
  "L{index} ({if @stays { "entry" } else { "transit" }})"
}

pub fn Demand.names(self, step: Size) -> Bool { @earlier == :step(step) or @later == :step(step) }

pub fn Demand.line(self) -> Text {
  gap = if @high is some(high) { "{@low} to {high} days" } else { "at least {@low} days" }
  if @later is :step(_) { return "{word(@later)} {gap} after {word(@earlier)}" }
  "{word(@earlier)} {gap} before {word(@later)}"
}

pub fn World.rules_text(self) -> Text {
  lasts = @lasts.map(it => it.map(days => " lasts {days} days") else "")
  var text = "step a by {@doers[0].name}{lasts[0]}: A\nstep b by {@doers[1].name}{lasts[1]}: B\n"
  text.add("step c by {@doers[2].name} at each border: C\n")
  for index, leg in @legs {
    text.add("{leg.heading(index)}\n")
    if leg.demands.is_empty() { text.add("nothing required\n") }
    for demand in leg.demands { text.add("{demand.line()}\n") }
  }

  text
}

pub fn World.trip_text(self) -> Text {
  var text = @holidays.map(((doer, day)) => "closed {doer.name} {date(day)}\n").join("")
  for day in @vet_rests_on { text.add("closed vet {weekdays[day]}\n") }

  for index, leg in @legs {
    text.add("leave {date(leg.leaves)} arrive {date(leg.arrives)} {leg.heading(index)}\n")
  }

  for index, dog in @dogs {
    text.add("pet Dog {index} born {date(dog.born)}\n")
    for (step, day) in dog.records {
      until = dog.untils.get((step, day)).map(last => " until {date(last)}") else ""
      text.add("done {step_names[step]} {date(day)}{until}\n")
    }

    for (step, day) in dog.bookings { text.add("booked {step_names[step]} {date(day)}\n") }
  }

  text
}

pub fn World.put_off(self, days: Int) -> World {
  legs = @legs.map(leg => Leg { ..leg, leaves: leg.leaves + days, arrives: leg.arrives + days })
  World { ..self, legs }
}

// The same steps are asked for, but the flights set no waits or expiries.
pub fn World.without_flight_demands(self) -> World {
  var world = copy self
  for edit leg in world.legs {
    for edit demand in leg.demands {
      if demand.later is not :step(_) { demand = Demand { ..demand, low: 0, high: none } }
    }
  }

  world
}

pub fn slot(step: Size, leg: Size) -> Slot {
  (step, if step == per_border { leg } else { none })
}

pub fn World.slots(self) -> List<Slot> {
  var found = List<Slot>()
  for index, leg in @legs {
    for anchor in leg.demands.flat_map(it => [it.earlier, it.later]) {
      if anchor is :step(step) { found.push_unique(slot(step, index)) }
    }
  }

  found
}

// Returns how many legs the dog has flown when it sees someone on this day, or none if it's on its
// way or at the end of its trip.
pub fn World.legs_flown(self, day: Int) -> Int? {
  if day <= @legs[0].leaves { return 0 }
  for next in 1..@legs.size {
    if @legs[next - 1].stays and @legs[next - 1].arrives <= day <= @legs[next].leaves {
      return next
    }
  }

  none
}

pub fn World.first_of_journey(self, leg: Size) -> Size {
  var first = leg
  while first > 0 and not @legs[first - 1].stays { first -= 1 }

  first
}

pub fn World.day_of(self, leg: Size, anchor: Anchor) -> Int {
  match anchor {
    :step(_) | :birth => panic("it isn't a flight's")
    :departure => @legs[@first_of_journey(leg)].leaves
    :arrival => @legs[leg].arrives
    :exit => if leg == @legs.size - 1 { @legs[leg].arrives } else { @legs[leg + 1].leaves }
  }
}

fn World.when(self, dog: Dog, slots: [Slot], dates: Dates, leg: Size, anchor: Anchor) -> When {
  match anchor {
    :step(step) => dates[slots.find(slot(step, leg)) else panic("it has a slot")]
    :birth => When { day: dog.born, is_past: true }
    else => When { day: @day_of(leg, anchor), is_past: false }
  }
}

// It passes over the demands about any step that isn't in `slots`.
pub fn World.meets_demands(self, dog: Dog, slots: [Slot], dates: Dates) -> Bool {
  for index, leg in @legs {
    setting_off = @when(dog, slots, dates, index, :departure).day
    for demand in leg.demands {
      if [demand.earlier, demand.later].any(
        it => it is :step(step) and not slots.has(slot(step, index))
      ) {
        continue
      }

      first = @when(dog, slots, dates, index, demand.earlier)
      second = @when(dog, slots, dates, index, demand.later)
      if second.day - first.day < demand.low { return false }
      is_about_latest_dose =
        demand.earlier is :step(step) and @lasts[step] is not none and demand.later is not :step(_)
      if not is_about_latest_dose and demand.high is some(high) and second.day - first.day > high {
        return false
      }

      if second.is_past and not first.is_past { return false }
      if first.day > setting_off { return false }
      if demand.later is :step(_) and second.day > setting_off { return false }
    }
  }

  true
}

// Returns the dog's records of a step, and then the days on which it could be done.
pub fn World.options(self, dog: Dog, wanted: Slot) -> List<When> {
  (step, border) = wanted
  first_leg = border
    else @legs.find_where(leg => leg.demands.any(it => it.names(step)))
    else panic("some leg asks for it")
  asking = if border is some(leg) { @legs[leg..leg + 1] } else { @legs[..] }
  is_followed =
    asking.any(leg => leg.demands.any(it => it.earlier == :step(step) and it.later is :step(_)))
  var options = dog.records.filter(it => it.0 == step).map(it => When { day: it.1, is_past: true })
  for day in 0..=@legs[first_leg].leaves + 2 {
    if @is_open(step, day, is_followed or @lasts[step] is not none)
        and @legs_flown(day) is some(flown)
        and flown <= first_leg {
      options.push(When { day, is_past: false })
    }
  }

  options
}

pub fn World.is_open(self, step: Size, day: Int, is_followed: Bool) -> Bool {
  is_closed =
    @holidays.has((@doers[step], day)) or (@doers[step] is :vet and @vet_rests_on.has(day % 7))
  flown = @legs_flown(day) else return false
  is_out_of_turn = @legs[..flown].any(leg => leg.stays and leg.arrives > day)
  not is_closed and not (is_out_of_turn and is_followed)
}

// Returns every way to give the dog's steps their dates.
pub fn World.plans(self, dog: Dog) -> List<Dates> { @plans_for(dog, @slots()) }

fn World.plans_for(self, dog: Dog, slots: [Slot]) -> List<Dates> {
  @plans_among(dog, slots, slots.map(it => @options(dog, it)))
}

fn World.plans_among(self, dog: Dog, slots: [Slot], choices: [List<When>]) -> List<Dates> {
  var plans: List<Dates> = [[]]
  for index, options in choices {
    plans = plans
      .flat_map(plan => options.map(option => plan + [option]))
      .filter(plan => @meets_demands(dog, slots[..index + 1], plan))
  }

  plans
}

// This is quicker than listing the plans. No demand joins two borders' steps, so each is tried
// alone.
fn World.has_plan(self, dog: Dog) -> Bool {
  shared = @slots().filter(it => it.1 is none)
  borders = @slots()
    .filter(it => it.1 is not none)
    .map(border => { (shared + [border], @plans_for(dog, [border])) })

  @plans_for(dog, shared).any(plan => {
    borders.all(
      ((slots, endings)) => endings.any(ending => @meets_demands(dog, slots, plan + ending))
    )
  })
}

// Returns the fewest days to put the trip off by, or none if no number would do. Once the trip is
// too far off for any chain of demands to reach back to a holiday, each week is like the last.
pub fn World.first_working_shift(self) -> Int? {
  reach = @legs.sum(leg => leg.demands.sum(it => it.high else (it.low + 6)))
  last_holiday = @holidays.map(it => it.1).max() else 0
  for shift in 1..=last_holiday + reach + 14 {
    later = @put_off(shift)
    if @dogs.all(dog => later.has_plan(dog)) { return shift }
  }

  none
}

pub fn World.misses_appointment(self, dates: Dates, delay: Int) -> Bool {
  dates.any(it => {
    not it.is_past
      and @legs_flown(it.day) is some(flown)
      and flown > 0
      and it.day < @legs[flown - 1].arrives + delay
  })
}

// The steps and days of a dog's planned doings, in the order that it has them.
pub type Listed = List<(Size, Int)>

// Returns what each slot could have under a delay: its own date, any record of its step, or a
// listed doing that it could have been planned for. A dose from before the first that counts may
// have lapsed.
fn World.stand_ins(self, dog: Dog, dates: Dates, listed: Listed) -> List<List<When>> {
  var found = List<List<When>>()
  for at, slot in @slots() {
    (step, own) = (slot.0, dates[at])
    others = @options(dog, slot).filter(it => {
      it != own
        and (it.is_past or listed.has((step, it.day)))
        and (@lasts[step] is none or it.day > own.day)
    })

    found.push([own] + others)
  }

  found
}

// Whether no date has to follow a doing that's listed after its own.
fn World.keeps_turns(self, dates: Dates, listed: Listed) -> Bool {
  slots = @slots()
  for index, leg in @legs {
    for demand in leg.demands {
      (:step(earlier), :step(later)) = (demand.earlier, demand.later) else continue
      turns = [earlier, later].map(step => {
        when = dates[slots.find(slot(step, index)) else panic("it has a slot")]
        if when.is_past { -1 } else { listed.find((step, when.day)) else -1 }
      })

      if turns[0] > turns[1] { return false }
    }
  }

  true
}

// Whether the dates still work whichever flights are late, each by up to this many days. Records
// may stand in, and so may the doings that are listed.
pub fn World.survives(self, dog: Dog, dates: Dates, delay: Int, listed: Listed = []) -> Bool {
  not @misses_appointment(dates, delay) and @meets_demands_when_late(dog, dates, delay, listed)
}

pub fn World.meets_demands_when_late(
  self,
  dog: Dog,
  dates: Dates,
  delay: Int,
  listed: Listed,
) -> Bool {
  // Dates that work on time and with the whole delay work with any less.
  if @put_off(delay).meets_demands(dog, @slots(), dates) { return true }

  stand_ins = @stand_ins(dog, dates, listed)
  if not @put_off(delay).is_met_among(dog, stand_ins, listed) { return false }

  var ways: List<World> = [self]
  for at in 0..@legs.size {
    ways = ways.flat_map(way => List.filled_by(delay + 1, days => way.with_late_leg(at, days)))
  }

  ways.all(late => late.is_met_among(dog, stand_ins, listed))
}

fn World.with_late_leg(self, leg: Size, days: Int) -> World {
  var late = copy self
  late.legs[leg].leaves += days
  late.legs[leg].arrives += days
  late
}

fn World.is_met_among(self, dog: Dog, stand_ins: [List<When>], listed: Listed) -> Bool {
  @plans_among(dog, @slots(), stand_ins).any(dates => @keeps_turns(dates, listed))
}

// Whether the dog sets off, is in the air or in transit, or arrives on this date.
pub fn World.is_travel_day(self, day: Int) -> Bool {
  var left = @legs[0].leaves
  for index, leg in @legs {
    if index > 0 and @legs[index - 1].stays { left = leg.leaves }
    if leg.stays and (left <= day <= leg.arrives or leg.arrives <= day <= left) { return true }
  }

  false
}
