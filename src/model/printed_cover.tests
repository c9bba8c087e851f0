// Compares what's printed with the model, for trips with steps that last.
import ./answers { Printed, printed_in }
import ./booking_model
import ./cover_model { Plan, doses }
import ./model { Listed, When, World }
import ./printout { Calendar, Checklist, Item, Rejected, shown }

fn printed_plan(world: World, items: [Item]) -> Plan {
  var found = Plan { dates: [], boosters: [] }
  for at in 0..world.slots().size {
    own = items.filter(it => it.slots(world).has(at))
    expect not own[0].is_booster and own[1..].all(it => it.is_booster)
    found.dates.push(own[0].when)
    found.boosters.push(own[1..].filter(it => not it.when.is_past).map(it => it.when.day))
  }

  found
}

fn booster_count(of: Plan) -> Int { of.boosters.sum(it => it.size) }

fn cover_words(step: Size, until: Int) -> Text {
  "{model.step_names[step]} cover only until {shown(until)}"
}

// Returns the plans that count every record that any can, and then have the fewest boosters.
fn best_plans(all_plans: [Plan]) -> List<Plan> {
  counted = List.filled_by(all_plans[0].dates.size, at => all_plans.any(it => it.dates[at].is_past))
  counting = all_plans.filter(it => it.dates.map(when => when.is_past) == counted)
  fewest = counting.map(it => booster_count(it)).min()
  counting.filter(it => booster_count(it) == fewest)
}

// Returns the day of a step's next doing, which is a booster if its first dose is past.
fn next_day(world: World, of: Plan, step: Size) -> Int? {
  if booking_model.next_slot(world, of.dates, step) is some(at) { return of.dates[at].day }
  copy try of.boosters[try world.slots().find_where(it => it.0 == step)].first()
}

fn expect_exact_windows(world: World, items: [Item], suggested: Plan, best: [Plan]) {
  for item in items.filter(it => not it.when.is_past) {
    served = item.slots(world)
    at = served[0]
    days = if item.is_booster {
      number = suggested.boosters[at].find(item.when.day) else panic("it was read from the items")
      expect best.all(it => it.boosters[at].size == suggested.boosters[at].size)
      best.map(it => it.boosters[at][number])
    } else {
      best
        .filter(it => served.all(other => it.dates[other] == it.dates[at]))
        .map(it => it.dates[at].day)
    }

    expect item.window?.0 == days.min() and item.window?.1 == days.max()
  }
}

// The first dose is the latest record that fits, and each later dose is listed with the cover of
// the one before it.
fn expect_right_doses(
  world: World,
  dog: Size,
  checklist: Checklist,
  suggested: Plan,
  best: [Plan],
) {
  for at, (step, _) in world.slots() {
    if world.lasts[step] is none { continue }
    given = doses(world, world.dogs[dog], step, suggested.dates[at], suggested.boosters[at])
    listed = checklist.items.filter(((item, _)) => item.dog == dog and item.step == step)
    expect listed.map(it => it.0.when) == given.map(it => it.when)
    for number in 1..given.size {
      if given[number].when.is_past { continue }
      expect listed[number].1 == [cover_words(step, given[number - 1].until)]
    }

    planned = suggested.dates.filter(it => not it.is_past)
    for other in best.filter(it => it.dates.filter(when => not when.is_past) == planned) {
      expect other.dates[at].day <= suggested.dates[at].day
    }
  }
}

fn expect_right_rejections(world: World, dog: Size, calendar: Calendar, all_plans: [Plan]) {
  pet = world.dogs[dog]
  rejected = calendar.rejected.filter(it => it.item.dog == dog)
  for Rejected { item, reason } in rejected {
    cover_model.expect_real_cover(world, pet, item, reason)
    expect not all_plans.any(it => it.dates[item.slots(world)[0]] == item.when)
  }

  for (step, day) in pet.records {
    demands = world.legs.flat_map(leg => leg.demands).filter(it => it.names(step))
    if world.lasts[step] is none or demands.is_empty() { continue }
    record = When { day, is_past: true }
    reasons =
      rejected.filter(it => it.item.step == step and it.item.when == record).map(it => it.reason)
    if not cover_model.fewest_boosters(world, pet, step, record).is_empty() {
      expect not reasons.any(it => it.contains("cover only"))
    } else if demands.all(it => it.high is none or it.later is :step(_)) {
      own = cover_model.recorded_reach(world, pet, step, record)
      boosted = cover_model.reach(world, pet, step, record)
      more = if boosted == own { "" } else { ", or {shown(boosted)} with boosters" }
      expect reasons == [cover_words(step, own) + more]
    } else {
      expect reasons.size == 1 and reasons[0].contains("cover only")
    }
  }
}

// Cover is named just if one more day would have the dog reach or leave a country without it.
fn expect_right_culprit(world: World, dog: Size, suggested: Plan, stated: Int, text: Str) {
  var lapses = List<Text>()
  for at, (step, _) in world.slots() {
    if world.lasts[step] is none { continue }
    given = doses(world, world.dogs[dog], step, suggested.dates[at], suggested.boosters[at])
    for index, leg in world.legs {
      if not leg.demands.any(it => it.names(step)) { continue }
      latest = cover_model.latest_before(world, index, given) else panic("the plan works")
      if not cover_model.is_covered(world, index, latest, stated + 1) {
        lapses.push("{leg.visit(index)}: {cover_words(step, latest.until)}")
      }
    }
  }

  named = printout.culprits(text, dog)
  if lapses.is_empty() {
    expect not named.any(it => it.contains("cover"))
  } else {
    expect named is [line] and lapses.has(line)
  }
}

fn keeps_off_travel_days(world: World, of: Plan) -> Bool {
  days = of.dates.filter(it => not it.is_past).map(it => it.day) + of.boosters.flat_map(it => it)
  not days.any(day => world.is_travel_day(day))
}

// Whether a plan is only on a day of travel where the suggested one is too.
fn is_no_more_rushed(world: World, other: Plan, suggested: Plan) -> Bool {
  for at, first in other.dates {
    if not first.is_past and world.is_travel_day(first.day) and first != suggested.dates[at] {
      return false
    }

    for number, day in other.boosters[at] {
      if world.is_travel_day(day) and day != suggested.boosters[at][number] { return false }
    }
  }

  true
}

// Of the plans that keep the bookings, rush no more and leave the same room for a delay, none has a
// step's boosters wait longer, taking the earlier ones first, unless another step's wait less.
fn expect_spaced(world: World, dog: model.Dog, suggested: Plan, keeping: [Plan], room: Int) {
  own = cover_model.waits(world, dog, suggested)
  for other in keeping.filter(it => is_no_more_rushed(world, it, suggested)) {
    waits = cover_model.waits(world, dog, other)
    if waits == own or longest_delay(world, dog, other, room) < room { continue }
    expect List.filled_by(own.size, at => waits[at] < own[at]).has(true)
  }
}

// Returns the number of boosters, or none if the world has no plan.
fn expect_right_text(world: World, wanted_delay: Size) -> Int? {
  all_plans = world.dogs.map(dog => cover_model.plans(world, dog))
  Printed { calendar, checklist, delay_text } = printed_in(world, wanted_delay) else {
    expect all_plans.any(it => it.is_empty())
    return none
  }

  stated = printout.delay(delay_text) else 30
  var boosters = 0, survived = 30, room: Int? = wanted_delay

  // The room that's left doesn't count on a planned doing to stand in.
  printed = List.filled_by(world.dogs.size, dog => printed_plan(world, calendar.items_of(dog)))
  var left = Int(wanted_delay)
  for dog, pet in world.dogs { left = longest_delay(world, pet, printed[dog], left) }

  for dog, pet in world.dogs {
    items = calendar.items_of(dog)
    suggested = printed[dog]
    best = best_plans(all_plans[dog])
    keeping = booking_model.sift(pet, best, (it, step) => next_day(world, it, step))
    expect keeping.has(suggested)
    expect_exact_windows(world, items, suggested, best)
    expect_right_doses(world, dog, checklist, suggested, best)
    expect_right_rejections(world, dog, calendar, all_plans[dog])
    expect_right_culprit(world, dog, suggested, stated, delay_text)
    expect_spaced(world, pet, suggested, keeping, left)
    boosters += booster_count(suggested)
    survived = longest_delay(world, pet, suggested, survived, calendar.listed(dog))

    calm = keeping.filter(it => keeps_off_travel_days(world, it))
    expect calm.is_empty() or calm.has(suggested)
    room = room.map(most => calm.map(it => longest_delay(world, pet, it, most)).max()) else none
  }

  expect stated == survived
  if room is some(most) { expect left == most }
  boosters
}

fn longest_delay(world: World, dog: model.Dog, of: Plan, limit: Int, listed: Listed = []) -> Int {
  var most = 0
  while most < limit and cover_model.survives(world, dog, of, most + 1, listed) { most += 1 }

  most
}

test "the printed doses, windows, reasons and delay agree with the model" {
  set_time_limit(120s)
  var counts = List<Int?>()
  for index, world in cover_model.worlds(each(300..312), 400) {
    counts.push(expect_right_text(world, index % 4))
  }

  expect counts.count(it => it is none) > 30 and counts.count(it => it is some(2..=99)) > 30
}

test "where records take over from each other, the doses and the delay agree with the model" {
  set_time_limit(120s)
  var planned = 0
  for index, world in cover_model.worlds_of_repeats(each(920..928), 200) {
    if expect_right_text(world, index % 4) is not none { planned += 1 }
  }

  expect planned > 30
}

test "with bookings, the printed doses, windows, reasons and delay agree with the model" {
  set_time_limit(120s)
  seed = each(600..612)
  var counts = List<Int?>()
  for index, world in booking_model.with_bookings(seed, cover_model.worlds(seed, 250)) {
    counts.push(expect_right_text(world, index % 4))
  }

  expect counts.count(it => it is some(1..=99)) > 30
}
