// Compares the text of a refusal with the model, and follows its chain as a doubtful reader would.
import ./answers { answer_in }
import ./cover_model
import ./model { Anchor, Dog, Slot, When, World }
import ./printout { Item, day_at, number, shown, split }

// Something that a chain gives a date to, and all the dates that the model has for it.
data Subject { name: Text, slot: Slot? = none, options: List<When> }

fn fixed(name: Str, day: Int) -> Subject {
  Subject { name, options: [When { day, is_past: false }] }
}

fn subject(world: World, dog: Dog, leg: Size, anchor: Anchor) -> Subject {
  match anchor {
    :step(step) => {
      slot = model.slot(step, leg)
      Subject { name: model.step_names[step], slot, options: world.options(dog, slot) }
    }
    :birth => fixed("the birth", dog.born)
    :departure => {
      first = world.first_of_journey(leg)
      fixed("the departure for L{first}", world.legs[first].leaves)
    }
    :exit if leg + 1 < world.legs.size =>
      fixed("the departure for L{leg + 1}", world.legs[leg + 1].leaves)
    :arrival | :exit => fixed("the arrival in L{leg}", world.legs[leg].arrives)
  }
}

// The target can't be less than `gap` days after the source.
data Inference { source: Subject, target: Subject, gap: Int }

// Returns all that follows from a requirement that a chain cites, which has to be a real one.
fn inferences(world: World, dog: Dog, cited: Str) -> List<Inference> {
  (visit, asked) = split(cited, ": ")
  leg = number(visit[1..2])
  expect visit == world.legs[leg].visit(leg)
  demands = world.legs[leg].demands
  if asked == "its steps have to be done before the pet sets off" {
    steps = demands.flat_map(it => [it.earlier, it.later]).filter(it => it is :step(_))
    target = subject(world, dog, leg, :departure)
    return steps.map(step => Inference { source: subject(world, dog, leg, step), target, gap: 0 })
  }

  (line, line_number) = split(asked.trim_suffix("]"), " [rules:")
  expect world.rules_text().lines()[number(line_number) - 1] == line
  demand = demands.first_where(it => it.line() == line) else panic("L{leg} doesn't ask for {line}")
  earlier = subject(world, dog, leg, demand.earlier)
  later = subject(world, dog, leg, demand.later)
  wait = Inference { source: earlier, target: later, gap: demand.low }
  high = demand.high else return [wait]
  [wait, Inference { source: later, target: earlier, gap: -high }]
}

// Whether `day` is the subject's first from `bound` on, apart from records that don't count. A
// chain goes on past the flights, where the model has no more days.
fn is_next(found: Subject, bound: Int, day: Int?, rejected: [Item]) -> Bool {
  left = found.options.filter(it => it.day >= bound)
  counting = left.filter(option => {
    not rejected.any(it => found.slot == (it.step, it.borders.first()) and it.when == option)
  })

  reached = day else return counting.is_empty()
  counting.all(it => it.day >= reached)
    and (counting.is_empty() or left.any(it => it.day == reached))
}

// The date at the end of a sentence.
fn last_day(line: Str) -> Int { day_at(line.last_bytes("Fri 2027-01-08.".size)) }

// Checks the three lines of a link that says when cover runs out. Returns its step, and the first
// day that's left for it.
fn expect_real_lapse(world: World, dog: Dog, lines: [Str]) -> (Subject, Int?) {
  (visit, words) = split(split(lines[0], ". ").1, ": ")
  (name, date) = split(words, " cover only until ")
  (leg, until) = (number(visit[1..2]), day_at(date))
  step = model.step_names.find(name) else panic("{name} isn't a step")
  dose = When { day: day_at(split(lines[1], "with a dose on ").1), is_past: false }
  expect world.legs[leg].demands.any(it => it.names(step))
  expect world.is_open(step, dose.day, is_followed: true) and world.lasts[step] == until - dose.day
  expect not cover_model.is_covered(world, leg, cover_model.Dose { when: dose, until }, 0)

  reached: Int? = if lines[2].contains("no day is left") { none } else { last_day(lines[2]) }
  expect reached is none or lines[2].contains("can't be before {shown(dose.day + 1)}.")
  found = subject(world, dog, leg, :step(step))
  for option in found.options.filter(it => not it.is_past) {
    is_kept_alive = not cover_model.fewest_boosters(world, dog, step, option).is_empty()
    expect is_kept_alive == (reached is some(first) and option.day >= first)
  }

  (found, reached)
}

// Each link follows from the one before, and the last leaves no day.
fn expect_sound_chain(world: World, dog: Size, lines: [Str]) {
  rejected = lines.filter_map(it => printout.record(dog, try it.strip_prefix("  Doesn't count: ")))
  opening = lines.first_where(it => it.starts_with("  1. ")) else panic("there's no chain")
  var previous: Subject? = none, reached: Int? = last_day(opening)
  for at, line in lines {
    if line.strip_prefix("  Doesn't count: ") is some(record) {
      item = printout.record(dog, record)
      cover_model.expect_real_cover(world, world.dogs[dog], item, lines[at + 1].trim())
    }

    if line.starts_with("     So ") and lines[at - 1].starts_with("     That's with a dose") {
      (step, day) = expect_real_lapse(world, world.dogs[dog], lines[at - 2..])
      previous = step
      reached = day
      continue
    }

    (name, rest) = split(line.strip_prefix("     So ") else continue, " can't be before ")
    bound = day_at(rest)
    follows_gap = lines[at - 2].contains("push each other's dates")
    possible = inferences(world, world.dogs[dog], split(lines[at - 1], ". ").1)
    link = possible.first_where(it => {
      is_joined = if previous is none {
        opening.contains(" {it.source.name} ")
      } else {
        previous == it.source
      }

      it.target.name == name and (follows_gap or is_joined and reached == bound - it.gap)
    }) else panic("this doesn't follow: {line}")

    if previous is none {
      expect is_next(link.source, Int.min_value(), reached, rejected)
    }

    previous = link.target
    reached = if line.ends_with("too early.") or line.ends_with("left for it.") {
      none
    } else {
      last_day(line)
    }

    expect is_next(link.target, bound, reached, rejected)
    if link.target.slot is none {
      known = link.target.options[0].day
      expect line.contains("but it's on {shown(known)}, {bound - known} day")
    }
  }

  expect reached is none
}

// Returns none if the world has a plan.
fn refusal_text(world: World) -> Text? {
  answer = answer_in(world)
  if answer.is_planned() { none } else { answer.refusal_text() }
}

test "the printed chains and the first departure that works agree with the model" {
  set_time_limit(120s)
  var weeks_later = 0, hopeless = 0
  for world in model.worlds(each(200..212), [
    (:plain, 40),
    (:borders, 20),
    (:hops, 20),
    (:slow, 40),
    (:records, 20),
  ]) {
    text = refusal_text(world) else continue
    parts = text.split_text("\nWhat prevents it for Dog ").list()
    if world.first_working_shift() is some(shift) {
      leaves = shown(world.legs[0].leaves + shift)
      expect parts[0].contains("The first departure that works is {leaves}, {shift} day")
      if shift > 7 { weeks_later += 1 }
    } else {
      expect parts[0].starts_with("NO PLAN\nThe trip can't be made")
      if parts[0].contains("Even with no flight to catch") {
        expect world.without_flight_demands().first_working_shift() is none
      }

      hopeless += 1
    }

    for index, dog in world.dogs {
      chain = parts.first_where(it => it.starts_with("{index}\n"))
      expect (chain is not none) == world.plans(dog).is_empty()
      if chain is some(found) { expect_sound_chain(world, index, found.lines()) }
    }
  }

  expect weeks_later > 0 and hopeless > 5
}

test "chains and later departures allow for cover and boosters as the model does" {
  set_time_limit(120s)
  var lapses = 0
  for world in cover_model.worlds(each(400..412), 150) {
    text = refusal_text(world) else continue
    parts = text.split_text("\nWhat prevents it for Dog ").list()
    for shift in 1..=3 {
      later = world.put_off(shift)
      works = later.dogs.all(dog => not cover_model.plans(later, dog).is_empty())
      expect works == parts[0].contains("that works is {shown(later.legs[0].leaves)},")
      if works { break }
    }

    for index, dog in world.dogs {
      chain = parts.first_where(it => it.starts_with("{index}\n"))
      expect (chain is not none) == cover_model.plans(world, dog).is_empty()
      if chain is some(found) { expect_sound_chain(world, index, found.lines()) }
    }

    lapses += text.count("That's with a dose")
  }

  expect lapses > 5
}
