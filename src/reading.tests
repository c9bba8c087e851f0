// Writes random rules and trips in every layout that README.md allows, and expects to read back
// exactly what was meant. The audit only sees what was read, so it can't notice a lost line.
import random { Rng }
import time
import unicode
import ./days { Day, Span, Weekday }
import ./helpers { day }
import ./rules { DayCount, Point, Provider, Rule, Step, Visit }
import ./source { File, Line, Place }
import ./trip { Booking, Closure, Flight, Pet, Record, Trip }

// Some of these begin like a keyword, or like each other.
const step_names: [Str] = ["chip", "Chip", "steps", "entering", "transit-permit", "after", "pet"]
const countries: [Str] = ["Guinea", "Guinea Bissau", "New Guinea", "Oregon", "Côte d'Ivoire"]

fn pick<T: Copy>(edit rng: Rng, items: [T]) -> T { copy items[rng.below(items.size)] }

fn date(number: Day) -> time.Date { time.Date.from_day_number(number) }

fn spelling(edit rng: Rng, name: Str) -> Text {
  pick(edit rng, [copy name, name.upper_ascii(), name.lower_ascii()])
}

// Adds a line with random spacing, perhaps after others that mean nothing.
fn write_line(edit rng: Rng, edit file: File, text: Str) -> Line {
  while rng.chance(0.3) {
    file.text.add(pick(edit rng, ["\n", " \t\r\n", "# enter Guinea\n", "  #chip before exit\n"]))
  }

  place = Place { file: file.name, line: file.text.count("\n") + 1 }
  file.text.add(pick(edit rng, ["", "  ", "\t"]))
  file.text.add(text.replace(" ", pick(edit rng, [" ", "  ", "\t", "\u{a0}"])))
  file.text.add(pick(edit rng, ["\n", "\r\n", " \n"]))
  Line { place, text }
}

fn write_step(edit rng: Rng, edit file: File, step: Step) {
  scope = step.lasts.map(it => if it % 7 == 0 {
    " lasts {it / 7} weeks"
  } else {
    " lasts {it} days"
  }) else if step.is_per_border { " at each border" } else { "" }

  text = "step {step.name} by {step.provider.name}{scope}: {step.title}"
  _ = write_line(edit rng, edit file, text)
}

fn write_rule(edit rng: Rng, edit file: File) -> Rule {
  (unit, size) = pick(edit rng, [("day", 1), ("days", 1), ("week", 7), ("weeks", 7)])
  low = rng.below(3) * rng.below(400)
  high = low + rng.below(3)
  (gap, min_days, max_days): (Text, DayCount, DayCount?) = match rng.below(4) {
    0 => ("", 0, none)
    1 => (" at least {low} {unit}", low * size, none)
    2 => (" at most {high} {unit}", 0, high * size)
    else => (" {low} to {high} {unit}", low * size, high * size)
  }

  name = pick(edit rng, step_names)
  other = pick(edit rng, step_names)
  (ending, earlier, later): (Text, Point, Point) = match rng.below(6) {
    0 => ("after birth", :birth, :step(name))
    1 => ("after {other}", :step(other), :step(name))
    2 => ("before {other}", :step(name), :step(other))
    3 => ("before departure", :step(name), :departure)
    4 => ("before arrival", :step(name), :arrival)
    else => ("before exit", :step(name), :exit)
  }

  line = write_line(edit rng, edit file, "{name}{gap} {ending}")
  Rule { earlier, later, min_days, max_days, line }
}

data Section { visit: Visit, country: Text, rules: List<Rule> }
data WrittenRules { files: List<File>, steps: Map<Text, Step>, sections: List<Section> }

// Steps are declared in any file, before or after their use, and even in the middle of a section.
fn write_rules(edit rng: Rng) -> WrittenRules {
  var steps = List<Step>()
  for name in step_names {
    provider = pick(edit rng, Provider.all)
    title = pick(edit rng, ["Form #2: page 1", "enter Guinea", "Show it at each border"])
    is_per_border = rng.chance(0.5)
    lasts: DayCount? = if not is_per_border and rng.chance(0.5) { 1 + rng.below(400) } else { none }
    steps.push(Step { name, title, provider, is_per_border, lasts })
  }

  var headings = List<(List<Visit>, Str)>()
  for country in countries {
    if rng.chance(0.3) {
      headings.push(([:enter, :transit], country))
    } else {
      headings.push(([:enter], country))
      if rng.chance(0.5) { headings.push(([:transit], country)) }
    }
  }

  rng.shuffle(edit headings)
  var files = List.filled_by(1 + rng.below(3), index => File { name: "f{index}", text: "" })
  var sections = List<Section>(), undeclared = copy steps
  for (visits, country) in headings {
    edit file = files[rng.below(files.size)]
    heading = "{visits.map(it => it.name).join(" or ")} {spelling(edit rng, country)}"
    _ = write_line(edit rng, edit file, heading)
    var written = List<Rule>()
    for _ in 0..rng.below(5) {
      if rng.chance(0.3) and undeclared.pop() is some(step) {
        write_step(edit rng, edit file, step)
      }

      written.push(write_rule(edit rng, edit file))
    }

    if written.is_empty() { _ = write_line(edit rng, edit file, "nothing required") }

    for visit in visits { sections.push(Section { visit, country, rules: written }) }
  }

  for step in undeclared { write_step(edit rng, edit files[0], step) }

  for edit file in files {
    if rng.chance(0.5) { file.text = "\u{feff}{file.text.trim_end()}" }
  }

  WrittenRules { files, steps: Map.of(steps, step => (step.name, step)), sections }
}

fn write_flight(edit rng: Rng, edit file: File, edit meant: Trip, sections: [Section]) {
  section = pick(edit rng, sections)
  country = spelling(edit rng, section.country)
  leaves = (meant.flights.last()?.arrives else meant.today) + rng.below(3)
  arrives = leaves + rng.between(-1, 2)
  text = "leave {date(leaves)} arrive {date(arrives)} {section.visit.name} {country}"
  _ = write_line(edit rng, edit file, text)
  meant.flights.push(Flight {
    leaves,
    arrives,
    visit: section.visit,
    country,
    rules: section.rules,
  })
}

fn write_pet(edit rng: Rng, edit file: File, edit meant: Trip) {
  name = "{pick(edit rng, ["Rex", "pet", "First born"])} {meant.pets.size}"
  born = meant.today - 9 - rng.below(999)
  _ = write_line(edit rng, edit file, "pet {name} born {date(born)}")
  meant.pets.push(Pet { name, born })
}

fn write_record(edit rng: Rng, edit file: File, edit meant: Trip) {
  var record = Record { step: pick(edit rng, step_names[..2]), day: meant.today - rng.below(10) }
  var text = "done {record.step} {date(record.day)}"
  if meant.steps.get(record.step)?.lasts is some(lasts) {
    // It depends on the date alone, so that two records of one dose agree.
    until = record.day + if record.day % 2 == 0 { lasts } else { record.day % 7 * 99 }
    if until != record.day + lasts or rng.chance(0.5) { text.add(" until {date(until)}") }
    record.until = until
  }

  _ = write_line(edit rng, edit file, text)
  meant.pets[meant.pets.size - 1].records.push_unique(record)
}

fn write_booking(edit rng: Rng, edit file: File, edit meant: Trip) {
  booking = Booking { step: pick(edit rng, step_names), day: meant.today + rng.between(-9, 99) }
  edit pet = meant.pets[meant.pets.size - 1]
  if pet.bookings.any(it => it.step == booking.step) { return }  // A second one would be refused.
  _ = write_line(edit rng, edit file, "booked {booking.step} {date(booking.day)}")
  pet.bookings.push(booking)
}

fn write_closure(edit rng: Rng, edit file: File, edit meant: Trip) {
  provider = pick(edit rng, Provider.all)
  first = meant.today + rng.below(99)
  last = first + rng.below(9)
  edit closure = meant.closures.get_or_insert(provider, Closure {})
  when = if rng.chance(0.5) {
    closure.spans.push(Span { first, last })
    "{date(first)} to {date(last)}"
  } else {
    weekday = pick(edit rng, Weekday.all[1..])  // Somebody who's never open would be refused.
    closure.weekdays.push_unique(weekday)
    closure.spans.extend([Span { first, last: first }, Span { first: last, last }])
    "{date(first)} {spelling(edit rng, weekday.name)} {date(last)}"
  }

  _ = write_line(edit rng, edit file, "closed {provider.name} {when}")
}

test "every line is read as it was meant, and every flight gets its own country's rules" {
  var rng = random.new(each(0..300))
  written = write_rules(edit rng)
  book = rules.parse(written.files)
  for country in countries {
    for visit in Visit.all {
      section = written.sections.first_where(it => it.visit == visit and it.country == country)
      expect book.rules_for(visit, country) == section?.rules
    }
  }

  var file = File { name: "trip", text: "" }
  var meant = Trip { today: day("2027-01-08"), steps: written.steps }
  write_pet(edit rng, edit file, edit meant)
  for _ in 0..rng.below(28) {
    match rng.below(7) {
      0 => write_flight(edit rng, edit file, edit meant, written.sections)
      1 => write_pet(edit rng, edit file, edit meant)
      2 => write_closure(edit rng, edit file, edit meant)
      3 | 4 => write_booking(edit rng, edit file, edit meant)
      else => write_record(edit rng, edit file, edit meant)
    }
  }

  write_flight(edit rng, edit file, edit meant, written.sections.filter(it => it.visit is :enter))
  landed = meant.flights.map(it => unicode.lower(it.country))
  for at, country in landed {
    number = 1 + landed[..at].count(it => it == country)
    if number > 1 or landed[at + 1..].has(country) { meant.flights[at].number = number }
  }

  expect trip.parse(file, book, meant.today) == meant
}
