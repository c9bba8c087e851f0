// The steps that exist and what each country requires, as read from the agent's rules files.
import unicode
import ./days
import ./source { File, Line, Place }

pub table Provider | title: Str {
  vet              | "Vet"
  authority        | "Authority"
  owner            | "Owner"
}

// A step is done once for the whole trip, unless it's done afresh for each border.
pub data Step { name: Text, title: Text, provider: Provider, is_per_border: Bool }

// What a rule can count days from or to. The last three are about the rule's own country.
pub type Point = step(Text) | birth | departure | arrival | exit

// No two dates are further apart than this.
pub type DayCount = Int where 0 <= it <= days.last_day - days.first_day

// `later` comes from `min_days` to `max_days` after `earlier`.
pub data Rule { earlier: Point, later: Point, min_days: DayCount, max_days: DayCount?, line: Line }

pub table Visit | noun: Str {
  enter         | "entry"
  transit       | "transit"
}

pub type Rulebook {
  pub readonly steps: Map<Text, Step> = Map(),
  sections: Map<(Visit, Text), List<Rule>> = Map(),  // By the `name_key` of the country.
}

// Returns none if the agent hasn't said what such a visit requires.
pub fn Rulebook.rules_for(self, visit: Visit, country: Str) -> List<Rule>? {
  copy try @sections.get((visit, unicode.name_key(country)))
}

const keywords: [Str] = ["step", "enter", "transit", "birth", "departure", "arrival", "exit"]

pub fn parse(files: [File]) -> Rulebook {
  var book = Rulebook {}

  // Steps are read first, so that a rule can use one from any file.
  for file in files {
    for line in file.lines() {
      if line.text.starts_with("step ") { book.add_step(line) }
    }
  }

  for file in files { book.add_sections(file) }

  book
}

fn Rulebook.add_step(edit self, line: Line) {
  step = parse_step(line)
  if @steps.get(step.name) is some(known) and known != step {
    fail line.place.mistake("the step `{step.name}` was already declared differently")
  }

  @steps[step.name] = step
}

fn parse_step(line: Line) -> Step {
  usage = "expected `step NAME by vet|authority|owner [at each border]: TITLE`"
  (head, some(title)) = line.text.cut_text(": ") else fail line.place.mistake(usage)
  per_trip = head.trim_suffix(" at each border")
  ["step", name, "by", who] = per_trip.words().list() else fail line.place.mistake(usage)
  provider = Provider.from_name(who) else fail line.place.mistake(usage)
  if keywords.has(name) or name.starts_with("#") {
    fail line.place.mistake("`{name}` can't be the name of a step")
  }

  Step { name, title, provider, is_per_border: per_trip != head }
}

fn Rulebook.add_sections(edit self, file: File) {
  var current = List<(Visit, Text)>()
  for line in file.lines() {
    if line.text.starts_with("step ") { continue }

    if parse_heading(line.text) is some((visits, country)) {
      check_country(country, line.place)
      current = visits.map(visit => (visit, unicode.name_key(country)))
      if current.any(key => @sections.has(key)) {
        fail line.place.mistake("these requirements of {country} were already given")
      }

      for key in current { @sections[key] = [] }
    } else if current.is_empty() {
      fail line.place.mistake("expected `step …`, `enter COUNTRY` or `transit COUNTRY`")
    } else {
      rule = @parse_rule(line)
      for key in current { @sections.get_or_insert(key, []).push(rule) }
    }
  }
}

fn parse_heading(text: Str) -> (List<Visit>, Str)? {
  if text.strip_prefix("enter or transit ") is some(both) { return ([:enter, :transit], both) }
  (word, country) = text.cut(' ')
  ([try Visit.from_name(word)], try country)
}

// A mistyped line that began a section would take the rules below it to a country nobody visits.
fn check_country(country: Str, place: Place) {
  for word in country.lower_ascii().words() {
    if word is "before" | "after" | "enter" | "transit" or word.has(':') or word.has('#') {
      fail place.mistake("`{word}` can't be part of a country's name")
    }
  }
}

// Reads a line such as "rabies 21 to 365 days before arrival".
fn Rulebook.parse_rule(self, line: Line) -> Rule {
  place = line.place
  usage = "expected a rule, such as `rabies at least 21 days before arrival`"
  words = line.text.words().list()
  [name, .., direction, other] = words else fail place.mistake(usage)
  (min_days, max_days) = parse_gap(words[1..words.size - 2], place)
  subject = @step_point(name, place)
  (earlier, later) = match (direction, other) {
    ("after", "birth") => (Point.birth, subject)
    ("before", "departure") => (subject, Point.departure)
    ("before", "arrival") => (subject, Point.arrival)
    ("before", "exit") => (subject, Point.exit)
    ("before", "birth") | ("after", "departure" | "arrival" | "exit") =>
      fail place.mistake("a step can't be required {direction} {other}")
    ("after", _) => (@step_point(other, place), subject)
    ("before", _) => (subject, @step_point(other, place))
    else => fail place.mistake(usage)
  }

  Rule { earlier, later, min_days, max_days, line }
}

fn Rulebook.step_point(self, name: Str, place: Place) -> Point {
  if not @steps.has(name) { fail place.mistake("no step is named `{name}`") }
  :step(name)
}

fn parse_gap(words: [Str], place: Place) -> (DayCount, DayCount?) {
  match words {
    [] => (0, none)
    ["at", "least", number, unit] => (parse_days(number, unit, place), none)
    ["at", "most", number, unit] => (0, parse_days(number, unit, place))
    [low, "to", high, unit] => {
      min_days = parse_days(low, unit, place)
      max_days = parse_days(high, unit, place)
      if min_days > max_days { fail place.mistake("{low} is more than {high}") }
      (min_days, max_days)
    }
    else => fail place.mistake("expected `at least N days`, `at most N days` or `N to M days`")
  }
}

fn parse_days(number: Str, unit: Str, place: Place) -> DayCount {
  unit_days = match unit {
    "day" | "days" => 1
    "week" | "weeks" => 7
    else => fail place.mistake("expected days or weeks, not `{unit}`")
  }

  problem = "`{number} {unit}` isn't a whole number of days that fits in the calendar"
  count = DayCount.of(number.parse_digits(10) else fail place.mistake(problem))
    else fail place.mistake(problem)
  DayCount.of(count * unit_days) else fail place.mistake(problem)
}
