// The steps that exist and what each country requires, as read from the agent's rules files.
import text_search
import unicode
import ./days
import ./source { File, Line, Place }

pub table Provider | title: Str {
  vet              | "Vet"
  authority        | "Authority"
  owner            | "Owner"
}

// A step is done once for the whole trip, unless it's done afresh for each border. If it `lasts`,
// a dose gives cover through that many days later, and boosters can keep the cover going.
pub data Step {
  name: Text,
  title: Text,
  provider: Provider,
  is_per_border: Bool,
  lasts: DayCount? = none,
}

// What a rule can count days from or to. The last three are about the rule's own country.
pub type Point = step(Text) | birth | departure | arrival | exit

// No two dates are further apart than this.
pub type DayCount = Int where 0 <= it <= days.last_day - days.first_day

// `later` comes from `min_days` to `max_days` after `earlier`.
pub data Rule { earlier: Point, later: Point, min_days: DayCount, max_days: DayCount?, line: Line }

pub table Visit | noun: Str {
  enter         | "entry"
  transit       | "transit"
}

type Section = (Visit, Text)  // The text is the `name_key` of the country.

pub type Rulebook {
  pub readonly steps: Map<Text, Step> = Map(),
  sections: Map<Section, List<Rule>> = Map(),
  given: Set<(Visit, Text)> = Set(),  // Each section, by the `bare_name` of its country.
}

// Returns none if the agent hasn't said what such a visit requires.
pub fn Rulebook.rules_for(self, visit: Visit, country: Str) -> List<Rule>? {
  claim if result is some(found) {
    found.map(rule => rule.line) == @lines_of((visit, unicode.name_key(country)))
  }

  claim if result is some([]) { @asks_nothing((visit, unicode.name_key(country))) }

  copy try @sections.get((visit, unicode.name_key(country)))
}

const keywords: [Str] = ["step", "enter", "transit", "birth", "departure", "arrival", "exit"]

pub fn parse(files: [File]) -> Rulebook {
  claim if succeeds {
    any lines: List<List<Line>> {
      lines.size == files.size
        and (every at, file in files { file.lines() returns own and own == lines[at] })
        and (every own in lines { has_no_stray_line(own) })
        and (every section: Section { result.lines_of(section) == written_in(lines, section) })
        and every section: Section {
          if result.asks_nothing(section) {
            any own in lines { says_nothing_required(own, section) }
          }
        }
    }
  }

  var lines = List<List<Line>>()
  for file in files { lines.push(file.lines()) }

  parse_lines(lines)
}

// Whether a line is neither a step nor a heading.
spec fn needs_heading(line: Line) -> Bool {
  not line.text.starts_with("step ") and parse_heading(line.text) is none
}

spec fn is_rule(line: Line) -> Bool { needs_heading(line) and line.text != "nothing required" }

// Whether the last heading in these lines names this section.
spec fn ends_in(lines: [Line], section: Section) -> Bool {
  line = lines.last() else return false
  if not line.text.starts_with("step ") and parse_heading(line.text) is some(heading) {
    return heading.names(section)
  }

  ends_in(lines[..lines.size - 1], section)
}

// The rules that one file has under a section's heading.
spec fn written_under(lines: [Line], section: Section) -> [Line] {
  line = lines.last() else return []
  above = lines[..lines.size - 1]
  written_under(above, section)
    + if is_rule(line) and ends_in(above, section) { [line] } else { [] }
}

spec fn written_in(files: [List<Line>], section: Section) -> [Line] {
  lines = files.last() else return []
  written_in(files[..files.size - 1], section) + written_under(lines, section)
}

// The lines that a section's rules were read from.
spec fn Rulebook.lines_of(self, section: Section) -> [Line] {
  found = @sections.get(section) else return []
  found.map(rule => rule.line)
}

spec fn Rulebook.asks_nothing(self, section: Section) -> Bool { @sections.get(section) is some([]) }

// Whether one file has `nothing required` under a section's heading.
spec fn says_nothing_required(lines: [Line], section: Section) -> Bool {
  line = lines.last() else return false
  above = lines[..lines.size - 1]
  says_nothing_required(above, section)
    or (line.text == "nothing required" and ends_in(above, section))
}

spec fn has_no_stray_line(lines: [Line]) -> Bool {
  every at in 0..lines.size {
    if needs_heading(lines[at]) {
      any section: Section { ends_in(lines[..at], section) }
    }
  }
}

fn parse_lines(files: [List<Line>]) -> Rulebook {
  // A section has just the rules that were written under its heading, and each rule is under one.
  claim if succeeds {
    every section: Section { result.lines_of(section) == written_in(files, section) }
  }

  claim if succeeds {
    every lines in files { has_no_stray_line(lines) }
  }

  // A country only asks for nothing if that's written under its heading.
  claim if succeeds {
    every section: Section {
      if result.asks_nothing(section) {
        any lines in files { says_nothing_required(lines, section) }
      }
    }
  }

  var book = Rulebook {}

  // Steps are read first, so that a rule can use one from any file.
  for lines in files {
    for line in lines {
      if line.text.starts_with("step ") { book.add_step(line) }
    }
  }

  for at, lines in files {
    invariant every section: Section { book.lines_of(section) == written_in(files[..at], section) }

    book.add_sections(lines)
  }

  book
}

fn Rulebook.add_step(edit self, line: Line) {
  step = parse_step(line)
  if @steps.get(step.name) is some(known) and known != step {
    fail line.place.mistake("the step `{step.name}` was already declared differently")
  }

  @steps[step.name] = step
}

fn parse_step(line: Line) -> Step {
  usage = "expected `step NAME by vet|authority|owner [at each border]: TITLE`"
  (head, some(title)) = line.text.cut_text(": ") else fail line.place.mistake(usage)
  words = head.words().list()
  ["step", name, "by", who, ..] = words else fail line.place.mistake(usage)
  provider = Provider.from_name(who) else fail line.place.mistake(usage)
  if keywords.has(name) or name.starts_with("#") {
    fail line.place.mistake("`{name}` can't be the name of a step")
  }

  step = Step { name, title, provider, is_per_border: false }
  match words[4..] {
    [] => step
    ["at", "each", "border"] => Step { ..step, is_per_border: true }
    ["lasts", number, unit] => {
      lasts = parse_days(number, unit, line.place)
      if lasts == 0 { fail line.place.mistake("a step can't last 0 days") }
      Step { ..step, lasts }
    }
    ["lasts", .., "at", "each", "border"] | ["at", "each", "border", "lasts", ..] =>
      fail line.place.mistake("a step that's done `at each border` can't have `lasts`")
    ["lasts", ..] => fail line.place.mistake("expected `lasts N days` or `lasts N weeks`")
    else => fail line.place.mistake(usage)
  }
}

fn Rulebook.add_sections(edit self, lines: [Line]) {
  claim if succeeds {
    every section: Section {
      @lines_of(section) == (old self).lines_of(section) + written_under(lines, section)
    }
  }

  claim if succeeds { has_no_stray_line(lines) }
  claim if succeeds {
    every section: Section {
      if @asks_nothing(section) {
        (old self).asks_nothing(section) or says_nothing_required(lines, section)
      }
    }
  }

  var current: OpenSection? = none
  for at, line in lines {
    invariant every section: Section {
      ends_in(lines[..at], section) == (current is some(open) and open.heading.names(section))
    }

    invariant if current is some(open) { open.heading.visits.size > 0 }

    // Only the section that's being read may still be bare.
    invariant every section: Section {
      if @asks_nothing(section) {
        (old self).asks_nothing(section)
          or says_nothing_required(lines[..at], section)
          or (current is some(open) and open.contents is none and open.heading.names(section))
      }
    }

    if line.text.starts_with("step ") { continue }

    if parse_heading(line.text) is some(heading) {
      @begin_sections(heading, line.place)
      if current is some(previous) { previous.check_filled() }
      current = OpenSection { heading, place: line.place }
      continue
    }

    edit open = current
      else fail line.place.mistake("expected `step …`, `enter COUNTRY` or `transit COUNTRY`")
    prove ends_in(lines[..at], (open.heading.visits[0], open.heading.key))
    if line.text == "nothing required" {
      open.fill(:nothing_required(line.place))
    } else {
      rule = @parse_rule(line)
      open.fill(:rules)
      @add_rule(open.heading, rule)
    }
  }

  if current is some(last) { last.check_filled() }
}

// The section that's being read, and what it has so far.
data OpenSection { heading: Heading, place: Place, contents: Contents? = none }
type Contents = rules | nothing_required(Place)

// Takes note of one more line. `nothing required` has to be the only one.
fn OpenSection.fill(edit self, added: Contents) {
  match (@contents, added) {
    (none, _) | (some(:rules), :rules) => @contents = added
    (some(:nothing_required(_)), :nothing_required(place)) =>
      fail place.mistake("`nothing required` was already given for {@heading.country}")
    (some(:rules), :nothing_required(place)) | (some(:nothing_required(place)), :rules) =>
      fail place.mistake("`nothing required` can't be in a section that has a rule")
  }
}

// A bare heading could mean shared rules, forgotten ones or none, so it's refused.
fn OpenSection.check_filled(self) {
  if @contents is none {
    fail @place.mistake(
      "{@heading.country} has no rules; list them under this heading, or write `nothing required`"
    )
  }
}

fn Rulebook.begin_sections(edit self, heading: Heading, place: Place) {
  claim every section: Section { @lines_of(section) == (old self).lines_of(section) }
  claim every section: Section {
    if @asks_nothing(section) { (old self).asks_nothing(section) or heading.names(section) }
  }

  check_country(heading.country, place)
  for visit in heading.visits {
    if not @given.add((visit, bare_name(heading.key))) {
      fail place.mistake("these requirements of {heading.country} were already given")
    }

    _ = @sections.get_or_insert((visit, heading.key), [])
  }
}

// Leaves out what a reader would overlook, so that a second section can't pass for another country.
pub fn bare_name(country: Str) -> Text {
  var bare = ""
  for c in text_search.fold(country).chars {
    is_punctuation = unicode.category(c).label.starts_with("P")
    if not (c.is_space() or is_punctuation or unicode.is_default_ignorable(c)) { bare.push_char(c) }
  }

  bare
}

fn Rulebook.add_rule(edit self, heading: Heading, rule: Rule) {
  claim every section: Section {
    @lines_of(section)
      == (old self).lines_of(section) + if heading.names(section) { [rule.line] } else { [] }
  }

  claim every section: Section {
    if @asks_nothing(section) {
      (old self).asks_nothing(section) and not heading.names(section)
    }
  }

  for visit in Visit.all {
    if heading.visits.has(visit) { @sections.get_or_insert((visit, heading.key), []).push(rule) }
  }
}

data Heading { visits: List<Visit>, country: Text, key: Text }

spec fn Heading.names(self, section: Section) -> Bool {
  @visits.has(section.0) and @key == section.1
}

fn parse_heading(text: Str) -> Heading? {
  claim if result is some(heading) { heading.visits.size > 0 }

  (visits, country): (List<Visit>, Str) = if text.strip_prefix("enter or transit ") is some(both) {
    ([:enter, :transit], both)
  } else {
    (word, rest) = text.cut(' ')
    ([try Visit.from_name(word)], try rest)
  }

  Heading { visits, country, key: unicode.name_key(country) }
}

// A mistyped line that began a section would take the rules below it to a country nobody visits.
fn check_country(country: Str, place: Place) {
  for word in country.lower_ascii().words() {
    if word is "before" | "after" | "enter" | "transit" or word.has(':') or word.has('#') {
      fail place.mistake("`{word}` can't be part of a country's name")
    }
  }
}

// Reads a line such as "rabies 21 to 365 days before arrival".
fn Rulebook.parse_rule(self, line: Line) -> Rule {
  claim if succeeds { result.line == line }

  place = line.place
  usage = "expected a rule, such as `rabies at least 21 days before arrival`"
  words = line.text.words().list()
  [name, .., direction, other] = words else fail place.mistake(usage)
  (min_days, max_days) = parse_gap(words[1..words.size - 2], place)
  subject = @step_point(name, place)
  (earlier, later) = match (direction, other) {
    ("after", "birth") => (Point.birth, subject)
    ("before", "departure") => (subject, Point.departure)
    ("before", "arrival") => (subject, Point.arrival)
    ("before", "exit") => (subject, Point.exit)
    ("before", "birth") | ("after", "departure" | "arrival" | "exit") =>
      fail place.mistake("a step can't be required {direction} {other}")
    ("after", _) => (@step_point(other, place), subject)
    ("before", _) => (subject, @step_point(other, place))
    else => fail place.mistake(usage)
  }

  Rule { earlier, later, min_days, max_days, line }
}

fn Rulebook.step_point(self, name: Str, place: Place) -> Point {
  if not @steps.has(name) { fail place.mistake("no step is named `{name}`") }
  :step(name)
}

fn parse_gap(words: [Str], place: Place) -> (DayCount, DayCount?) {
  match words {
    [] => (0, none)
    ["at", "least", number, unit] => (parse_days(number, unit, place), none)
    ["at", "most", number, unit] => (0, parse_days(number, unit, place))
    [low, "to", high, unit] => {
      min_days = parse_days(low, unit, place)
      max_days = parse_days(high, unit, place)
      if min_days > max_days { fail place.mistake("{low} is more than {high}") }
      (min_days, max_days)
    }
    else => fail place.mistake("expected `at least N days`, `at most N days` or `N to M days`")
  }
}

fn parse_days(number: Str, unit: Str, place: Place) -> DayCount {
  unit_days = match unit {
    "day" | "days" => 1
    "week" | "weeks" => 7
    else => fail place.mistake("expected days or weeks, not `{unit}`")
  }

  problem = "`{number} {unit}` isn't a whole number of days that fits in the calendar"
  count = DayCount.of(number.parse_digits(10) else fail place.mistake(problem))
    else fail place.mistake(problem)
  DayCount.of(count * unit_days) else fail place.mistake(problem)
}
