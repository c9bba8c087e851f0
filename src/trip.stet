// The itinerary, the pets and what they've had done, as read from the agent's trip file.
import unicode
import ./days { Day, Span, Weekday }
import ./rules { Provider, Rule, Rulebook, Step, Visit }
import ./source { File, Line, Mistake, Place }

// Each date is local, and `rules` is what the country requires for this kind of visit.
pub data Flight {
  leaves: Day,
  arrives: Day,
  visit: Visit,
  country: Text,
  rules: List<Rule>,
  number: Size? = none,  // Which landing in its country this is, if the trip has several.
}

// What plans and refusals call the landing. A country's own name can't have a `#`.
pub fn Flight.name(self) -> Text {
  number = @number else return copy @country
  "{@country} #{number}"
}

// `until` is the last day of its cover, if its step gives any. That may be past the calendar's end.
pub data Record { step: Text, day: Day, until: Int? = none }

// The day that the owner has agreed for the pet's next doing of a step.
pub data Booking { step: Text, day: Day }

pub data Pet { name: Text, born: Day, records: List<Record> = [], bookings: List<Booking> = [] }
pub data Closure { weekdays: List<Weekday> = [], spans: List<Span> = [] }

pub data Trip {
  today: Day,
  steps: Map<Text, Step>,
  flights: List<Flight> = [],
  pets: List<Pet> = [],
  closures: Map<Provider, Closure> = Map(),
}

pub spec fn Pet.has_no_record_after(self, day: Day) -> Bool {
  every record in @records { record.day <= day }
}

pub spec fn Trip.has_no_future_record(self) -> Bool {
  every pet in @pets { pet.has_no_record_after(@today) }
}

spec fn begins_with(line: Line, word: Str) -> Bool {
  line.text.word_list() is [first, ..] and first == word
}

pub fn parse(file: File, book: Rulebook, today: Day) -> Trip {
  // No flight or pet is lost, and each flight has the rules of its own section.
  claim if succeeds and file.lines() returns lines {
    result.flights.size == lines.count(line => begins_with(line, "leave"))
      and result.pets.size == lines.count(line => begins_with(line, "pet"))
  }

  claim if succeeds {
    every flight in result.flights { book.rules_for(flight.visit, flight.country) == flight.rules }
  }

  claim if succeeds { result.has_no_future_record() }

  var trip = Trip { today, steps: book.steps }
  lines = file.lines()
  for at, line in lines {
    invariant trip.flights.size == lines[..at].count(it => begins_with(it, "leave"))
    invariant trip.pets.size == lines[..at].count(it => begins_with(it, "pet"))

    place = line.place
    match line.text.words().list() {
      ["leave", ..] => trip.add_flight(line, book)
      ["pet", ..] => trip.add_pet(line)
      ["done", step, date] => trip.add_record(step, parse_day(date, place), none, place)
      ["done", step, date, "until", last] =>
        trip.add_record(step, parse_day(date, place), parse_day(last, place), place)
      ["done", _, _, "until", ..] => fail place.mistake("expected `done STEP DATE until DATE`")
      ["done", ..] => fail place.mistake("expected `done STEP DATE`")
      ["booked", step, date] => trip.add_booking(step, parse_day(date, place), place)
      ["booked", ..] => fail place.mistake("expected `booked STEP DATE`")
      ["closed", ..] => trip.add_closure(line)
      else => fail place.mistake("expected `leave`, `pet`, `done`, `booked` or `closed`")
    }
  }

  last = trip.flights.last() else fail Mistake { message: "{file.name}: the trip has no flights" }
  if last.visit is :transit {
    fail Mistake { message: "{file.name}: the trip ends in transit" }
  }

  if trip.pets.is_empty() {
    fail Mistake { message: "{file.name}: the trip has no pets" }
  }

  number_landings(edit trip.flights)
  trip
}

fn number_landings(edit flights: List<Flight>) {
  countries = flights.map(it => rules.bare_name(unicode.name_key(it.country)))
  for at in 0..flights.size {
    if countries.count(it => it == countries[at]) > 1 {
      flights[at].number = countries[..at + 1].count(it => it == countries[at])
    }
  }
}

fn parse_day(text: Str, place: Place) -> Day {
  days.parse(text) else fail place.mistake("`{text}` isn't a date such as 2027-03-01")
}

fn Trip.add_flight(edit self, line: Line, book: Rulebook) {
  place = line.place
  usage = "expected `leave DATE arrive DATE enter|transit COUNTRY`"
  ["leave", leave_date, "arrive", arrive_date, kind, country] =
    line.text.words_n(6) else fail place.mistake(usage)
  visit = Visit.from_name(kind) else fail place.mistake(usage)
  leaves = parse_day(leave_date, place)
  arrives = parse_day(arrive_date, place)

  // A flight across the date line can land on the day before it took off.
  if arrives < leaves - 1 { fail place.mistake("the flight arrives before it leaves") }

  if @flights.last() is some(previous) {
    if leaves < previous.arrives {
      fail place.mistake("the flight leaves before the previous one arrives")
    }
  } else if leaves < @today {
    fail place.mistake("the flight has already left; list only the flights that are still to come")
  }

  required = book.rules_for(visit, country)
    else fail place.mistake("the rules have no `{kind} {country}` section")
  @flights.push(Flight { leaves, arrives, visit, country, rules: required })
}

fn Trip.add_pet(edit self, line: Line) {
  place = line.place
  (name, some(date)) = line.text.trim_prefix("pet ").cut_last_text(" born ")
    else fail place.mistake("expected `pet NAME born DATE`")
  if name.words().any(word => days.parse(word) is not none) {
    fail place.mistake("the name has a date in it; give each pet a line of its own")
  }

  born = parse_day(date, place)
  if born > @today { fail place.mistake("{date} is in the future") }
  if @pets.any(pet => pet.name == name) { fail place.mistake("two pets are named {name}") }
  @pets.push(Pet { name, born })
}

fn Trip.add_record(edit self, step: Str, day: Day, own_until: Day?, place: Place) {
  lasts = (@steps.get(step) else fail place.mistake("no step is named `{step}`")).lasts
  var until: Int? = lasts.map(count => day + count)
  if own_until is some(last) {
    if lasts is none {
      fail place.mistake("`until` needs a step with `lasts`, and `{step}` has none")
    }

    if last < day {
      fail place.mistake("the cover ends before the dose was given")
    }

    until = last
  }

  if day > @today {
    fail place.mistake("a step can't have been done in the future")
  }

  edit pet = @pets.last() else fail place.mistake("`done` has to follow a `pet` line")
  if day < pet.born { fail place.mistake("{pet.name} wasn't born yet") }
  if pet.records.first_where(it => it.day == day and it.step == step) is some(known) {
    if known.until != until {
      fail place.mistake("this dose was already recorded with a different last day of cover")
    }
  } else {
    pet.records.push(Record { step, day, until })
  }
}

fn Trip.add_booking(edit self, step: Str, day: Day, place: Place) {
  if not @steps.has(step) { fail place.mistake("no step is named `{step}`") }

  edit pet = @pets.last() else fail place.mistake("`booked` has to follow a `pet` line")
  if pet.bookings.any(it => it.step == step) {
    fail place.mistake("`{step}` is already booked for {pet.name}")
  }

  pet.bookings.push(Booking { step, day })
}

fn Trip.add_closure(edit self, line: Line) {
  place = line.place
  usage = "expected `closed vet|authority|owner`, and then weekdays, dates or `DATE to DATE`"
  words = line.text.words().list()
  ["closed", who, _, ..] = words else fail place.mistake(usage)
  provider = Provider.from_name(who) else fail place.mistake(usage)
  edit closure = @closures.get_or_insert(provider, Closure {})

  if words[2..] is [first, "to", last] {
    span = Span { first: parse_day(first, place), last: parse_day(last, place) }
    if span.last < span.first { fail place.mistake("{last} is before {first}") }
    closure.spans.push(span)
    return
  }

  for word in words[2..] {
    if Weekday.from_name(word.lower_ascii()) is some(weekday) {
      closure.weekdays.push_unique(weekday)
    } else {
      day = days.parse(word) else fail place.mistake(usage)
      closure.spans.push(Span { first: day, last: day })
    }
  }

  if closure.weekdays.size == Weekday.all.size { fail place.mistake("the {who} is never open") }
}
