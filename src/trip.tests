import ./helpers { day, trip_of }

const countries = "enter New Zealand\nchip before arrival\ntransit Fiji\nnothing required"
const flight = "leave 2027-03-01 arrive 2027-03-02 enter New Zealand"
const rex = "pet Rex born 2025-01-01"

fn mistake(text: Str) -> Text {
  _ = trip_of(countries, text) catch e { return e.message }
  "accepted"
}

test "a trip with every kind of line" {
  parsed = trip_of(countries, """
    leave 2027-02-28 arrive 2027-02-27 transit Fiji
    {flight}
    pet Mr Bones born 2025-01-01
      done chip 2027-01-08
      done chip 2027-01-08
    {rex}
    closed vet Saturday sunday 2027-02-01
    closed vet 2027-02-10 to 2027-02-12
    """)

  expect parsed.flights.map(it => "{it.visit.name} {it.country} {it.rules.size}")
    == ["transit Fiji 0", "enter New Zealand 1"]
  expect parsed.flights[1].leaves == day("2027-03-01")
  expect parsed.flights[1].arrives == day("2027-03-02")
  expect parsed.pets.map(pet => pet.name) == ["Mr Bones", "Rex"]
  expect parsed.pets[0].records == [Record { step: "chip", day: day("2027-01-08") }]
  expect parsed.pets[1].records.is_empty()
  expect parsed.closures.get(:vet) == Closure {
    weekdays: [:saturday, :sunday],
    spans: [
      Span { first: day("2027-02-01"), last: day("2027-02-01") },
      Span { first: day("2027-02-10"), last: day("2027-02-12") },
    ],
  }
}

test "a country whose requirements weren't given is refused" {
  expect mistake("leave 2027-03-01 arrive 2027-03-02 enter Fiji")
    == "trip:1: the rules have no `enter Fiji` section"
  expect mistake("leave 2027-03-01 arrive 2027-03-02 transit New Zealand")
    == "trip:1: the rules have no `transit New Zealand` section"
}

test "mistakes in the itinerary" {
  expect mistake(rex) == "trip: the trip has no flights"
  expect mistake("leave 2027-03-01 arrive 2027-03-02 transit Fiji")
    == "trip: the trip ends in transit"
  expect mistake("leave 2027-03-03 arrive 2027-03-01 transit Fiji")
    == "trip:1: the flight arrives before it leaves"
  expect mistake("{flight}\n{flight}")
    == "trip:2: the flight leaves before the previous one arrives"
  expect mistake("leave 2027-01-07 arrive 2027-03-01 transit Fiji")
    == "trip:1: the flight has already left; list only the flights that are still to come"
  expect mistake("leave 2027-02-30 arrive 2027-03-01 transit Fiji")
    == "trip:1: `2027-02-30` isn't a date such as 2027-03-01"
  expect mistake("leave 2027-03-01 enter Fiji")
    == "trip:1: expected `leave DATE arrive DATE enter|transit COUNTRY`"
  expect mistake("fly home") == "trip:1: expected `leave`, `pet`, `done`, `booked` or `closed`"
}

test "mistakes about pets" {
  expect mistake(flight) == "trip: the trip has no pets"
  expect mistake("pet Rex") == "trip:1: expected `pet NAME born DATE`"
  expect mistake("pet Rex born 2027-01-09") == "trip:1: 2027-01-09 is in the future"
  expect mistake("{rex}\n{rex}") == "trip:2: two pets are named Rex"
  expect mistake("done chip 2026-01-01") == "trip:1: `done` has to follow a `pet` line"
  expect mistake("{rex}\ndone chip") == "trip:2: expected `done STEP DATE`"
  expect mistake("{rex}\ndone chp 2026-01-01") == "trip:2: no step is named `chp`"
  expect mistake("{rex}\ndone chip 2024-12-31") == "trip:2: Rex wasn't born yet"
  expect mistake("{rex}\ndone chip 2027-01-09")
    == "trip:2: a step can't have been done in the future"
}

test "two pets on one line aren't taken for one" {
  expect mistake("{flight}\n{rex} pet Fay born 2026-01-01")
    == "trip:2: the name has a date in it; give each pet a line of its own"
}

test "mistakes in closed days" {
  expect mistake(each("closed vet", "closed shop sunday", "closed vet monday to friday too"))
    == "trip:1: expected `closed vet|authority|owner`, and then weekdays, dates or `DATE to DATE`"
  expect mistake("closed vet 2027-02-02 to 2027-02-01") == "trip:1: 2027-02-01 is before 2027-02-02"
  expect mistake("closed vet monday tuesday wednesday thursday friday saturday sunday")
    == "trip:1: the vet is never open"
}

test "a record's cover lasts as its step says, unless it has a last day of its own" {
  parsed = trip_of(countries, """
    {flight}
    {rex}
    done jab 2026-01-05
    done jab 2026-01-05 until 2027-01-05
    done jab 2026-02-01 until 2029-02-01
    done jab 2026-03-01 until 2026-03-01
    """)
  expect parsed.pets[0].records.map(it => it.until)
    == ["2027-01-05", "2029-02-01", "2026-03-01"].map(it => some(Int(day(it))))
}

test "mistakes in `until`" {
  expect mistake("{rex}\ndone chip 2026-01-05 until 2029-01-05")
    == "trip:2: `until` needs a step with `lasts`, and `chip` has none"
  expect mistake("{rex}\ndone jab 2026-01-05 until 2026-01-04")
    == "trip:2: the cover ends before the dose was given"
  expect mistake("{rex}\ndone jab 2026-01-05 until")
    == "trip:2: expected `done STEP DATE until DATE`"

  other = each("", " until 2029-01-06")
  expect mistake("{rex}\ndone jab 2026-01-05 until 2029-01-05\ndone jab 2026-01-05{other}")
    == "trip:3: this dose was already recorded with a different last day of cover"
}

test "each pet has its own bookings, in the file's order, whatever their dates" {
  parsed = trip_of(countries, """
    {flight}
    {rex}
    booked jab 2027-02-01
    booked chip 2020-01-01
    pet Fay born 2025-01-01
    booked jab 2027-02-01
    """)
  jab = Booking { step: "jab", day: day("2027-02-01") }
  expect parsed.pets[0].bookings == [jab, Booking { step: "chip", day: day("2020-01-01") }]
  expect parsed.pets[1].bookings == [jab]
}

test "mistakes in bookings" {
  expect mistake("booked chip 2027-02-01\n{rex}") == "trip:1: `booked` has to follow a `pet` line"
  expect mistake("{rex}\nbooked chp 2027-02-01") == "trip:2: no step is named `chp`"
  expect mistake("{rex}\nbooked chip 2027-02-30")
    == "trip:2: `2027-02-30` isn't a date such as 2027-03-01"
  expect mistake("{rex}\nbooked chip{each("", " 2027-02-01 until 2028-02-01")}")
    == "trip:2: expected `booked STEP DATE`"
  expect mistake("{rex}\nbooked chip 2027-02-01\nbooked chip {each("2027-02-01", "2027-02-08")}")
    == "trip:3: `chip` is already booked for Rex"
}
