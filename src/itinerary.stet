// Where the pet is on each day. It stays at home, and then in each country that it enters.
import ./days { Day, Span }
import ./trip { Flight }

// The flights from one stay to the next, with only transits between them.
pub data Journey { first_flight: Size, last_flight: Size, leaves: Day, arrives: Day }

pub fn journeys(flights: [Flight]) -> List<Journey> {
  var found = List<Journey>(), first_flight: Size = 0
  for last_flight, flight in flights {
    if flight.visit is :transit { continue }
    leaves = flights[first_flight].leaves
    found.push(Journey { first_flight, last_flight, leaves, arrives: flight.arrives })
    first_flight = last_flight + 1
  }

  found
}

// Returns the days that the pet spends at home and at each stop before this flight, if each landing
// is `delay` days late. The last stay has no end, since a deadline says that better. Two stays can
// share a date, by a short flight or across the date line.
pub fn stays_before(journeys: [Journey], flight: Size, delay: Int = 0) -> List<Span> {
  var stays = List<Span>(), first = Int(days.first_day)
  for journey in journeys {
    if journey.last_flight >= flight { break }
    stays.push(Span { first, last: journey.leaves })
    first = journey.arrives + delay
  }

  stays + [Span { first, last: days.last_day }]
}

// Returns those of the dates that a short flight or the date line brings back which are wanted.
// `is_wanted` gets the date, and the stays up to the one in which a step on that date is done.
fn repeated_dates(journeys: [Journey], is_wanted: fn(Int, [Span]) -> Bool) -> List<Span> {
  stays = stays_before(journeys, journeys[journeys.size - 1].last_flight)
  var found = List<Span>()
  for journey in journeys {
    for day in journey.arrives..=journey.leaves {
      if stays.find_where(it => it.has(day)) is some(stay) and is_wanted(day, stays[..stay + 1]) {
        found.push(Span { first: day, last: day })
      }
    }
  }

  found
}

// A step on a date that's spent in two places is done in the first, so it's no help that the pet
// would be in time for the second.
pub fn repeated_dates_missed(journeys: [Journey], delay: Int) -> List<Span> {
  repeated_dates(journeys, (day, stays) => stays is [_, .., abroad] and day < abroad.first + delay)
}

// Returns the dates that the pet only reaches after it has stayed somewhere on a later one.
pub fn dates_out_of_turn(journeys: [Journey]) -> List<Span> {
  repeated_dates(journeys, (day, stays) => stays.any(stay => stay.first > day))
}

// Returns the journey that took the pet to where a step on this day is done, or none at home. If
// the pet is in two places on that date, it's the first.
pub fn journey_to_place_of(journeys: [Journey], day: Day) -> Journey? {
  if day <= journeys[0].leaves { return none }
  for next in 1..journeys.size {
    if journeys[next - 1].arrives <= day <= journeys[next].leaves { return journeys[next - 1] }
  }

  panic("a step is only planned during a stay")
}

// Returns how many flights come before a step on this day.
pub fn flights_taken(journeys: [Journey], day: Day) -> Size {
  journey_to_place_of(journeys, day).map(it => it.last_flight + 1) else 0
}
