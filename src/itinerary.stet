// Where the pet is on each day. It stays at home, and then in each country that it enters.
import ./days { Day, Span }
import ./trip { Flight }

// The flights from one stay to the next, with only transits between them.
pub data Journey { first_flight: Size, last_flight: Size, leaves: Day, arrives: Day }

pub fn journeys(flights: [Flight]) -> List<Journey> {
  var found = List<Journey>(), first_flight: Size = 0
  for last_flight, flight in flights {
    if flight.visit is :transit { continue }
    leaves = flights[first_flight].leaves
    found.push(Journey { first_flight, last_flight, leaves, arrives: flight.arrives })
    first_flight = last_flight + 1
  }

  found
}

// The days on which the pet is neither where it left from nor where it's going.
pub fn Journey.days_away(self, delay: Int = 0) -> Span {
  Span { first: @leaves + 1, last: @arrives + delay - 1 }
}
