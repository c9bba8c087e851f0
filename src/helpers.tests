// Builds trips from text, for the other modules' tests. Today is Friday 2027-01-08.
import ./days { Day }
import ./rules
import ./source { File }
import ./trip { Trip }

pub const steps = """
  step chip by vet: Microchip
  step rabies by vet: Rabies vaccination
  step titre by vet: Blood test
  step exam by vet: Examination
  step stamp by authority: Endorsement
  step jab by vet lasts 365 days: Vaccination
  step worm by vet at each border: Worming
  """

pub fn day(date: Str) -> Day { days.parse(date) else panic("{date} is a date") }

// Returns a section with no rules for each heading.
pub fn asking_nothing(headings: [Str]) -> Text {
  headings.map(heading => "{heading}\nnothing required\n").join("")
}

pub fn trip_of(rules_text: Str, trip_text: Str) -> Trip {
  book = rules.parse([File { name: "rules", text: rules_text }, File { name: "s", text: steps }])
  trip.parse(File { name: "trip", text: trip_text }, book, day("2027-01-08"))
}
