// Builds trips from text and plans them, for the other modules' tests. Today is Friday 2027-01-08.
import ./days { Day }
import ./needs { Needs, expand }
import ./plan { Outcome, Plan, Refusal }
import ./plan_report
import ./refusal_report
import ./rules
import ./source { File }
import ./trip { Trip }

pub const steps = """
  step chip by vet: Microchip
  step rabies by vet: Rabies vaccination
  step titre by vet: Blood test
  step exam by vet: Examination
  step stamp by authority: Endorsement
  step jab by vet lasts 365 days: Vaccination
  step worm by vet at each border: Worming
  """

pub fn day(date: Str) -> Day { days.parse(date) else panic("{date} is a date") }

// Returns a section with no rules for each heading.
pub fn asking_nothing(headings: [Str]) -> Text {
  headings.map(heading => "{heading}\nnothing required\n").join("")
}

pub fn trip_of(rules_text: Str, trip_text: Str) -> Trip {
  book = rules.parse([File { name: "rules", text: rules_text }, File { name: "s", text: steps }])
  trip.parse(File { name: "trip", text: trip_text }, book, day("2027-01-08"))
}

// What the program makes of a trip. `needs` has those that the pets share.
pub data Answer { trip: Trip, needs: Needs, outcome: Outcome }

pub fn answer_to(rules_text: Str, trip_text: Str, wanted_delay: Size = 0) -> Answer {
  parsed = trip_of(rules_text, trip_text)
  needed = expand(parsed)
  Answer { trip: parsed, needs: needed, outcome: plan.make(parsed, needed, wanted_delay) }
}

pub fn Answer.is_planned(self) -> Bool { @outcome is :planned(_) }

pub fn Answer.plan(self) -> Plan {
  :planned(made) = @outcome else panic("it has a plan")
  made
}

pub fn Answer.refusal(self) -> Refusal {
  :refused(refusal) = @outcome else panic("it has no plan")
  refusal
}

pub fn Answer.calendar_text(self) -> Text { plan_report.calendar(@trip, @plan()) }
pub fn Answer.checklist_text(self) -> Text { plan_report.checklist(@trip, @plan()) }
pub fn Answer.delay_text(self) -> Text { plan_report.delay(@trip, @plan()) }
pub fn Answer.refusal_text(self) -> Text { refusal_report.write(@trip, @needs, @refusal()) }
