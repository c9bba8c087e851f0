import ./helpers { asking_nothing, trip_of }
import ./needs { expand }
import ./windows { Window }

const itinerary_text = """
  leave 2027-03-01 arrive 2027-03-02 transit A
  leave 2027-03-03 arrive 2027-03-04 enter B
  leave 2027-03-20 arrive 2027-03-20 enter C
  pet Rex born 2026-12-01
  """

// The date of the one task, and its margin, in the earliest schedule that reserves this delay.
fn outcome(rules_text: Str, delay: Int) -> Text {
  parsed = trip_of(rules_text, itinerary_text)
  needed = expand(parsed)
  schedule = reserved(needed, needed.network(parsed, parsed.pets[0]), delay)?.earliest()
    else return "impossible"
  date = days.show(schedule[0])
  window = Window { first: schedule[0], last: schedule[0] }
  doing = Doing { day: schedule[0], pet: 0, tasks: [0], window }
  found = margin(needed, [], [doing], schedule) else return "{date[9..]} any delay"
  cause = if found.constraint.cause is :abroad { "abroad" } else { "expiry" }
  "{date[9..]} {found.days} {cause} {parsed.flights[found.constraint.flight].country}"
}

test "an expiry limits the delay, even in transit" {
  rules_text = "enter C\nnothing required\nenter B\nexam at most 30 days before arrival\n"
    + "transit A\nexam at most 10 days before arrival"
  expect outcome(rules_text, 0) == "02-20 0 expiry A"
  expect outcome(rules_text, 9) == "03-01 9 expiry A"
  expect outcome(rules_text, 10) == "impossible"
}

test "a wait doesn't limit the delay" {
  expect outcome(
    asking_nothing(["enter C", "enter B"]) + "transit A\nexam at least 10 days before arrival",
    99,
  ) == "01-08 any delay"
}

test "a delay can make the pet miss an appointment abroad" {
  rules_text =
    asking_nothing(["transit A", "enter B"]) + "enter C\nexam at most 18 days before arrival"
  expect outcome(rules_text, 0) == "03-04 0 abroad B"
  expect outcome(rules_text, 5) == "03-09 5 abroad B"
}
