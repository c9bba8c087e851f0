import ./helpers { trip_of }
import ./needs { expand }
import ./plan

const rules_text = """
  transit A
  worm at most 10 days before arrival
  enter B
  rabies after chip
  stamp after rabies
  worm 1 to 5 days before arrival
  enter C
  worm 1 to 5 days before arrival
  """

const trip_text = """
  leave 2027-03-01 arrive 2027-03-02 transit A
  leave 2027-03-02 arrive 2027-03-02 enter B
  leave 2027-03-20 arrive 2027-03-20 enter C
  pet Rex born 2020-01-01
  done rabies 2026-04-01
  done chip 2026-05-01
  """

fn written(write: fn(Trip, Needs, Plan) -> Text, rules: Str = rules_text, more: Str = "") -> Text {
  parsed = trip_of(rules, "{trip_text}\n{more}")
  needed = expand(parsed)
  :planned(made) = plan.make(parsed, needed, 1) else panic("it has a plan")
  write(parsed, needed, made).trim_end()
}

test "the calendar has the records, and then appointments and flights in order" {
  expect written(calendar) == """
    OWNER'S CALENDAR, as of Fri 2027-01-08
    Each window is as wide as the rules allow. Moving a step within it may move others too.

    Rex so far
      Done: Microchip, Fri 2026-05-01
      Doesn't count: Rabies vaccination, Wed 2026-04-01
          B (entry): rabies after chip [rules:4]

    Fri 2027-02-26  Vet, at home
      Rex: Worming for A and B
          earliest Thu 2027-02-25, latest Mon 2027-03-01
      Rex: Rabies vaccination
          earliest Fri 2027-01-08, latest Mon 2027-03-01

    Fri 2027-02-26  Authority, at home
      Rex: Endorsement
          earliest Fri 2027-01-08, latest Mon 2027-03-01

    Mon 2027-03-01  Fly to A (transit), arriving Tue 2027-03-02

    Tue 2027-03-02  Fly to B (entry), arriving Tue 2027-03-02

    Tue 2027-03-16  Vet, in B
      Rex: Worming for C
          earliest Mon 2027-03-15, latest Fri 2027-03-19

    Sat 2027-03-20  Fly to C (entry), arriving Sat 2027-03-20
    """
}
