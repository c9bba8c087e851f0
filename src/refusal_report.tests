import ./helpers { answer_to }

fn report(rules_text: Str, more: Str = "") -> Text {
  trip_text = "leave 2027-02-01 arrive 2027-02-02 enter A\npet Rex born 2020-01-01\n{more}"
  answer_to(rules_text, trip_text).refusal_text().trim_end()
}

test "a trip that's too soon" {
  expect report(
    """
      enter A
      rabies after chip
      titre at least 30 days after rabies
      titre at least 90 days before arrival
      """,
    "done rabies 2026-01-01\ndone chip 2026-02-02\nclosed vet sunday",
  ) == """
    NO PLAN
    The trip is too soon. The first departure that works is Sat 2027-05-08, 96 days later.

    What prevents it for Rex
      Doesn't count: Rabies vaccination, Thu 2026-01-01
          A (entry): rabies after chip [rules:2]
      1. The first record of chip is from Mon 2026-02-02.
      2. A (entry): rabies after chip [rules:2]
         So rabies can't be before Mon 2026-02-02. It can next be booked on Fri 2027-01-08.
      3. A (entry): titre at least 30 days after rabies [rules:3]
         So titre can't be before Sun 2027-02-07. It can next be booked on Mon 2027-02-08.
      4. A (entry): titre at least 90 days before arrival [rules:4]
         So the arrival in A can't be before Sun 2027-05-09, but it's on Tue 2027-02-02, 96 days too early.
    """
}

test "the chain doesn't rest on today's record if that's out of order" {
  rules_text = "enter A\nrabies after chip\nrabies at least 30 days before arrival"
  expect report(rules_text, "done rabies 2027-01-08")
    .contains("1. The first day on which rabies can be booked is Fri 2027-01-08.")
  expect report(rules_text, "done rabies 2027-01-08\nclosed vet friday")
    .contains("So rabies can't be before Sat 2027-01-09.\n")
}

test "a step that would have to be done in the air" {
  expect report("enter A\nexam at most 0 days before arrival") == """
    NO PLAN
    The trip can't be made, nor by putting it off for up to 5 years.

    What prevents it for Rex
      1. The date of the arrival in A is Tue 2027-02-02.
      2. A (entry): exam at most 0 days before arrival [rules:2]
         So exam can't be before Tue 2027-02-02.
      3. A (entry): its steps have to be done before the pet sets off
         So the departure for A can't be before Tue 2027-02-02, but it's on Mon 2027-02-01, 1 day too early.
    """
}

test "requirements that contradict each other" {
  text = report("enter A\ntitre at least 30 days after rabies\ntitre at most 20 days after rabies")
  expect text.contains("Even with no flight to catch, the steps don't fit by Fri 2032-02-06.")
  expect text.contains("These requirements push each other's dates 362 more times, until:")
  expect text.ends_with("So titre can't be before Wed 2032-02-11, and no day is left for it.")
}

test "a wait that runs past the end of the calendar" {
  expect report("enter A\nchip at least 3000000 days before arrival")
    .contains("can't be before the year 10000")
}

test "a vet who never reopens" {
  expect report("enter A\nchip before arrival", "closed vet 2027-01-01 to 2040-01-01")
    .ends_with("1. There's no day on which chip can be booked.")
}

fn summary_of(rules_text: Str, trip_text: Str) -> Text {
  answer = answer_to(rules_text, "pet Rex born 2020-01-01\n{trip_text}")
  summary(answer.trip, answer.refusal())
}

test "a later departure is found when a step's only day is one in the air" {
  // A new vaccination is no use, since 30 days after a Monday the vet is closed.
  expect summary_of(
    "enter A\nnothing required\nenter B\ntitre 30 to 30 days after rabies",
    """
      done rabies 2026-12-12
      closed vet tuesday wednesday thursday friday saturday sunday
      leave 2027-01-10 arrive 2027-01-12 enter A
      leave 2027-01-20 arrive 2027-01-20 enter B
      """,
  ).ends_with("is Mon 2027-01-11, 1 day later.")
}

test "a later departure is looked for to the very end of the five years" {
  trip_text = "leave 2027-02-01 arrive {each("2027-02-01", "2027-01-31")} enter A"
  closed = "{trip_text}\nclosed vet 2027-01-01 to"
  rules_text = "enter A\nchip before departure"
  expect summary_of(rules_text, "{closed} 2032-02-04").contains("that works is Thu 2032-02-05")
  expect summary_of(rules_text, "{closed} 2032-02-05").starts_with("The trip can't be made")
}

test "the steps aren't blamed if it's the flight that comes too late for them" {
  // Rex could have left in January on his record, but the vet has retired.
  expect summary_of(
    "enter A\nrabies at most 30 days before arrival",
    """
      done rabies 2027-01-01
      closed vet 2027-01-02 to 9999-12-31
      leave 2027-03-01 arrive 2027-03-01 enter A
      """,
  ) == "The trip can't be made, nor by putting it off for up to 5 years."
}

const short_jab = "step flu by vet lasts 10 days: Flu\nenter A"

test "cover that no booster can keep up to the border" {
  expect report(
    "{short_jab}\nflu before arrival",
    "done flu 2027-01-01\nclosed vet 2027-01-20 to 2027-02-02",
  ) == """
    NO PLAN
    The trip is too soon. The first departure that works is Wed 2027-02-03, 2 days later.

    What prevents it for Rex
      Doesn't count: Flu, Fri 2027-01-01
          flu cover only until Mon 2027-01-11, or Fri 2027-01-29 with boosters
      1. The date of the arrival in A is Tue 2027-02-02.
      2. A (entry): flu cover only until Fri 2027-01-29
         That's with a dose on Tue 2027-01-19, which no booster can follow in time.
         So no day is left for flu.
    """
}

test "a first dose that has to wait for the end of a closure, since its cover would lapse" {
  expect report(
    "{short_jab}\nflu after chip\nflu at least 14 days before arrival",
    "done chip 2027-01-01\nclosed vet 2027-01-11 to 2027-01-20",
  ) == """
    NO PLAN
    The trip is too soon. The first departure that works is Wed 2027-02-03, 2 days later.

    What prevents it for Rex
      1. The date of the arrival in A is Tue 2027-02-02.
      2. A (entry): flu cover only until Wed 2027-01-20
         That's with a dose on Sun 2027-01-10, which no booster can follow in time.
         So flu can't be before Mon 2027-01-11. It can next be booked on Thu 2027-01-21.
      3. A (entry): flu at least 14 days before arrival [rules:4]
         So the arrival in A can't be before Thu 2027-02-04, but it's on Tue 2027-02-02, 2 days too early.
    """
}

test "a maximum that no booster can meet" {
  expect report(
    "enter A\njab 3 to 5 days before arrival",
    "done jab 2026-12-01\nclosed vet 2027-01-20 to 2027-02-02",
  ) == """
    NO PLAN
    The trip is too soon. The first departure that works is Wed 2027-02-03, 2 days later.

    What prevents it for Rex
      Doesn't count: Vaccination, Tue 2026-12-01
          A (entry): jab 3 to 5 days before arrival [rules:2]
      1. The date of the arrival in A is Tue 2027-02-02.
      2. A (entry): jab 3 to 5 days before arrival [rules:2]
         So jab can't be before Thu 2027-01-28. It can next be booked on Wed 2027-02-03.
      3. A (entry): its steps have to be done before the pet sets off
         So the departure for A can't be before Wed 2027-02-03, but it's on Mon 2027-02-01, 2 days too early.
    """
}

test "with a vet who has retired, the steps are only blamed if cover has run out already" {
  (dose, is_blamed) = each(("2026-01-07", true), ("2026-01-08", false))
  text =
    report("enter A\njab before arrival", "done jab {dose}\nclosed vet 2027-01-01 to 9999-12-31")
  expect text.contains("jab cover only until")
  expect text.contains("Even with no flight to catch") == is_blamed
}
