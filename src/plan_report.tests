import ./helpers { Answer, answer_to }

const rules_text = """
  transit A
  worm at most 10 days before arrival
  enter B
  rabies after chip
  stamp after rabies
  worm 1 to 5 days before arrival
  enter C
  worm 1 to 5 days before arrival
  """

const trip_text = """
  leave 2027-03-01 arrive 2027-03-02 transit A
  leave 2027-03-02 arrive 2027-03-02 enter B
  leave 2027-03-20 arrive 2027-03-20 enter C
  pet Rex born 2020-01-01
  done rabies 2026-04-01
  done chip 2026-05-01
  """

fn answer(rules: Str = rules_text, more: Str = "") -> Answer {
  answer_to(rules, "{trip_text}\n{more}", 1)
}

test "the calendar has the records, and then appointments and flights in order" {
  expect answer().calendar_text().trim_end() == """
    OWNER'S CALENDAR, as of Fri 2027-01-08
    Each window is as wide as the rules allow. Moving a step within it may move others too.

    Rex so far
      Done: Microchip, Fri 2026-05-01
      Doesn't count: Rabies vaccination, Wed 2026-04-01
          B (entry): rabies after chip [rules:4]

    Fri 2027-02-26  Vet, at home
      Rex: Worming for A and B
          earliest Thu 2027-02-25, latest Mon 2027-03-01
      Rex: Rabies vaccination
          earliest Fri 2027-01-08, latest Mon 2027-03-01

    Fri 2027-02-26  Authority, at home
      Rex: Endorsement
          earliest Fri 2027-01-08, latest Mon 2027-03-01

    Mon 2027-03-01  Fly to A (transit), arriving Tue 2027-03-02

    Tue 2027-03-02  Fly to B (entry), arriving Tue 2027-03-02

    Tue 2027-03-16  Vet, in B
      Rex: Worming for C
          earliest Mon 2027-03-15, latest Fri 2027-03-19

    Sat 2027-03-20  Fly to C (entry), arriving Sat 2027-03-20
    """
}

test "the checklist has the vet's steps, each with its window and its rules" {
  expect answer().checklist_text().trim_end() == """
    VET'S CHECKLIST, as of Fri 2027-01-08
    Each window is as wide as the rules allow. Moving a step within it may move others too.

    Rex, born Wed 2020-01-01
      Doesn't count: Rabies vaccination, Wed 2026-04-01
          B (entry): rabies after chip [rules:4]
      [x] Fri 2026-05-01  Microchip (chip)
      [ ] Fri 2027-02-26  Worming for A and B (worm), at home
          earliest Thu 2027-02-25, latest Mon 2027-03-01
          A (transit): worm at most 10 days before arrival
          B (entry): worm 1 to 5 days before arrival
      [ ] Fri 2027-02-26  Rabies vaccination (rabies), at home
          earliest Fri 2027-01-08, latest Mon 2027-03-01
          B (entry): rabies after chip
          B (entry): stamp after rabies
      [ ] Tue 2027-03-16  Worming for C (worm), in B
          earliest Mon 2027-03-15, latest Fri 2027-03-19
          C (entry): worm 1 to 5 days before arrival
    """
}

const up_to_c = "transit A\nnothing required\nenter B\nnothing required\nenter C"

fn delay_text(rules: Str, more: Str = "") -> Text { answer(rules, more).delay_text().trim_end() }

test "the delay comes with what limits it" {
  expect delay_text(rules_text) == """
    FLIGHT DELAY
    The plan can absorb a delay of up to 1 day. One day more would break:
      For Rex, B (entry): worm 1 to 5 days before arrival [rules:6]
    """
  expect delay_text("{up_to_c}\nchip at most 323 days before exit", "pet Fay born 2020-01-01")
    .ends_with(
      "no delay. One day more would break:\n"
        + "  For Rex, C (entry): chip at most 323 days before exit [rules:6]"
    )
}

test "a trip that needs nothing" {
  no_rules = "{up_to_c}\nnothing required"
  expect answer(no_rules).checklist_text().trim_end().ends_with("Nothing is needed from the vet.")
  expect delay_text(no_rules) == "FLIGHT DELAY\nThe plan can absorb any delay."
}

fn calendar_of(rules: Str, trip: Str) -> Text { answer_to(rules, trip).calendar_text() }

test "a dose from before a lapse doesn't count, and nor does a test that relies on it" {
  (booster, has_lapsed) = each(("2026-01-10", false), ("2026-01-11", true))
  text = calendar_of(
    "enter A\ntitre at least 30 days after jab",
    """
      leave 2027-06-01 arrive 2027-06-02 enter A
      pet Rex born 2020-01-01
      done jab {booster} until 2029-01-10
      done jab 2025-01-10
      done titre 2025-03-01
      """,
  )
  expect text.contains(
    "count: Vaccination, Fri 2025-01-10\n      jab cover only until Sat 2026-01-10\n"
  ) == has_lapsed
  expect text.contains("Doesn't count: Blood test") == has_lapsed
}

test "a record that boosters can't keep alive is given the last day that they could reach" {
  text = calendar_of(
    "enter A\njab before arrival",
    """
      leave 2028-06-01 arrive 2028-06-01 enter A
      closed vet 2027-02-02 to 2028-02-01
      pet Rex born 2020-01-01
      done jab 2026-03-01
      """,
  )
  reason = "jab cover only until Mon 2027-03-01, or Tue 2028-02-01 with boosters"
  expect text.contains("count: Vaccination, Sun 2026-03-01\n      {reason}\n")
  expect text.contains("Rex: Vaccination\n      earliest Wed 2028-02-02, latest Thu 2028-06-01\n")
}

test "either of two boosters may be the one that meets a maximum" {
  // For A, a dose is needed from 05-03 to 06-01. The second booster can't be that early if it's to
  // last until B.
  rules = "enter A\njab at most 30 days before arrival\nenter B\njab before arrival"
  (arrival, windows) = each(
    (
      "2028-06-01",
      ["Mon 2027-05-03, latest Sat 2027-05-15", "Wed 2027-06-02, latest Sun 2028-05-14"],
    ),
    (
      "2028-05-20",
      ["Fri 2027-01-08, latest Sat 2027-05-15", "Fri 2027-05-21, latest Sun 2028-05-14"],
    ),
  )
  text = calendar_of(rules, """
    leave 2027-06-01 arrive 2027-06-02 enter A
    leave {arrival} arrive {arrival} enter B
    pet Rex born 2020-01-01
    done jab 2026-05-15
    """)
  expect text.lines().filter_map(it => it.strip_prefix("      earliest ")) == windows
}

test "a booster may be on the last day at home, though a later flight has an earlier date" {
  rules = each(
    "enter A\njab at most 0 days before departure\nenter B\njab before arrival",
    "enter A\nnothing required\nenter B\njab at most 2 days before arrival",
  )
  text = calendar_of(rules, """
    leave 2027-03-10 arrive 2027-03-09 enter A
    leave 2027-03-09 arrive 2027-03-12 enter B
    pet Rex born 2020-01-01
    done jab 2026-12-01
    """)
  expect text.contains("Wed 2027-03-10  Vet, at home\n  Rex: Vaccination, booster\n")
}

test "cover has to last to the day of takeoff, though the flight lands on the day before" {
  (until, needs_booster) = each(("2027-03-10", true), ("2027-03-11", false))
  text = calendar_of(
    "enter A\njab before arrival",
    """
      leave 2027-03-11 arrive 2027-03-10 enter A
      pet Rex born 2020-01-01
      done jab 2026-03-01 until {until}
      """,
  )
  expect text.contains("Rex: Vaccination, booster") == needs_booster
}

test "cover may last past the end of the calendar" {
  rules = "step flu by vet lasts 3000000 days: Flu\n{up_to_c}\nflu before arrival"
  expect delay_text(rules).ends_with("C (entry): flu cover only until after the year 9999")
}
