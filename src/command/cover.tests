// What the command prints about records whose cover still runs, or has lapsed.
import server/scenarios
import ./runner { mistake, petdates, planned }

const japan_rules = """
  step rabies by vet lasts 365 days: Rabies vaccination
  step titre by vet: Blood test
  enter Japan
    rabies at least 21 days before arrival
    titre at least 30 days after rabies
    titre at least 90 days before arrival
  """

test "`until` for a step that doesn't last is refused" with scenarios {
  trip = """
    leave 2027-06-01 arrive 2027-06-02 enter Japan
    pet Rex born 2023-04-02
      done rabies 2026-12-20 until 2029-12-20
      done titre 2027-01-05 until 2029-01-05
    """
  expect petdates(trip, japan_rules, "--today 2027-01-08")
    == mistake("trip.txt:4: `until` needs a step with `lasts`, and `titre` has none")
}

test "boosters that were on time leave the blood test good" with scenarios {
  trip = """
    leave 2027-03-01 arrive 2027-03-02 enter Japan
    pet Rex born 2023-04-02
      done rabies 2025-01-10
      done titre 2025-03-01
      done rabies 2026-01-05
      done rabies 2026-12-20
    """
  printed = """
    OWNER'S CALENDAR, as of Fri 2027-01-08
    Each window is as wide as the rules allow. Moving a step within it may move others too.

    Rex so far
      Done: Rabies vaccination, Fri 2025-01-10
      Done: Blood test, Sat 2025-03-01
      Done: Rabies vaccination, booster, Mon 2026-01-05
      Done: Rabies vaccination, booster, Sun 2026-12-20

    Mon 2027-03-01  Fly to Japan (entry), arriving Tue 2027-03-02


    VET'S CHECKLIST, as of Fri 2027-01-08
    Each window is as wide as the rules allow. Moving a step within it may move others too.

    Rex, born Sun 2023-04-02
      [x] Fri 2025-01-10  Rabies vaccination (rabies)
      [x] Sat 2025-03-01  Blood test (titre)
      [x] Mon 2026-01-05  Rabies vaccination, booster (rabies)
      [x] Sun 2026-12-20  Rabies vaccination, booster (rabies)


    FLIGHT DELAY
    The plan can absorb a delay of up to 293 days. One day more would break:
      For Rex, Japan (entry): rabies cover only until Mon 2027-12-20
    """
  expect petdates(trip, japan_rules, "--today 2027-01-08") == planned(printed)
}

test "a booster that's a day late starts afresh" with scenarios {
  trip = """
    leave 2027-06-01 arrive 2027-06-02 enter Japan
    pet Rex born 2023-04-02
      done rabies 2025-01-10
      done titre 2025-03-01
      done rabies 2026-01-10 until 2029-01-10
    pet Bo born 2023-04-02
      done rabies 2025-01-10
      done titre 2025-03-01
      done rabies 2026-01-11 until 2029-01-11
    """
  printed = """
    OWNER'S CALENDAR, as of Fri 2027-01-08
    Each window is as wide as the rules allow. Moving a step within it may move others too.

    Rex so far
      Done: Rabies vaccination, Fri 2025-01-10
      Done: Blood test, Sat 2025-03-01
      Done: Rabies vaccination, booster, Sat 2026-01-10

    Bo so far
      Done: Rabies vaccination, Sun 2026-01-11
      Doesn't count: Rabies vaccination, Fri 2025-01-10
          rabies cover only until Sat 2026-01-10
      Doesn't count: Blood test, Sat 2025-03-01
          Japan (entry): titre at least 30 days after rabies [rules.txt:5]

    Fri 2027-01-08  Vet, at home
      Bo: Blood test
          earliest Fri 2027-01-08, latest Thu 2027-03-04

    Tue 2027-06-01  Fly to Japan (entry), arriving Wed 2027-06-02
    """
  expect petdates(trip, japan_rules, "--today 2027-01-08 --only calendar") == planned(printed)
}

test "a record that doesn't count is given its own cover, and then what boosters would add"
    with scenarios {
  trip = """
    leave 2027-09-09 arrive 2027-09-10 enter Finland
    closed vet 2027-08-01 to 2027-08-31
    pet Rex born 2020-01-01
      done flea 2027-01-05
    """
  rules = """
    step flea by vet lasts 30 days: Flea treatment
    enter Finland
      flea before arrival
    """
  printed = """
    OWNER'S CALENDAR, as of Sat 2027-01-09
    Each window is as wide as the rules allow. Moving a step within it may move others too.

    Rex so far
      Doesn't count: Flea treatment, Tue 2027-01-05
          flea cover only until Thu 2027-02-04, or Mon 2027-08-30 with boosters

    Wed 2027-09-01  Vet, at home
      Rex: Flea treatment
          earliest Wed 2027-09-01, latest Thu 2027-09-09

    Thu 2027-09-09  Fly to Finland (entry), arriving Fri 2027-09-10


    VET'S CHECKLIST, as of Sat 2027-01-09
    Each window is as wide as the rules allow. Moving a step within it may move others too.

    Rex, born Wed 2020-01-01
      Doesn't count: Flea treatment, Tue 2027-01-05
          flea cover only until Thu 2027-02-04, or Mon 2027-08-30 with boosters
      [ ] Wed 2027-09-01  Flea treatment (flea), at home
          earliest Wed 2027-09-01, latest Thu 2027-09-09
          Finland (entry): flea before arrival


    FLIGHT DELAY
    The plan can absorb a delay of up to 21 days. One day more would break:
      For Rex, Finland (entry): flea cover only until Fri 2027-10-01
    """
  expect petdates(trip, rules, "--today 2027-01-09") == planned(printed)
}
