// The flight delay that the command states, and the room that it leaves.
import server/scenarios
import ./runner { petdates, planned }

test "under a delay, a newer record takes over as an older one expires" with scenarios {
  trip = """
    leave 2027-03-02 arrive 2027-03-02 enter Japan
    pet Rex born 2020-01-01
      done titre 2025-03-02
      done titre 2026-09-04
    """
  rules = """
    step titre by vet: Blood test
    enter Japan
      titre 180 to 730 days before arrival
    """
  printed = """
    FLIGHT DELAY
    The plan can absorb a delay of up to 551 days. One day more would break:
      For Rex, Japan (entry): titre 180 to 730 days before arrival [rules.txt:3]
    """
  expect petdates(trip, rules, "--today 2027-01-09 --only delay") == planned(printed)
}

test "room for a delay allows for a record that takes over" with scenarios {
  trip = """
    leave 2027-03-02 arrive 2027-03-02 enter Japan
    pet Rex born 2020-01-01
      done titre 2025-03-02
      done titre 2026-09-04
    """
  rules = """
    step exam by vet: Examination
    step titre by vet: Blood test
    enter Japan
      titre 180 to 730 days before arrival
      exam at most 10 days before departure
    """
  printed = """
    OWNER'S CALENDAR, as of Sat 2027-01-09
    Each window is as wide as the rules allow. Moving a step within it may move others too.

    Rex so far
      Done: Blood test, Sun 2025-03-02

    Tue 2027-02-23  Vet, at home
      Rex: Examination
          earliest Sat 2027-02-20, latest Tue 2027-03-02

    Tue 2027-03-02  Fly to Japan (entry), arriving Tue 2027-03-02


    VET'S CHECKLIST, as of Sat 2027-01-09
    Each window is as wide as the rules allow. Moving a step within it may move others too.

    Rex, born Wed 2020-01-01
      [x] Sun 2025-03-02  Blood test (titre)
      [ ] Tue 2027-02-23  Examination (exam), at home
          earliest Sat 2027-02-20, latest Tue 2027-03-02
          Japan (entry): exam at most 10 days before departure


    FLIGHT DELAY
    The plan can absorb a delay of up to 3 days. One day more would break:
      For Rex, Japan (entry): exam at most 10 days before departure [rules.txt:5]
    """
  expect petdates(trip, rules, "--today 2027-01-09") == planned(printed)
}

test "a record only takes over if it suits every country, whichever flights are late"
    with scenarios {
  trip = """
    leave 2027-03-02 arrive 2027-03-02 enter Japan
    leave 2027-03-10 arrive 2027-03-10 enter Taiwan
    pet Rex born 2020-01-01
      done titre 2025-03-10
      done titre 2026-09-04
    """
  rules = """
    step titre by vet: Blood test
    enter Japan
      titre at least 180 days before arrival
    enter Taiwan
      titre at most 730 days before arrival
    """
  printed = """
    FLIGHT DELAY
    The plan can absorb no delay. One day more would break:
      For Rex, Taiwan (entry): titre at most 730 days before arrival [rules.txt:5]
    """
  expect petdates(trip, rules, "--today 2027-01-09 --only delay") == planned(printed)
}

test "under a delay, the treatment for a later border stands in for an earlier one's"
    with scenarios {
  trip = """
    leave 2027-05-06 arrive 2027-05-06 transit Finland
    leave 2027-05-07 arrive 2027-05-07 enter Ireland
    pet Rex born 2020-01-01
      booked tapeworm 2027-05-01
      booked exam 2027-05-05
    """
  rules = """
    step tapeworm by vet at each border: Tapeworm treatment
    step exam by vet: Examination
    transit Finland
      tapeworm 1 to 5 days before arrival
    enter Ireland
      tapeworm 1 to 5 days before arrival
      exam at most 2 days before departure
    """
  printed = """
    FLIGHT DELAY
    The plan can absorb a delay of up to 1 day. One day more would break:
      For Rex, Ireland (entry): exam at most 2 days before departure [rules.txt:7]
    """
  expect petdates(trip, rules, "--today 2027-01-09 --only delay") == planned(printed)
}

test "a booking abroad limits the delay" with scenarios {
  trip = """
    leave 2027-03-01 arrive 2027-03-02 enter France
    leave 2027-03-20 arrive 2027-03-20 enter Chile
    pet Rex born 2020-01-01
      booked exam 2027-03-04
    """
  rules = """
    step exam by vet: Examination
    enter France
      nothing required
    enter Chile
      exam at most 30 days before arrival
    """
  printed = """
    FLIGHT DELAY
    The plan can absorb a delay of up to 2 days. One day more would break:
      For Rex, France (entry): the pet has to land before its appointment there
    """
  expect petdates(trip, rules, "--today 2027-01-09 --only delay") == planned(printed)
}

test "a plan with only waits absorbs any delay" with scenarios {
  trip = """
    leave 2027-03-01 arrive 2027-03-01 enter France
    pet Mochi born 2026-11-02
    """
  rules = """
    step rabies by vet: Rabies vaccination
    enter France
      rabies at least 12 weeks after birth
      rabies at least 3 weeks before arrival
    """
  printed = """
    OWNER'S CALENDAR, as of Sat 2027-01-09
    Each window is as wide as the rules allow. Moving a step within it may move others too.

    Mon 2027-01-25  Vet, at home
      Mochi: Rabies vaccination
          earliest Mon 2027-01-25, latest Mon 2027-02-08

    Mon 2027-03-01  Fly to France (entry), arriving Mon 2027-03-01


    VET'S CHECKLIST, as of Sat 2027-01-09
    Each window is as wide as the rules allow. Moving a step within it may move others too.

    Mochi, born Mon 2026-11-02
      [ ] Mon 2027-01-25  Rabies vaccination (rabies), at home
          earliest Mon 2027-01-25, latest Mon 2027-02-08
          France (entry): rabies at least 12 weeks after birth
          France (entry): rabies at least 3 weeks before arrival


    FLIGHT DELAY
    The plan can absorb any delay.
    """
  expect petdates(trip, rules, "--today 2027-01-09") == planned(printed)
}

test "a treatment on a date that the date line brings back doesn't stand in" with scenarios {
  trip = """
    leave 2027-01-12 arrive 2027-01-15 enter Fiji
    leave 2027-01-15 arrive 2027-01-14 enter Hawaii
    leave 2027-01-15 arrive 2027-01-16 enter Canada
    leave 2027-01-17 arrive 2027-01-17 enter Ireland
    pet Rex born 2020-01-01
    """
  rules = """
    step tapeworm by vet at each border: Tapeworm treatment
    step exam by vet: Examination
    enter Fiji
      nothing required
    enter Hawaii
      nothing required
    enter Canada
      exam 2 to 3 days before arrival
      exam after tapeworm
      tapeworm 2 to 5 days before departure
    enter Ireland
      tapeworm at most 3 days before arrival
    """
  printed = """
    FLIGHT DELAY
    The plan can absorb no delay. One day more would break:
      For Rex, Canada (entry): tapeworm 2 to 5 days before departure [rules.txt:10]
    """
  expect petdates(trip, rules, "--today 2027-01-09 --only delay") == planned(printed)
}
