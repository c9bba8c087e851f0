// What the command prints when there's no plan.
import server/scenarios
import ./runner { no_plan, petdates }

test "a later record is the first dose if an earlier one is out of order" with scenarios {
  trip = """
    leave 2027-01-15 arrive 2027-01-15 enter France
    pet Rex born 2023-04-02
      done rabies 2026-02-02
      done microchip 2026-11-16
      done rabies 2027-01-04
    """
  rules = """
    step microchip by vet: Implant a microchip
    step rabies by vet lasts 365 days: Rabies vaccination
    enter France
      rabies after microchip
      rabies at least 21 days before arrival
    """
  printed = """
    NO PLAN
    The trip is too soon. The first departure that works is Mon 2027-01-25, 10 days later.

    What prevents it for Rex
      Doesn't count: Rabies vaccination, Mon 2026-02-02
          France (entry): rabies after microchip [rules.txt:4]
      1. The first record of microchip is from Mon 2026-11-16.
      2. France (entry): rabies after microchip [rules.txt:4]
         So rabies can't be before Mon 2026-11-16. Its next record is from Mon 2027-01-04.
      3. France (entry): rabies at least 21 days before arrival [rules.txt:5]
         So the arrival in France can't be before Mon 2027-01-25, but it's on Fri 2027-01-15, 10 days too early.
    """
  expect petdates(trip, rules, "--today 2027-01-08") == no_plan(printed)
}

test "a step that would have to be done in the air" with scenarios {
  trip = """
    leave 2027-03-01 arrive 2027-03-03 enter Australia
    pet Rex born 2020-01-01
    """
  rules = """
    step exam by vet: Examination
    enter Australia
      exam at most 1 day before arrival
    """
  printed = """
    NO PLAN
    The trip can't be made, nor by putting it off for up to 5 years.

    What prevents it for Rex
      1. The date of the arrival in Australia is Wed 2027-03-03.
      2. Australia (entry): exam at most 1 day before arrival [rules.txt:3]
         So exam can't be before Tue 2027-03-02.
      3. Australia (entry): its steps have to be done before the pet sets off
         So the departure for Australia can't be before Tue 2027-03-02, but it's on Mon 2027-03-01, 1 day too early.
    """
  expect petdates(trip, rules, "--today 2027-01-09") == no_plan(printed)
}

test "cover that no booster can keep up to the border" with scenarios {
  trip = """
    leave 2027-03-01 arrive 2027-03-02 enter Finland
    closed vet 2027-01-25 to 2027-03-04
    pet Rex born 2020-01-01
      done flea 2027-01-05
    """
  rules = """
    step flea by vet lasts 30 days: Flea treatment
    enter Finland
      flea before arrival
    """
  printed = """
    NO PLAN
    The trip is too soon. The first departure that works is Fri 2027-03-05, 4 days later.

    What prevents it for Rex
      Doesn't count: Flea treatment, Tue 2027-01-05
          flea cover only until Thu 2027-02-04, or Tue 2027-02-23 with boosters
      1. The date of the arrival in Finland is Tue 2027-03-02.
      2. Finland (entry): flea cover only until Tue 2027-02-23
         That's with a dose on Sun 2027-01-24, which no booster can follow in time.
         So no day is left for flea.
    """
  expect petdates(trip, rules, "--today 2027-01-09") == no_plan(printed)
}
