// The boosters that the command plans.
import server/scenarios
import ./runner { petdates, planned }

test "a booster is booked abroad" with scenarios {
  trip = """
    leave 2027-06-01 arrive 2027-06-02 enter Japan
    leave 2028-08-01 arrive 2028-08-01 enter Ireland
    pet Rex born 2023-04-02
      done rabies 2026-12-20
    """
  rules = """
    step rabies by vet lasts 365 days: Rabies vaccination
    enter Japan
      rabies at least 21 days before arrival
    enter Ireland
      rabies at least 21 days before arrival
    """
  printed = """
    OWNER'S CALENDAR, as of Fri 2027-01-08
    Each window is as wide as the rules allow. Moving a step within it may move others too.

    Rex so far
      Done: Rabies vaccination, Sun 2026-12-20

    Tue 2027-06-01  Fly to Japan (entry), arriving Wed 2027-06-02

    Thu 2027-08-05  Vet, in Japan
      Rex: Rabies vaccination, booster
          earliest Mon 2027-08-02, latest Mon 2027-12-20

    Tue 2028-08-01  Fly to Ireland (entry), arriving Tue 2028-08-01


    VET'S CHECKLIST, as of Fri 2027-01-08
    Each window is as wide as the rules allow. Moving a step within it may move others too.

    Rex, born Sun 2023-04-02
      [x] Sun 2026-12-20  Rabies vaccination (rabies)
      [ ] Thu 2027-08-05  Rabies vaccination, booster (rabies), in Japan
          earliest Mon 2027-08-02, latest Mon 2027-12-20
          rabies cover only until Mon 2027-12-20


    FLIGHT DELAY
    The plan can absorb a delay of up to 3 days. One day more would break:
      For Rex, Ireland (entry): rabies cover only until Fri 2028-08-04
    """
  expect petdates(trip, rules, "--today 2027-01-08") == planned(printed)
}

test "a record is kept alive, and a pet with none gets no booster" with scenarios {
  trip = """
    leave 2028-06-01 arrive 2028-06-01 enter France
    closed vet saturday sunday
    pet Rex born 2023-04-02
      done rabies 2026-03-02
    pet Mochi born 2026-10-20
    """
  rules = """
    step rabies by vet lasts 365 days: Rabies vaccination
    enter France
      rabies at least 21 days before arrival
    """
  printed = """
    OWNER'S CALENDAR, as of Fri 2027-01-08
    Each window is as wide as the rules allow. Moving a step within it may move others too.

    Rex so far
      Done: Rabies vaccination, Mon 2026-03-02

    Fri 2027-01-08  Vet, at home
      Rex: Rabies vaccination, booster
          earliest Fri 2027-01-08, latest Tue 2027-03-02

    Mon 2027-07-12  Vet, at home
      Rex: Rabies vaccination, booster
          earliest Wed 2027-06-02, latest Wed 2028-03-01
      Mochi: Rabies vaccination
          earliest Wed 2027-06-02, latest Thu 2028-05-11

    Thu 2028-06-01  Fly to France (entry), arriving Thu 2028-06-01


    VET'S CHECKLIST, as of Fri 2027-01-08
    Each window is as wide as the rules allow. Moving a step within it may move others too.

    Rex, born Sun 2023-04-02
      [x] Mon 2026-03-02  Rabies vaccination (rabies)
      [ ] Fri 2027-01-08  Rabies vaccination, booster (rabies), at home
          earliest Fri 2027-01-08, latest Tue 2027-03-02
          rabies cover only until Tue 2027-03-02
      [ ] Mon 2027-07-12  Rabies vaccination, booster (rabies), at home
          earliest Wed 2027-06-02, latest Wed 2028-03-01
          rabies cover only until Sat 2028-01-08

    Mochi, born Tue 2026-10-20
      [ ] Mon 2027-07-12  Rabies vaccination (rabies), at home
          earliest Wed 2027-06-02, latest Thu 2028-05-11
          France (entry): rabies at least 21 days before arrival


    FLIGHT DELAY
    The plan can absorb a delay of up to 40 days. One day more would break:
      For Rex, France (entry): rabies cover only until Tue 2028-07-11
      For Mochi, France (entry): rabies cover only until Tue 2028-07-11
    """
  expect petdates(trip, rules, "--today 2027-01-08") == planned(printed)
}

test "in transit, cover has to last until the pet flies on" with scenarios {
  trip = """
    leave 2027-03-01 arrive 2027-03-01 transit France
    leave 2027-03-02 arrive 2027-03-03 enter Iceland
    pet Rex born 2023-04-02
      done rabies 2026-03-01
    pet Bo born 2023-04-02
      done rabies 2026-03-02
    """
  rules = """
    step rabies by vet lasts 365 days: Rabies vaccination
    transit France
      rabies at least 21 days before arrival
    enter Iceland
      nothing required
    """
  printed = """
    OWNER'S CALENDAR, as of Fri 2027-01-08
    Each window is as wide as the rules allow. Moving a step within it may move others too.

    Rex so far
      Done: Rabies vaccination, Sun 2026-03-01

    Bo so far
      Done: Rabies vaccination, Mon 2026-03-02

    Fri 2027-01-08  Vet, at home
      Rex: Rabies vaccination, booster
          earliest Fri 2027-01-08, latest Mon 2027-03-01

    Mon 2027-03-01  Fly to France (transit), arriving Mon 2027-03-01

    Tue 2027-03-02  Fly to Iceland (entry), arriving Wed 2027-03-03


    VET'S CHECKLIST, as of Fri 2027-01-08
    Each window is as wide as the rules allow. Moving a step within it may move others too.

    Rex, born Sun 2023-04-02
      [x] Sun 2026-03-01  Rabies vaccination (rabies)
      [ ] Fri 2027-01-08  Rabies vaccination, booster (rabies), at home
          earliest Fri 2027-01-08, latest Mon 2027-03-01
          rabies cover only until Mon 2027-03-01

    Bo, born Sun 2023-04-02
      [x] Mon 2026-03-02  Rabies vaccination (rabies)


    FLIGHT DELAY
    The plan can absorb no delay. One day more would break:
      For Bo, France (transit): rabies cover only until Tue 2027-03-02
    """
  expect petdates(trip, rules, "--today 2027-01-08") == planned(printed)
}

test "a maximum calls for a booster while cover still runs" with scenarios {
  trip = """
    leave 2027-01-15 arrive 2027-01-15 enter France
    pet Rex born 2023-04-02
      done rabies 2025-06-02 until 2028-06-02
    """
  rules = """
    step rabies by vet lasts 365 days: Rabies vaccination
    enter France
      rabies 21 to 365 days before arrival
    """
  printed = """
    OWNER'S CALENDAR, as of Fri 2027-01-08
    Each window is as wide as the rules allow. Moving a step within it may move others too.

    Rex so far
      Done: Rabies vaccination, Mon 2025-06-02

    Fri 2027-01-08  Vet, at home
      Rex: Rabies vaccination, booster
          earliest Fri 2027-01-08, latest Fri 2027-01-15

    Fri 2027-01-15  Fly to France (entry), arriving Fri 2027-01-15
    """
  expect petdates(trip, rules, "--today 2027-01-08 --only calendar") == planned(printed)
}

test "a booster waits until halfway through the last dose" with scenarios {
  trip = """
    leave 2027-02-08 arrive 2027-02-09 enter Finland
    pet Rex born 2020-01-01
      done flea 2027-01-09
    """
  rules = """
    step flea by vet lasts 30 days: Flea treatment
    enter Finland
      flea before arrival
    """
  printed = """
    OWNER'S CALENDAR, as of Sat 2027-01-09
    Each window is as wide as the rules allow. Moving a step within it may move others too.

    Rex so far
      Done: Flea treatment, Sat 2027-01-09

    Sun 2027-01-24  Vet, at home
      Rex: Flea treatment, booster
          earliest Sun 2027-01-10, latest Mon 2027-02-08

    Mon 2027-02-08  Fly to Finland (entry), arriving Tue 2027-02-09


    VET'S CHECKLIST, as of Sat 2027-01-09
    Each window is as wide as the rules allow. Moving a step within it may move others too.

    Rex, born Wed 2020-01-01
      [x] Sat 2027-01-09  Flea treatment (flea)
      [ ] Sun 2027-01-24  Flea treatment, booster (flea), at home
          earliest Sun 2027-01-10, latest Mon 2027-02-08
          flea cover only until Mon 2027-02-08


    FLIGHT DELAY
    The plan can absorb a delay of up to 14 days. One day more would break:
      For Rex, Finland (entry): flea cover only until Tue 2027-02-23
    """
  expect petdates(trip, rules, "--today 2027-01-09") == planned(printed)
}

test "a booster that can't wait until halfway waits as long as it can, unless it's booked"
    with scenarios {
  trip = """
    leave 2027-02-08 arrive 2027-02-09 enter Finland
    closed vet 2027-01-20 to 2027-02-28
    pet Rex born 2020-01-01
      done flea 2027-01-09
    pet Bo born 2020-01-01
      done flea 2027-01-09
      booked flea 2027-01-14
    """
  rules = """
    step flea by vet lasts 30 days: Flea treatment
    enter Finland
      flea before arrival
    """
  printed = """
    OWNER'S CALENDAR, as of Sat 2027-01-09
    Each window is as wide as the rules allow. Moving a step within it may move others too.

    Rex so far
      Done: Flea treatment, Sat 2027-01-09

    Bo so far
      Done: Flea treatment, Sat 2027-01-09

    Thu 2027-01-14  Vet, at home
      Bo: Flea treatment, booster (booked)
          earliest Sun 2027-01-10, latest Tue 2027-01-19

    Tue 2027-01-19  Vet, at home
      Rex: Flea treatment, booster
          earliest Sun 2027-01-10, latest Tue 2027-01-19

    Mon 2027-02-08  Fly to Finland (entry), arriving Tue 2027-02-09
    """
  expect petdates(trip, rules, "--today 2027-01-09 --only calendar") == planned(printed)
}
