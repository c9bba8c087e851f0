// What the command prints for a trip that crosses several borders.
import server/scenarios
import ./runner { petdates, planned }

test "two landings in one country are numbered" with scenarios {
  trip = """
    leave 2027-01-11 arrive 2027-01-11 enter Ireland
    leave 2027-02-08 arrive 2027-02-08 enter Malta
    leave 2027-03-08 arrive 2027-03-08 enter Ireland
    pet Rex born 2020-01-01
      done tapeworm 2027-01-08
    """
  rules = """
    step tapeworm by vet at each border: Tapeworm treatment
    enter Ireland
      tapeworm 1 to 5 days before arrival
    enter Malta
      tapeworm 1 to 5 days before arrival
    """
  printed = """
    OWNER'S CALENDAR, as of Sat 2027-01-09
    Each window is as wide as the rules allow. Moving a step within it may move others too.

    Rex so far
      Done: Tapeworm treatment for Ireland #1, Fri 2027-01-08
      Doesn't count: Tapeworm treatment for Malta, Fri 2027-01-08
          Malta (entry): tapeworm 1 to 5 days before arrival [rules.txt:5]
      Doesn't count: Tapeworm treatment for Ireland #2, Fri 2027-01-08
          Ireland #2 (entry): tapeworm 1 to 5 days before arrival [rules.txt:3]

    Mon 2027-01-11  Fly to Ireland #1 (entry), arriving Mon 2027-01-11

    Fri 2027-02-05  Vet, in Ireland #1
      Rex: Tapeworm treatment for Malta
          earliest Wed 2027-02-03, latest Sun 2027-02-07

    Mon 2027-02-08  Fly to Malta (entry), arriving Mon 2027-02-08

    Fri 2027-03-05  Vet, in Malta
      Rex: Tapeworm treatment for Ireland #2
          earliest Wed 2027-03-03, latest Sun 2027-03-07

    Mon 2027-03-08  Fly to Ireland #2 (entry), arriving Mon 2027-03-08


    VET'S CHECKLIST, as of Sat 2027-01-09
    Each window is as wide as the rules allow. Moving a step within it may move others too.

    Rex, born Wed 2020-01-01
      Doesn't count: Tapeworm treatment for Malta, Fri 2027-01-08
          Malta (entry): tapeworm 1 to 5 days before arrival [rules.txt:5]
      Doesn't count: Tapeworm treatment for Ireland #2, Fri 2027-01-08
          Ireland #2 (entry): tapeworm 1 to 5 days before arrival [rules.txt:3]
      [x] Fri 2027-01-08  Tapeworm treatment for Ireland #1 (tapeworm)
      [ ] Fri 2027-02-05  Tapeworm treatment for Malta (tapeworm), in Ireland #1
          earliest Wed 2027-02-03, latest Sun 2027-02-07
          Malta (entry): tapeworm 1 to 5 days before arrival
      [ ] Fri 2027-03-05  Tapeworm treatment for Ireland #2 (tapeworm), in Malta
          earliest Wed 2027-03-03, latest Sun 2027-03-07
          Ireland #2 (entry): tapeworm 1 to 5 days before arrival


    FLIGHT DELAY
    The plan can absorb a delay of up to 2 days. One day more would break:
      For Rex, Ireland #1 (entry): tapeworm 1 to 5 days before arrival [rules.txt:3]
    """
  expect petdates(trip, rules, "--today 2027-01-09") == planned(printed)
}

test "one treatment serves two borders if that leaves room for the delay" with scenarios {
  trip = """
    leave 2027-05-06 arrive 2027-05-06 transit Finland
    leave 2027-05-08 arrive 2027-05-08 enter Ireland
    pet Rex born 2020-01-01
    """
  rules = """
    step tapeworm by vet at each border: Tapeworm treatment
    transit Finland
      tapeworm 1 to 5 days before arrival
    enter Ireland
      tapeworm 1 to 5 days before arrival
    """
  printed = """
    OWNER'S CALENDAR, as of Sat 2027-01-09
    Each window is as wide as the rules allow. Moving a step within it may move others too.

    Tue 2027-05-04  Vet, at home
      Rex: Tapeworm treatment for Finland and Ireland
          earliest Mon 2027-05-03, latest Wed 2027-05-05

    Thu 2027-05-06  Fly to Finland (transit), arriving Thu 2027-05-06

    Sat 2027-05-08  Fly to Ireland (entry), arriving Sat 2027-05-08


    VET'S CHECKLIST, as of Sat 2027-01-09
    Each window is as wide as the rules allow. Moving a step within it may move others too.

    Rex, born Wed 2020-01-01
      [ ] Tue 2027-05-04  Tapeworm treatment for Finland and Ireland (tapeworm), at home
          earliest Mon 2027-05-03, latest Wed 2027-05-05
          Finland (transit): tapeworm 1 to 5 days before arrival
          Ireland (entry): tapeworm 1 to 5 days before arrival


    FLIGHT DELAY
    The plan can absorb a delay of up to 1 day. One day more would break:
      For Rex, Ireland (entry): tapeworm 1 to 5 days before arrival [rules.txt:5]
    """
  expect petdates(trip, rules, "--today 2027-01-09 --delay 1") == planned(printed)
}
