// What the command does with the owner's bookings.
import server/scenarios
import ./runner { mistake, petdates, planned }

const booking_rules = """
  step microchip by vet: Implant a microchip
  step rabies by vet lasts 365 days: Rabies vaccination
  step titre by vet: Draw blood for the antibody test
  step tapeworm by vet at each border: Tapeworm treatment
  step certificate by vet: Health certificate
  step endorsement by authority: Endorse the certificate
  step notice by owner: Send the advance notification

  enter Japan
    rabies after microchip
    titre at least 30 days after rabies
    titre 180 to 730 days before arrival

  enter Ireland
    tapeworm 1 to 5 days before arrival

  enter Malta
    tapeworm 1 to 5 days before arrival

  enter Chile
    certificate at most 10 days before arrival
    endorsement after certificate

  enter Finland
    tapeworm 1 to 5 days before arrival
  """

test "a booked step keeps its day, and other steps and pets share its appointment" with scenarios {
  trip = """
    leave 2027-10-04 arrive 2027-10-05 enter Japan
    pet Rex born 2023-04-02
      booked rabies 2027-02-01
    pet Mochi born 2024-06-10
    """
  printed = """
    OWNER'S CALENDAR, as of Fri 2027-01-08
    Each window is as wide as the rules allow. Moving a step within it may move others too.

    Mon 2027-02-01  Vet, at home
      Rex: Implant a microchip
          earliest Fri 2027-01-08, latest Tue 2027-03-09
      Rex: Rabies vaccination (booked)
          earliest Fri 2027-01-08, latest Tue 2027-03-09
      Mochi: Implant a microchip
          earliest Fri 2027-01-08, latest Tue 2027-03-09
      Mochi: Rabies vaccination
          earliest Fri 2027-01-08, latest Tue 2027-03-09

    Wed 2027-03-03  Vet, at home
      Rex: Draw blood for the antibody test
          earliest Sun 2027-02-07, latest Thu 2027-04-08
      Mochi: Draw blood for the antibody test
          earliest Sun 2027-02-07, latest Thu 2027-04-08

    Mon 2027-10-04  Fly to Japan (entry), arriving Tue 2027-10-05
    """
  expect petdates(trip, booking_rules, "--today 2027-01-08 --only calendar") == planned(printed)
}

test "a booking for a step that lasts may be for its booster" with scenarios {
  trip = """
    leave 2027-10-04 arrive 2027-10-05 enter Japan
    pet Bella born 2021-11-08
      booked rabies 2027-04-12
      done microchip 2026-04-20
      done rabies 2026-04-20
      done titre 2026-06-01
    """
  printed = """
    OWNER'S CALENDAR, as of Fri 2027-01-08
    Each window is as wide as the rules allow. Moving a step within it may move others too.

    Bella so far
      Done: Implant a microchip, Mon 2026-04-20
      Done: Rabies vaccination, Mon 2026-04-20
      Done: Draw blood for the antibody test, Mon 2026-06-01

    Mon 2027-04-12  Vet, at home
      Bella: Rabies vaccination, booster (booked)
          earliest Fri 2027-01-08, latest Tue 2027-04-20

    Mon 2027-10-04  Fly to Japan (entry), arriving Tue 2027-10-05


    VET'S CHECKLIST, as of Fri 2027-01-08
    Each window is as wide as the rules allow. Moving a step within it may move others too.

    Bella, born Mon 2021-11-08
      [x] Mon 2026-04-20  Implant a microchip (microchip)
      [x] Mon 2026-04-20  Rabies vaccination (rabies)
      [x] Mon 2026-06-01  Draw blood for the antibody test (titre)
      [ ] Mon 2027-04-12  Rabies vaccination, booster (rabies), at home (booked)
          earliest Fri 2027-01-08, latest Tue 2027-04-20
          rabies cover only until Tue 2027-04-20


    FLIGHT DELAY
    The plan can absorb a delay of up to 189 days. One day more would break:
      For Bella, Japan (entry): rabies cover only until Tue 2028-04-11
    """
  expect petdates(trip, booking_rules, "--today 2027-01-08") == planned(printed)
}

test "a booking is kept even if it leaves no room for a delay" with scenarios {
  trip = """
    leave 2027-05-10 arrive 2027-05-10 enter Ireland
    pet Rex born 2023-04-02
      booked tapeworm 2027-05-05
    """
  printed = """
    OWNER'S CALENDAR, as of Fri 2027-01-08
    Each window is as wide as the rules allow. Moving a step within it may move others too.

    Wed 2027-05-05  Vet, at home
      Rex: Tapeworm treatment for Ireland (booked)
          earliest Wed 2027-05-05, latest Sun 2027-05-09

    Mon 2027-05-10  Fly to Ireland (entry), arriving Mon 2027-05-10


    VET'S CHECKLIST, as of Fri 2027-01-08
    Each window is as wide as the rules allow. Moving a step within it may move others too.

    Rex, born Sun 2023-04-02
      [ ] Wed 2027-05-05  Tapeworm treatment for Ireland (tapeworm), at home (booked)
          earliest Wed 2027-05-05, latest Sun 2027-05-09
          Ireland (entry): tapeworm 1 to 5 days before arrival


    FLIGHT DELAY
    The plan can absorb no delay. One day more would break:
      For Rex, Ireland (entry): tapeworm 1 to 5 days before arrival [rules.txt:15]
    """
  expect petdates(trip, booking_rules, "--today 2027-01-08") == planned(printed)
}

test "a booking is for the first border that still needs the step" with scenarios {
  trip = """
    leave 2027-01-11 arrive 2027-01-11 enter Ireland
    leave 2027-02-08 arrive 2027-02-08 enter Malta
    leave 2027-03-08 arrive 2027-03-08 enter Finland
    pet Rex born 2023-04-02
      done tapeworm 2027-01-08
      booked tapeworm 2027-02-06
    """
  printed = """
    OWNER'S CALENDAR, as of Fri 2027-01-08
    Each window is as wide as the rules allow. Moving a step within it may move others too.

    Rex so far
      Done: Tapeworm treatment for Ireland, Fri 2027-01-08
      Doesn't count: Tapeworm treatment for Malta, Fri 2027-01-08
          Malta (entry): tapeworm 1 to 5 days before arrival [rules.txt:18]
      Doesn't count: Tapeworm treatment for Finland, Fri 2027-01-08
          Finland (entry): tapeworm 1 to 5 days before arrival [rules.txt:25]

    Mon 2027-01-11  Fly to Ireland (entry), arriving Mon 2027-01-11

    Sat 2027-02-06  Vet, in Ireland
      Rex: Tapeworm treatment for Malta (booked)
          earliest Wed 2027-02-03, latest Sun 2027-02-07

    Mon 2027-02-08  Fly to Malta (entry), arriving Mon 2027-02-08

    Fri 2027-03-05  Vet, in Malta
      Rex: Tapeworm treatment for Finland
          earliest Wed 2027-03-03, latest Sun 2027-03-07

    Mon 2027-03-08  Fly to Finland (entry), arriving Mon 2027-03-08
    """
  expect petdates(trip, booking_rules, "--today 2027-01-08 --only calendar") == planned(printed)
}

test "a booking is kept even on a day of travel" with scenarios {
  trip = """
    leave 2027-03-08 arrive 2027-03-09 enter Chile
    pet Rex born 2023-04-02
      booked endorsement 2027-03-08
    """
  printed = """
    OWNER'S CALENDAR, as of Fri 2027-01-08
    Each window is as wide as the rules allow. Moving a step within it may move others too.

    Tue 2027-03-02  Vet, at home
      Rex: Health certificate
          earliest Sat 2027-02-27, latest Mon 2027-03-08

    Mon 2027-03-08  Authority, at home
      Rex: Endorse the certificate (booked)
          earliest Sat 2027-02-27, latest Mon 2027-03-08

    Mon 2027-03-08  Fly to Chile (entry), arriving Tue 2027-03-09


    VET'S CHECKLIST, as of Fri 2027-01-08
    Each window is as wide as the rules allow. Moving a step within it may move others too.

    Rex, born Sun 2023-04-02
      [ ] Tue 2027-03-02  Health certificate (certificate), at home
          earliest Sat 2027-02-27, latest Mon 2027-03-08
          Chile (entry): certificate at most 10 days before arrival
          Chile (entry): endorsement after certificate


    FLIGHT DELAY
    The plan can absorb a delay of up to 3 days. One day more would break:
      For Rex, Chile (entry): certificate at most 10 days before arrival [rules.txt:21]
    """
  expect petdates(trip, booking_rules, "--today 2027-01-08") == planned(printed)
}

test "bookings that aren't used are listed, and the checklist has just the vet's" with scenarios {
  trip = """
    leave 2027-10-04 arrive 2027-10-05 enter Japan
    pet Rex born 2023-04-02
      done rabies 2026-10-05
      done microchip 2026-11-16
      booked notice 2027-03-01
      booked microchip 2027-01-18
      booked titre 2027-03-15
    """
  printed = """
    OWNER'S CALENDAR, as of Fri 2027-01-08
    Each window is as wide as the rules allow. Moving a step within it may move others too.

    Rex so far
      Done: Implant a microchip, Mon 2026-11-16
      Doesn't count: Rabies vaccination, Mon 2026-10-05
          Japan (entry): rabies after microchip [rules.txt:10]
      Booking not used: Send the advance notification, Mon 2027-03-01
      Booking not used: Implant a microchip, Mon 2027-01-18

    Fri 2027-01-08  Vet, at home
      Rex: Rabies vaccination
          earliest Fri 2027-01-08, latest Tue 2027-03-09

    Mon 2027-03-15  Vet, at home
      Rex: Draw blood for the antibody test (booked)
          earliest Sun 2027-02-07, latest Thu 2027-04-08

    Mon 2027-10-04  Fly to Japan (entry), arriving Tue 2027-10-05


    VET'S CHECKLIST, as of Fri 2027-01-08
    Each window is as wide as the rules allow. Moving a step within it may move others too.

    Rex, born Sun 2023-04-02
      Doesn't count: Rabies vaccination, Mon 2026-10-05
          Japan (entry): rabies after microchip [rules.txt:10]
      Booking not used: Implant a microchip, Mon 2027-01-18
      [x] Mon 2026-11-16  Implant a microchip (microchip)
      [ ] Fri 2027-01-08  Rabies vaccination (rabies), at home
          earliest Fri 2027-01-08, latest Tue 2027-03-09
          Japan (entry): rabies after microchip
          Japan (entry): titre at least 30 days after rabies
      [ ] Mon 2027-03-15  Draw blood for the antibody test (titre), at home (booked)
          earliest Sun 2027-02-07, latest Thu 2027-04-08
          Japan (entry): titre at least 30 days after rabies
          Japan (entry): titre 180 to 730 days before arrival


    FLIGHT DELAY
    The plan can absorb a delay of up to 95 days. One day more would break:
      For Rex, Japan (entry): rabies cover only until Sat 2028-01-08
    """
  expect petdates(trip, booking_rules, "--today 2027-01-08") == planned(printed)
}

test "a second booking of a step, or a booking of an unknown one, is refused" with scenarios {
  twice = """
    leave 2027-10-04 arrive 2027-10-05 enter Japan
    pet Rex born 2023-04-02
      booked rabies 2027-02-01
    pet Mochi born 2024-06-10
      booked rabies 2027-02-01
      booked rabies 2027-02-08
    """
  unknown = """
    leave 2027-10-04 arrive 2027-10-05 enter Japan
    pet Rex born 2023-04-02
      booked rabis 2027-02-01
    """
  expect petdates(twice, booking_rules, "--today 2027-01-08")
    == mistake("trip.txt:6: `rabies` is already booked for Mochi")
  expect petdates(unknown, booking_rules, "--today 2027-01-08")
    == mistake("trip.txt:3: no step is named `rabis`")
}

test "a booking that's too soon after another, or on a closed day, isn't used" with scenarios {
  trip = """
    leave 2027-06-01 arrive 2027-06-02 enter Japan
    closed vet sunday
    pet Rex born 2020-01-01
      booked rabies 2027-02-01
      booked titre 2027-02-15
    pet Bo born 2020-01-01
      booked rabies 2027-01-31
    """
  rules = """
    step rabies by vet: Rabies vaccination
    step titre by vet: Blood test
    enter Japan
      titre at least 30 days after rabies
      titre at least 60 days before arrival
    """
  printed = """
    OWNER'S CALENDAR, as of Sat 2027-01-09
    Each window is as wide as the rules allow. Moving a step within it may move others too.

    Rex so far
      Booking not used: Blood test, Mon 2027-02-15

    Bo so far
      Booking not used: Rabies vaccination, Sun 2027-01-31

    Mon 2027-02-01  Vet, at home
      Rex: Rabies vaccination (booked)
          earliest Sat 2027-01-09, latest Thu 2027-03-04
      Bo: Rabies vaccination
          earliest Sat 2027-01-09, latest Thu 2027-03-04

    Wed 2027-03-03  Vet, at home
      Rex: Blood test
          earliest Mon 2027-02-08, latest Sat 2027-04-03
      Bo: Blood test
          earliest Mon 2027-02-08, latest Sat 2027-04-03

    Tue 2027-06-01  Fly to Japan (entry), arriving Wed 2027-06-02
    """
  expect petdates(trip, rules, "--today 2027-01-09 --only calendar") == planned(printed)
}
