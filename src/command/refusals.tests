// What the command prints when there's no plan.
import server/scenarios
import ./runner { no_plan, petdates }

test "a later record is the first dose if an earlier one is out of order" with scenarios {
  trip = """
    leave 2027-01-15 arrive 2027-01-15 enter France
    pet Rex born 2023-04-02
      done rabies 2026-02-02
      done microchip 2026-11-16
      done rabies 2027-01-04
    """
  rules = """
    step microchip by vet: Implant a microchip
    step rabies by vet lasts 365 days: Rabies vaccination
    enter France
      rabies after microchip
      rabies at least 21 days before arrival
    """
  printed = """
    NO PLAN
    The trip is too soon. The first departure that works is Mon 2027-01-25, 10 days later.

    What prevents it for Rex
      Doesn't count: Rabies vaccination, Mon 2026-02-02
          France (entry): rabies after microchip [rules.txt:4]
      1. The first record of microchip is from Mon 2026-11-16.
      2. France (entry): rabies after microchip [rules.txt:4]
         So rabies can't be before Mon 2026-11-16. Its next record is from Mon 2027-01-04.
      3. France (entry): rabies at least 21 days before arrival [rules.txt:5]
         So the arrival in France can't be before Mon 2027-01-25, but it's on Fri 2027-01-15, 10 days too early.
    """
  expect petdates(trip, rules, "--today 2027-01-08") == no_plan(printed)
}
