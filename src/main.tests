// These tests run the real main on a simulated machine.
import server/scenarios { CommandResult, run_command, write_file }

const rules_text: [u8] = embed "../examples/rules.txt"
const trip_text: [u8] = embed "../examples/trip.txt"
const plan_text: Str = embed "../examples/plan.txt"

fn with_examples(scene: fn()) {
  files: [(Str, [u8])] = [("rules.txt", rules_text), ("trip.txt", trip_text)]
  scenarios.run(main, autostart: false, files: files, scene)
}

const example = "trip.txt rules.txt --today 2027-01-08"

test "the example's plan, whole and in parts" with scenarios {
  with_examples(() => {
    expect run_command(example) == CommandResult { stdout: plan_text }
    parts =
      ["calendar", "checklist", "delay"].map(it => run_command("{example} --only {it}").stdout)
    expect parts.join("\n\n") == plan_text
  })
}

test "--delay changes how much room is left" with scenarios {
  with_examples(() => {
    expect run_command("{example} --only delay --delay 1").stdout.contains("up to 1 day.")
    expect run_command("{example} --only delay --delay 30").stdout.contains("up to 3 days.")
  })
}

test "a trip that's too soon exits with 1" with scenarios {
  with_examples(() => {
    result = run_command("trip.txt rules.txt --today 2027-03-01")
    expect result.exit_code == 1 and result.stderr == ""
    expect result.stdout.starts_with(
      "NO PLAN\nThe trip is too soon. The first departure that works is Sat 2027-09-25, 16 days"
    )
  })
}

test "rules may be spread over several files" with scenarios {
  with_examples(() => {
    write_file("peru.txt", "enter Peru\nmicrochip before arrival")
    write_file("trip.txt", "leave 2027-02-01 arrive 2027-02-01 enter Peru\npet A born 2027-01-01")
    expect run_command("trip.txt peru.txt rules.txt --today 2027-01-08 --only delay")
      == CommandResult { stdout: "FLIGHT DELAY\nThe plan can absorb any delay.\n" }
  })
}

test "bad input exits with 2, and prints no plan" with scenarios {
  with_examples(() => {
    expect run_command("trip.txt x --today 2027-01-08")
      == CommandResult { exit_code: 2, stderr: "petdates: \"x\": no such file or folder\n" }
    expect run_command("trip.txt rules.txt --today 2026-11-01") == CommandResult {
      exit_code: 2,
      stderr: "petdates: trip.txt:10: a step can't have been done in the future\n",
    }

    expect run_command("trip.txt").exit_code == 2
    expect run_command("{example} --delay -1").exit_code == 2
  })
}

const rabies_step = "step rabies by vet: Rabies vaccination\n"
const rabies_rule = "  rabies 21 to 365 days before arrival\n"

fn trip_to(country: Str, date: Str) -> Text {
  "leave {date} arrive {date} enter {country}\npet Rex born 2023-04-02\n"
}

fn run_on(trip: Str, rules: Str, more_rules: Str = "", options: Str = "") -> CommandResult {
  write_file("trip.txt", trip)
  write_file("rules.txt", rules)
  write_file("more.txt", more_rules)
  run_command("trip.txt rules.txt more.txt --today 2027-01-08{options}")
}

fn refused(message: Str) -> CommandResult {
  CommandResult { exit_code: 2, stderr: "petdates: {message}\n" }
}

const bare_france = "France has no rules; list them under this heading, or write `nothing required`"

test "a bare heading is refused, whether or not the trip uses it" with scenarios {
  with_examples(() => {
    for trip in [trip_to("France", "2027-01-15"), trip_to("Germany", "2027-03-01")] {
      expect run_on(trip, "{rabies_step}enter France\nenter Germany\n{rabies_rule}")
        == refused("rules.txt:2: {bare_france}")
    }
  })
}

test "comments, steps and the next file don't fill a section" with scenarios {
  with_examples(() => {
    expect run_on(
      trip_to("Germany", "2027-03-01"),
      "enter Germany\n{rabies_rule}transit France\n  # to be looked up\n\n{rabies_step}",
      "enter Spain\n{rabies_rule}",
    ) == refused("rules.txt:3: {bare_france}")
  })
}

test "a country that says `nothing required` adds no steps" with scenarios {
  with_examples(() => {
    trip = """
      leave 2027-03-01 arrive 2027-03-01 transit France
      leave 2027-03-01 arrive 2027-03-02 enter Germany
      leave 2027-03-09 arrive 2027-03-09 enter France
      pet Rex born 2023-04-02
      """
    both =
      "{rabies_step}enter or transit France\n  nothing   required\nenter Germany\n{rabies_rule}"
    calendar = """
      OWNER'S CALENDAR, as of Fri 2027-01-08
      Each window is as wide as the rules allow. Moving a step within it may move others too.

      Fri 2027-01-08  Vet, at home
        Rex: Rabies vaccination
            earliest Fri 2027-01-08, latest Tue 2027-02-09

      Mon 2027-03-01  Fly to France #1 (transit), arriving Mon 2027-03-01

      Mon 2027-03-01  Fly to Germany (entry), arriving Tue 2027-03-02

      Tue 2027-03-09  Fly to France #2 (entry), arriving Tue 2027-03-09
      """
    expect run_on(trip, both, options: " --only calendar")
      == CommandResult { stdout: "{calendar}\n" }

    entry = "{rabies_step}enter France\nnothing required\nenter Germany\n{rabies_rule}"
    checklist = """
      VET'S CHECKLIST, as of Fri 2027-01-08
      Each window is as wide as the rules allow. Moving a step within it may move others too.

      Rex, born Sun 2023-04-02
        Nothing is needed from the vet.
      """
    expect run_on(trip_to("France", "2027-01-15"), entry, options: " --only checklist")
      == CommandResult { stdout: "{checklist}\n" }
  })
}

test "`nothing required` beside a rule, or above a file's first heading, is refused"
    with scenarios {
  with_examples(() => {
    trip = trip_to("France", "2027-03-01")
    france = "{rabies_step}enter France\n"
    beside_rule = "`nothing required` can't be in a section that has a rule"
    expect run_on(trip, "{france}  nothing required\n{rabies_rule}")
      == refused("rules.txt:3: {beside_rule}")
    expect run_on(trip, "{france}{rabies_rule}  nothing required\n")
      == refused("rules.txt:4: {beside_rule}")
    expect run_on(trip, "{france}{rabies_rule}", "nothing required\nenter Spain\n{rabies_rule}")
      == refused("more.txt:1: expected `step …`, `enter COUNTRY` or `transit COUNTRY`")
  })
}

const japan_rules = """
  step rabies by vet lasts 365 days: Rabies vaccination
  step titre by vet: Blood test
  enter Japan
    rabies at least 21 days before arrival
    titre at least 30 days after rabies
    titre at least 90 days before arrival
  """

test "`until` for a step that doesn't last is refused" with scenarios {
  trip = """
    leave 2027-06-01 arrive 2027-06-02 enter Japan
    pet Rex born 2023-04-02
      done rabies 2026-12-20 until 2029-12-20
      done titre 2027-01-05 until 2029-01-05
    """
  with_examples(() => {
    expect run_on(trip, japan_rules)
      == refused("trip.txt:4: `until` needs a step with `lasts`, and `titre` has none")
  })
}

test "boosters that were on time leave the blood test good" with scenarios {
  trip = """
    leave 2027-03-01 arrive 2027-03-02 enter Japan
    pet Rex born 2023-04-02
      done rabies 2025-01-10
      done titre 2025-03-01
      done rabies 2026-01-05
      done rabies 2026-12-20
    """
  printed = """
    OWNER'S CALENDAR, as of Fri 2027-01-08
    Each window is as wide as the rules allow. Moving a step within it may move others too.

    Rex so far
      Done: Rabies vaccination, Fri 2025-01-10
      Done: Blood test, Sat 2025-03-01
      Done: Rabies vaccination, booster, Mon 2026-01-05
      Done: Rabies vaccination, booster, Sun 2026-12-20

    Mon 2027-03-01  Fly to Japan (entry), arriving Tue 2027-03-02


    VET'S CHECKLIST, as of Fri 2027-01-08
    Each window is as wide as the rules allow. Moving a step within it may move others too.

    Rex, born Sun 2023-04-02
      [x] Fri 2025-01-10  Rabies vaccination (rabies)
      [x] Sat 2025-03-01  Blood test (titre)
      [x] Mon 2026-01-05  Rabies vaccination, booster (rabies)
      [x] Sun 2026-12-20  Rabies vaccination, booster (rabies)


    FLIGHT DELAY
    The plan can absorb a delay of up to 293 days. One day more would break:
      For Rex, Japan (entry): rabies cover only until Mon 2027-12-20
    """
  with_examples(() => {
    expect run_on(trip, japan_rules) == CommandResult { stdout: "{printed}\n" }
  })
}

test "a booster is booked abroad" with scenarios {
  trip = """
    leave 2027-06-01 arrive 2027-06-02 enter Japan
    leave 2028-08-01 arrive 2028-08-01 enter Ireland
    pet Rex born 2023-04-02
      done rabies 2026-12-20
    """
  rules = """
    step rabies by vet lasts 365 days: Rabies vaccination
    enter Japan
      rabies at least 21 days before arrival
    enter Ireland
      rabies at least 21 days before arrival
    """
  printed = """
    OWNER'S CALENDAR, as of Fri 2027-01-08
    Each window is as wide as the rules allow. Moving a step within it may move others too.

    Rex so far
      Done: Rabies vaccination, Sun 2026-12-20

    Tue 2027-06-01  Fly to Japan (entry), arriving Wed 2027-06-02

    Thu 2027-08-05  Vet, in Japan
      Rex: Rabies vaccination, booster
          earliest Mon 2027-08-02, latest Mon 2027-12-20

    Tue 2028-08-01  Fly to Ireland (entry), arriving Tue 2028-08-01


    VET'S CHECKLIST, as of Fri 2027-01-08
    Each window is as wide as the rules allow. Moving a step within it may move others too.

    Rex, born Sun 2023-04-02
      [x] Sun 2026-12-20  Rabies vaccination (rabies)
      [ ] Thu 2027-08-05  Rabies vaccination, booster (rabies), in Japan
          earliest Mon 2027-08-02, latest Mon 2027-12-20
          rabies cover only until Mon 2027-12-20


    FLIGHT DELAY
    The plan can absorb a delay of up to 3 days. One day more would break:
      For Rex, Ireland (entry): rabies cover only until Fri 2028-08-04
    """
  with_examples(() => {
    expect run_on(trip, rules) == CommandResult { stdout: "{printed}\n" }
  })
}

test "a booster that's a day late starts afresh" with scenarios {
  trip = """
    leave 2027-06-01 arrive 2027-06-02 enter Japan
    pet Rex born 2023-04-02
      done rabies 2025-01-10
      done titre 2025-03-01
      done rabies 2026-01-10 until 2029-01-10
    pet Bo born 2023-04-02
      done rabies 2025-01-10
      done titre 2025-03-01
      done rabies 2026-01-11 until 2029-01-11
    """
  printed = """
    OWNER'S CALENDAR, as of Fri 2027-01-08
    Each window is as wide as the rules allow. Moving a step within it may move others too.

    Rex so far
      Done: Rabies vaccination, Fri 2025-01-10
      Done: Blood test, Sat 2025-03-01
      Done: Rabies vaccination, booster, Sat 2026-01-10

    Bo so far
      Done: Rabies vaccination, Sun 2026-01-11
      Doesn't count: Rabies vaccination, Fri 2025-01-10
          rabies cover only until Sat 2026-01-10
      Doesn't count: Blood test, Sat 2025-03-01
          Japan (entry): titre at least 30 days after rabies [rules.txt:5]

    Fri 2027-01-08  Vet, at home
      Bo: Blood test
          earliest Fri 2027-01-08, latest Thu 2027-03-04

    Tue 2027-06-01  Fly to Japan (entry), arriving Wed 2027-06-02
    """
  with_examples(() => {
    expect run_on(trip, japan_rules, options: " --only calendar")
      == CommandResult { stdout: "{printed}\n" }
  })
}

test "a later record is the first dose if an earlier one is out of order" with scenarios {
  trip = """
    leave 2027-01-15 arrive 2027-01-15 enter France
    pet Rex born 2023-04-02
      done rabies 2026-02-02
      done microchip 2026-11-16
      done rabies 2027-01-04
    """
  rules = """
    step microchip by vet: Implant a microchip
    step rabies by vet lasts 365 days: Rabies vaccination
    enter France
      rabies after microchip
      rabies at least 21 days before arrival
    """
  printed = """
    NO PLAN
    The trip is too soon. The first departure that works is Mon 2027-01-25, 10 days later.

    What prevents it for Rex
      Doesn't count: Rabies vaccination, Mon 2026-02-02
          France (entry): rabies after microchip [rules.txt:4]
      1. The first record of microchip is from Mon 2026-11-16.
      2. France (entry): rabies after microchip [rules.txt:4]
         So rabies can't be before Mon 2026-11-16. Its next record is from Mon 2027-01-04.
      3. France (entry): rabies at least 21 days before arrival [rules.txt:5]
         So the arrival in France can't be before Mon 2027-01-25, but it's on Fri 2027-01-15, 10 days too early.
    """
  with_examples(() => {
    expect run_on(trip, rules) == CommandResult { exit_code: 1, stdout: "{printed}\n" }
  })
}

test "a record is kept alive, and a pet with none gets no booster" with scenarios {
  trip = """
    leave 2028-06-01 arrive 2028-06-01 enter France
    closed vet saturday sunday
    pet Rex born 2023-04-02
      done rabies 2026-03-02
    pet Mochi born 2026-10-20
    """
  rules = """
    step rabies by vet lasts 365 days: Rabies vaccination
    enter France
      rabies at least 21 days before arrival
    """
  printed = """
    OWNER'S CALENDAR, as of Fri 2027-01-08
    Each window is as wide as the rules allow. Moving a step within it may move others too.

    Rex so far
      Done: Rabies vaccination, Mon 2026-03-02

    Fri 2027-01-08  Vet, at home
      Rex: Rabies vaccination, booster
          earliest Fri 2027-01-08, latest Tue 2027-03-02

    Mon 2027-07-12  Vet, at home
      Rex: Rabies vaccination, booster
          earliest Wed 2027-06-02, latest Wed 2028-03-01
      Mochi: Rabies vaccination
          earliest Wed 2027-06-02, latest Thu 2028-05-11

    Thu 2028-06-01  Fly to France (entry), arriving Thu 2028-06-01


    VET'S CHECKLIST, as of Fri 2027-01-08
    Each window is as wide as the rules allow. Moving a step within it may move others too.

    Rex, born Sun 2023-04-02
      [x] Mon 2026-03-02  Rabies vaccination (rabies)
      [ ] Fri 2027-01-08  Rabies vaccination, booster (rabies), at home
          earliest Fri 2027-01-08, latest Tue 2027-03-02
          rabies cover only until Tue 2027-03-02
      [ ] Mon 2027-07-12  Rabies vaccination, booster (rabies), at home
          earliest Wed 2027-06-02, latest Wed 2028-03-01
          rabies cover only until Sat 2028-01-08

    Mochi, born Tue 2026-10-20
      [ ] Mon 2027-07-12  Rabies vaccination (rabies), at home
          earliest Wed 2027-06-02, latest Thu 2028-05-11
          France (entry): rabies at least 21 days before arrival


    FLIGHT DELAY
    The plan can absorb a delay of up to 40 days. One day more would break:
      For Rex, France (entry): rabies cover only until Tue 2028-07-11
      For Mochi, France (entry): rabies cover only until Tue 2028-07-11
    """
  with_examples(() => {
    expect run_on(trip, rules) == CommandResult { stdout: "{printed}\n" }
  })
}

test "in transit, cover has to last until the pet flies on" with scenarios {
  trip = """
    leave 2027-03-01 arrive 2027-03-01 transit France
    leave 2027-03-02 arrive 2027-03-03 enter Iceland
    pet Rex born 2023-04-02
      done rabies 2026-03-01
    pet Bo born 2023-04-02
      done rabies 2026-03-02
    """
  rules = """
    step rabies by vet lasts 365 days: Rabies vaccination
    transit France
      rabies at least 21 days before arrival
    enter Iceland
      nothing required
    """
  printed = """
    OWNER'S CALENDAR, as of Fri 2027-01-08
    Each window is as wide as the rules allow. Moving a step within it may move others too.

    Rex so far
      Done: Rabies vaccination, Sun 2026-03-01

    Bo so far
      Done: Rabies vaccination, Mon 2026-03-02

    Fri 2027-01-08  Vet, at home
      Rex: Rabies vaccination, booster
          earliest Fri 2027-01-08, latest Mon 2027-03-01

    Mon 2027-03-01  Fly to France (transit), arriving Mon 2027-03-01

    Tue 2027-03-02  Fly to Iceland (entry), arriving Wed 2027-03-03


    VET'S CHECKLIST, as of Fri 2027-01-08
    Each window is as wide as the rules allow. Moving a step within it may move others too.

    Rex, born Sun 2023-04-02
      [x] Sun 2026-03-01  Rabies vaccination (rabies)
      [ ] Fri 2027-01-08  Rabies vaccination, booster (rabies), at home
          earliest Fri 2027-01-08, latest Mon 2027-03-01
          rabies cover only until Mon 2027-03-01

    Bo, born Sun 2023-04-02
      [x] Mon 2026-03-02  Rabies vaccination (rabies)


    FLIGHT DELAY
    The plan can absorb no delay. One day more would break:
      For Bo, France (transit): rabies cover only until Tue 2027-03-02
    """
  with_examples(() => {
    expect run_on(trip, rules) == CommandResult { stdout: "{printed}\n" }
  })
}

test "a maximum calls for a booster while cover still runs" with scenarios {
  trip = """
    leave 2027-01-15 arrive 2027-01-15 enter France
    pet Rex born 2023-04-02
      done rabies 2025-06-02 until 2028-06-02
    """
  rules = """
    step rabies by vet lasts 365 days: Rabies vaccination
    enter France
      rabies 21 to 365 days before arrival
    """
  printed = """
    OWNER'S CALENDAR, as of Fri 2027-01-08
    Each window is as wide as the rules allow. Moving a step within it may move others too.

    Rex so far
      Done: Rabies vaccination, Mon 2025-06-02

    Fri 2027-01-08  Vet, at home
      Rex: Rabies vaccination, booster
          earliest Fri 2027-01-08, latest Fri 2027-01-15

    Fri 2027-01-15  Fly to France (entry), arriving Fri 2027-01-15
    """
  with_examples(() => {
    expect run_on(trip, rules, options: " --only calendar")
      == CommandResult { stdout: "{printed}\n" }
  })
}

const booking_rules = """
  step microchip by vet: Implant a microchip
  step rabies by vet lasts 365 days: Rabies vaccination
  step titre by vet: Draw blood for the antibody test
  step tapeworm by vet at each border: Tapeworm treatment
  step certificate by vet: Health certificate
  step endorsement by authority: Endorse the certificate
  step notice by owner: Send the advance notification

  enter Japan
    rabies after microchip
    titre at least 30 days after rabies
    titre 180 to 730 days before arrival

  enter Ireland
    tapeworm 1 to 5 days before arrival

  enter Malta
    tapeworm 1 to 5 days before arrival

  enter Chile
    certificate at most 10 days before arrival
    endorsement after certificate

  enter Finland
    tapeworm 1 to 5 days before arrival
  """

test "a booked step keeps its day, and other steps and pets share its appointment" with scenarios {
  trip = """
    leave 2027-10-04 arrive 2027-10-05 enter Japan
    pet Rex born 2023-04-02
      booked rabies 2027-02-01
    pet Mochi born 2024-06-10
    """
  printed = """
    OWNER'S CALENDAR, as of Fri 2027-01-08
    Each window is as wide as the rules allow. Moving a step within it may move others too.

    Mon 2027-02-01  Vet, at home
      Rex: Implant a microchip
          earliest Fri 2027-01-08, latest Tue 2027-03-09
      Rex: Rabies vaccination (booked)
          earliest Fri 2027-01-08, latest Tue 2027-03-09
      Mochi: Implant a microchip
          earliest Fri 2027-01-08, latest Tue 2027-03-09
      Mochi: Rabies vaccination
          earliest Fri 2027-01-08, latest Tue 2027-03-09

    Wed 2027-03-03  Vet, at home
      Rex: Draw blood for the antibody test
          earliest Sun 2027-02-07, latest Thu 2027-04-08
      Mochi: Draw blood for the antibody test
          earliest Sun 2027-02-07, latest Thu 2027-04-08

    Mon 2027-10-04  Fly to Japan (entry), arriving Tue 2027-10-05
    """
  with_examples(() => {
    expect run_on(trip, booking_rules, options: " --only calendar")
      == CommandResult { stdout: "{printed}\n" }
  })
}

test "a booking for a step that lasts may be for its booster" with scenarios {
  trip = """
    leave 2027-10-04 arrive 2027-10-05 enter Japan
    pet Bella born 2021-11-08
      booked rabies 2027-04-12
      done microchip 2026-04-20
      done rabies 2026-04-20
      done titre 2026-06-01
    """
  printed = """
    OWNER'S CALENDAR, as of Fri 2027-01-08
    Each window is as wide as the rules allow. Moving a step within it may move others too.

    Bella so far
      Done: Implant a microchip, Mon 2026-04-20
      Done: Rabies vaccination, Mon 2026-04-20
      Done: Draw blood for the antibody test, Mon 2026-06-01

    Mon 2027-04-12  Vet, at home
      Bella: Rabies vaccination, booster (booked)
          earliest Fri 2027-01-08, latest Tue 2027-04-20

    Mon 2027-10-04  Fly to Japan (entry), arriving Tue 2027-10-05


    VET'S CHECKLIST, as of Fri 2027-01-08
    Each window is as wide as the rules allow. Moving a step within it may move others too.

    Bella, born Mon 2021-11-08
      [x] Mon 2026-04-20  Implant a microchip (microchip)
      [x] Mon 2026-04-20  Rabies vaccination (rabies)
      [x] Mon 2026-06-01  Draw blood for the antibody test (titre)
      [ ] Mon 2027-04-12  Rabies vaccination, booster (rabies), at home (booked)
          earliest Fri 2027-01-08, latest Tue 2027-04-20
          rabies cover only until Tue 2027-04-20


    FLIGHT DELAY
    The plan can absorb a delay of up to 189 days. One day more would break:
      For Bella, Japan (entry): rabies cover only until Tue 2028-04-11
    """
  with_examples(() => {
    expect run_on(trip, booking_rules) == CommandResult { stdout: "{printed}\n" }
  })
}

test "a booking is kept even if it leaves no room for a delay" with scenarios {
  trip = """
    leave 2027-05-10 arrive 2027-05-10 enter Ireland
    pet Rex born 2023-04-02
      booked tapeworm 2027-05-05
    """
  printed = """
    OWNER'S CALENDAR, as of Fri 2027-01-08
    Each window is as wide as the rules allow. Moving a step within it may move others too.

    Wed 2027-05-05  Vet, at home
      Rex: Tapeworm treatment for Ireland (booked)
          earliest Wed 2027-05-05, latest Sun 2027-05-09

    Mon 2027-05-10  Fly to Ireland (entry), arriving Mon 2027-05-10


    VET'S CHECKLIST, as of Fri 2027-01-08
    Each window is as wide as the rules allow. Moving a step within it may move others too.

    Rex, born Sun 2023-04-02
      [ ] Wed 2027-05-05  Tapeworm treatment for Ireland (tapeworm), at home (booked)
          earliest Wed 2027-05-05, latest Sun 2027-05-09
          Ireland (entry): tapeworm 1 to 5 days before arrival


    FLIGHT DELAY
    The plan can absorb no delay. One day more would break:
      For Rex, Ireland (entry): tapeworm 1 to 5 days before arrival [rules.txt:15]
    """
  with_examples(() => {
    expect run_on(trip, booking_rules) == CommandResult { stdout: "{printed}\n" }
  })
}

test "a booking is for the first border that still needs the step" with scenarios {
  trip = """
    leave 2027-01-11 arrive 2027-01-11 enter Ireland
    leave 2027-02-08 arrive 2027-02-08 enter Malta
    leave 2027-03-08 arrive 2027-03-08 enter Finland
    pet Rex born 2023-04-02
      done tapeworm 2027-01-08
      booked tapeworm 2027-02-06
    """
  printed = """
    OWNER'S CALENDAR, as of Fri 2027-01-08
    Each window is as wide as the rules allow. Moving a step within it may move others too.

    Rex so far
      Done: Tapeworm treatment for Ireland, Fri 2027-01-08
      Doesn't count: Tapeworm treatment for Malta, Fri 2027-01-08
          Malta (entry): tapeworm 1 to 5 days before arrival [rules.txt:18]
      Doesn't count: Tapeworm treatment for Finland, Fri 2027-01-08
          Finland (entry): tapeworm 1 to 5 days before arrival [rules.txt:25]

    Mon 2027-01-11  Fly to Ireland (entry), arriving Mon 2027-01-11

    Sat 2027-02-06  Vet, in Ireland
      Rex: Tapeworm treatment for Malta (booked)
          earliest Wed 2027-02-03, latest Sun 2027-02-07

    Mon 2027-02-08  Fly to Malta (entry), arriving Mon 2027-02-08

    Fri 2027-03-05  Vet, in Malta
      Rex: Tapeworm treatment for Finland
          earliest Wed 2027-03-03, latest Sun 2027-03-07

    Mon 2027-03-08  Fly to Finland (entry), arriving Mon 2027-03-08
    """
  with_examples(() => {
    expect run_on(trip, booking_rules, options: " --only calendar")
      == CommandResult { stdout: "{printed}\n" }
  })
}

test "a booking is kept even on a day of travel" with scenarios {
  trip = """
    leave 2027-03-08 arrive 2027-03-09 enter Chile
    pet Rex born 2023-04-02
      booked endorsement 2027-03-08
    """
  printed = """
    OWNER'S CALENDAR, as of Fri 2027-01-08
    Each window is as wide as the rules allow. Moving a step within it may move others too.

    Tue 2027-03-02  Vet, at home
      Rex: Health certificate
          earliest Sat 2027-02-27, latest Mon 2027-03-08

    Mon 2027-03-08  Authority, at home
      Rex: Endorse the certificate (booked)
          earliest Sat 2027-02-27, latest Mon 2027-03-08

    Mon 2027-03-08  Fly to Chile (entry), arriving Tue 2027-03-09


    VET'S CHECKLIST, as of Fri 2027-01-08
    Each window is as wide as the rules allow. Moving a step within it may move others too.

    Rex, born Sun 2023-04-02
      [ ] Tue 2027-03-02  Health certificate (certificate), at home
          earliest Sat 2027-02-27, latest Mon 2027-03-08
          Chile (entry): certificate at most 10 days before arrival
          Chile (entry): endorsement after certificate


    FLIGHT DELAY
    The plan can absorb a delay of up to 3 days. One day more would break:
      For Rex, Chile (entry): certificate at most 10 days before arrival [rules.txt:21]
    """
  with_examples(() => {
    expect run_on(trip, booking_rules) == CommandResult { stdout: "{printed}\n" }
  })
}

test "bookings that aren't used are listed, and the checklist has just the vet's" with scenarios {
  trip = """
    leave 2027-10-04 arrive 2027-10-05 enter Japan
    pet Rex born 2023-04-02
      done rabies 2026-10-05
      done microchip 2026-11-16
      booked notice 2027-03-01
      booked microchip 2027-01-18
      booked titre 2027-03-15
    """
  printed = """
    OWNER'S CALENDAR, as of Fri 2027-01-08
    Each window is as wide as the rules allow. Moving a step within it may move others too.

    Rex so far
      Done: Implant a microchip, Mon 2026-11-16
      Doesn't count: Rabies vaccination, Mon 2026-10-05
          Japan (entry): rabies after microchip [rules.txt:10]
      Booking not used: Send the advance notification, Mon 2027-03-01
      Booking not used: Implant a microchip, Mon 2027-01-18

    Fri 2027-01-08  Vet, at home
      Rex: Rabies vaccination
          earliest Fri 2027-01-08, latest Tue 2027-03-09

    Mon 2027-03-15  Vet, at home
      Rex: Draw blood for the antibody test (booked)
          earliest Sun 2027-02-07, latest Thu 2027-04-08

    Mon 2027-10-04  Fly to Japan (entry), arriving Tue 2027-10-05


    VET'S CHECKLIST, as of Fri 2027-01-08
    Each window is as wide as the rules allow. Moving a step within it may move others too.

    Rex, born Sun 2023-04-02
      Doesn't count: Rabies vaccination, Mon 2026-10-05
          Japan (entry): rabies after microchip [rules.txt:10]
      Booking not used: Implant a microchip, Mon 2027-01-18
      [x] Mon 2026-11-16  Implant a microchip (microchip)
      [ ] Fri 2027-01-08  Rabies vaccination (rabies), at home
          earliest Fri 2027-01-08, latest Tue 2027-03-09
          Japan (entry): rabies after microchip
          Japan (entry): titre at least 30 days after rabies
      [ ] Mon 2027-03-15  Draw blood for the antibody test (titre), at home (booked)
          earliest Sun 2027-02-07, latest Thu 2027-04-08
          Japan (entry): titre at least 30 days after rabies
          Japan (entry): titre 180 to 730 days before arrival


    FLIGHT DELAY
    The plan can absorb a delay of up to 95 days. One day more would break:
      For Rex, Japan (entry): rabies cover only until Sat 2028-01-08
    """
  with_examples(() => {
    expect run_on(trip, booking_rules) == CommandResult { stdout: "{printed}\n" }
  })
}

test "a second booking of a step, or a booking of an unknown one, is refused" with scenarios {
  twice = """
    leave 2027-10-04 arrive 2027-10-05 enter Japan
    pet Rex born 2023-04-02
      booked rabies 2027-02-01
    pet Mochi born 2024-06-10
      booked rabies 2027-02-01
      booked rabies 2027-02-08
    """
  unknown = """
    leave 2027-10-04 arrive 2027-10-05 enter Japan
    pet Rex born 2023-04-02
      booked rabis 2027-02-01
    """
  with_examples(() => {
    expect run_on(twice, booking_rules)
      == refused("trip.txt:6: `rabies` is already booked for Mochi")
    expect run_on(unknown, booking_rules) == refused("trip.txt:3: no step is named `rabis`")
  })
}

// The tests from here on plan as of Saturday 2027-01-09.
fn expect_printed(trip: Str, rules: Str, printed: Str, options: Str = "") {
  with_examples(() => {
    write_file("trip.txt", trip)
    write_file("rules.txt", rules)
    expect run_command("trip.txt rules.txt --today 2027-01-09{options}")
      == CommandResult { stdout: "{printed}\n" }
  })
}

test "a booster waits until halfway through the last dose" with scenarios {
  trip = """
    leave 2027-02-08 arrive 2027-02-09 enter Finland
    pet Rex born 2020-01-01
      done flea 2027-01-09
    """
  rules = """
    step flea by vet lasts 30 days: Flea treatment
    enter Finland
      flea before arrival
    """
  printed = """
    OWNER'S CALENDAR, as of Sat 2027-01-09
    Each window is as wide as the rules allow. Moving a step within it may move others too.

    Rex so far
      Done: Flea treatment, Sat 2027-01-09

    Sun 2027-01-24  Vet, at home
      Rex: Flea treatment, booster
          earliest Sun 2027-01-10, latest Mon 2027-02-08

    Mon 2027-02-08  Fly to Finland (entry), arriving Tue 2027-02-09


    VET'S CHECKLIST, as of Sat 2027-01-09
    Each window is as wide as the rules allow. Moving a step within it may move others too.

    Rex, born Wed 2020-01-01
      [x] Sat 2027-01-09  Flea treatment (flea)
      [ ] Sun 2027-01-24  Flea treatment, booster (flea), at home
          earliest Sun 2027-01-10, latest Mon 2027-02-08
          flea cover only until Mon 2027-02-08


    FLIGHT DELAY
    The plan can absorb a delay of up to 14 days. One day more would break:
      For Rex, Finland (entry): flea cover only until Tue 2027-02-23
    """
  expect_printed(trip, rules, printed)
}

test "a booster that can't wait until halfway waits as long as it can, unless it's booked"
    with scenarios {
  trip = """
    leave 2027-02-08 arrive 2027-02-09 enter Finland
    closed vet 2027-01-20 to 2027-02-28
    pet Rex born 2020-01-01
      done flea 2027-01-09
    pet Bo born 2020-01-01
      done flea 2027-01-09
      booked flea 2027-01-14
    """
  rules = """
    step flea by vet lasts 30 days: Flea treatment
    enter Finland
      flea before arrival
    """
  printed = """
    OWNER'S CALENDAR, as of Sat 2027-01-09
    Each window is as wide as the rules allow. Moving a step within it may move others too.

    Rex so far
      Done: Flea treatment, Sat 2027-01-09

    Bo so far
      Done: Flea treatment, Sat 2027-01-09

    Thu 2027-01-14  Vet, at home
      Bo: Flea treatment, booster (booked)
          earliest Sun 2027-01-10, latest Tue 2027-01-19

    Tue 2027-01-19  Vet, at home
      Rex: Flea treatment, booster
          earliest Sun 2027-01-10, latest Tue 2027-01-19

    Mon 2027-02-08  Fly to Finland (entry), arriving Tue 2027-02-09
    """
  expect_printed(trip, rules, printed, " --only calendar")
}

test "a record that doesn't count is given its own cover, and then what boosters would add"
    with scenarios {
  trip = """
    leave 2027-09-09 arrive 2027-09-10 enter Finland
    closed vet 2027-08-01 to 2027-08-31
    pet Rex born 2020-01-01
      done flea 2027-01-05
    """
  rules = """
    step flea by vet lasts 30 days: Flea treatment
    enter Finland
      flea before arrival
    """
  printed = """
    OWNER'S CALENDAR, as of Sat 2027-01-09
    Each window is as wide as the rules allow. Moving a step within it may move others too.

    Rex so far
      Doesn't count: Flea treatment, Tue 2027-01-05
          flea cover only until Thu 2027-02-04, or Mon 2027-08-30 with boosters

    Wed 2027-09-01  Vet, at home
      Rex: Flea treatment
          earliest Wed 2027-09-01, latest Thu 2027-09-09

    Thu 2027-09-09  Fly to Finland (entry), arriving Fri 2027-09-10


    VET'S CHECKLIST, as of Sat 2027-01-09
    Each window is as wide as the rules allow. Moving a step within it may move others too.

    Rex, born Wed 2020-01-01
      Doesn't count: Flea treatment, Tue 2027-01-05
          flea cover only until Thu 2027-02-04, or Mon 2027-08-30 with boosters
      [ ] Wed 2027-09-01  Flea treatment (flea), at home
          earliest Wed 2027-09-01, latest Thu 2027-09-09
          Finland (entry): flea before arrival


    FLIGHT DELAY
    The plan can absorb a delay of up to 21 days. One day more would break:
      For Rex, Finland (entry): flea cover only until Fri 2027-10-01
    """
  expect_printed(trip, rules, printed)
}

test "two landings in one country are numbered" with scenarios {
  trip = """
    leave 2027-01-11 arrive 2027-01-11 enter Ireland
    leave 2027-02-08 arrive 2027-02-08 enter Malta
    leave 2027-03-08 arrive 2027-03-08 enter Ireland
    pet Rex born 2020-01-01
      done tapeworm 2027-01-08
    """
  rules = """
    step tapeworm by vet at each border: Tapeworm treatment
    enter Ireland
      tapeworm 1 to 5 days before arrival
    enter Malta
      tapeworm 1 to 5 days before arrival
    """
  printed = """
    OWNER'S CALENDAR, as of Sat 2027-01-09
    Each window is as wide as the rules allow. Moving a step within it may move others too.

    Rex so far
      Done: Tapeworm treatment for Ireland #1, Fri 2027-01-08
      Doesn't count: Tapeworm treatment for Malta, Fri 2027-01-08
          Malta (entry): tapeworm 1 to 5 days before arrival [rules.txt:5]
      Doesn't count: Tapeworm treatment for Ireland #2, Fri 2027-01-08
          Ireland #2 (entry): tapeworm 1 to 5 days before arrival [rules.txt:3]

    Mon 2027-01-11  Fly to Ireland #1 (entry), arriving Mon 2027-01-11

    Fri 2027-02-05  Vet, in Ireland #1
      Rex: Tapeworm treatment for Malta
          earliest Wed 2027-02-03, latest Sun 2027-02-07

    Mon 2027-02-08  Fly to Malta (entry), arriving Mon 2027-02-08

    Fri 2027-03-05  Vet, in Malta
      Rex: Tapeworm treatment for Ireland #2
          earliest Wed 2027-03-03, latest Sun 2027-03-07

    Mon 2027-03-08  Fly to Ireland #2 (entry), arriving Mon 2027-03-08


    VET'S CHECKLIST, as of Sat 2027-01-09
    Each window is as wide as the rules allow. Moving a step within it may move others too.

    Rex, born Wed 2020-01-01
      Doesn't count: Tapeworm treatment for Malta, Fri 2027-01-08
          Malta (entry): tapeworm 1 to 5 days before arrival [rules.txt:5]
      Doesn't count: Tapeworm treatment for Ireland #2, Fri 2027-01-08
          Ireland #2 (entry): tapeworm 1 to 5 days before arrival [rules.txt:3]
      [x] Fri 2027-01-08  Tapeworm treatment for Ireland #1 (tapeworm)
      [ ] Fri 2027-02-05  Tapeworm treatment for Malta (tapeworm), in Ireland #1
          earliest Wed 2027-02-03, latest Sun 2027-02-07
          Malta (entry): tapeworm 1 to 5 days before arrival
      [ ] Fri 2027-03-05  Tapeworm treatment for Ireland #2 (tapeworm), in Malta
          earliest Wed 2027-03-03, latest Sun 2027-03-07
          Ireland #2 (entry): tapeworm 1 to 5 days before arrival


    FLIGHT DELAY
    The plan can absorb a delay of up to 2 days. One day more would break:
      For Rex, Ireland #1 (entry): tapeworm 1 to 5 days before arrival [rules.txt:3]
    """
  expect_printed(trip, rules, printed)
}

test "under a delay, a newer record takes over as an older one expires" with scenarios {
  trip = """
    leave 2027-03-02 arrive 2027-03-02 enter Japan
    pet Rex born 2020-01-01
      done titre 2025-03-02
      done titre 2026-09-04
    """
  rules = """
    step titre by vet: Blood test
    enter Japan
      titre 180 to 730 days before arrival
    """
  printed = """
    FLIGHT DELAY
    The plan can absorb a delay of up to 551 days. One day more would break:
      For Rex, Japan (entry): titre 180 to 730 days before arrival [rules.txt:3]
    """
  expect_printed(trip, rules, printed, " --only delay")
}

test "room for a delay allows for a record that takes over" with scenarios {
  trip = """
    leave 2027-03-02 arrive 2027-03-02 enter Japan
    pet Rex born 2020-01-01
      done titre 2025-03-02
      done titre 2026-09-04
    """
  rules = """
    step exam by vet: Examination
    step titre by vet: Blood test
    enter Japan
      titre 180 to 730 days before arrival
      exam at most 10 days before departure
    """
  printed = """
    OWNER'S CALENDAR, as of Sat 2027-01-09
    Each window is as wide as the rules allow. Moving a step within it may move others too.

    Rex so far
      Done: Blood test, Sun 2025-03-02

    Tue 2027-02-23  Vet, at home
      Rex: Examination
          earliest Sat 2027-02-20, latest Tue 2027-03-02

    Tue 2027-03-02  Fly to Japan (entry), arriving Tue 2027-03-02


    VET'S CHECKLIST, as of Sat 2027-01-09
    Each window is as wide as the rules allow. Moving a step within it may move others too.

    Rex, born Wed 2020-01-01
      [x] Sun 2025-03-02  Blood test (titre)
      [ ] Tue 2027-02-23  Examination (exam), at home
          earliest Sat 2027-02-20, latest Tue 2027-03-02
          Japan (entry): exam at most 10 days before departure


    FLIGHT DELAY
    The plan can absorb a delay of up to 3 days. One day more would break:
      For Rex, Japan (entry): exam at most 10 days before departure [rules.txt:5]
    """
  expect_printed(trip, rules, printed)
}

test "a record only takes over if it suits every country, whichever flights are late"
    with scenarios {
  trip = """
    leave 2027-03-02 arrive 2027-03-02 enter Japan
    leave 2027-03-10 arrive 2027-03-10 enter Taiwan
    pet Rex born 2020-01-01
      done titre 2025-03-10
      done titre 2026-09-04
    """
  rules = """
    step titre by vet: Blood test
    enter Japan
      titre at least 180 days before arrival
    enter Taiwan
      titre at most 730 days before arrival
    """
  printed = """
    FLIGHT DELAY
    The plan can absorb no delay. One day more would break:
      For Rex, Taiwan (entry): titre at most 730 days before arrival [rules.txt:5]
    """
  expect_printed(trip, rules, printed, " --only delay")
}

test "under a delay, the treatment for a later border stands in for an earlier one's"
    with scenarios {
  trip = """
    leave 2027-05-06 arrive 2027-05-06 transit Finland
    leave 2027-05-07 arrive 2027-05-07 enter Ireland
    pet Rex born 2020-01-01
      booked tapeworm 2027-05-01
      booked exam 2027-05-05
    """
  rules = """
    step tapeworm by vet at each border: Tapeworm treatment
    step exam by vet: Examination
    transit Finland
      tapeworm 1 to 5 days before arrival
    enter Ireland
      tapeworm 1 to 5 days before arrival
      exam at most 2 days before departure
    """
  printed = """
    FLIGHT DELAY
    The plan can absorb a delay of up to 1 day. One day more would break:
      For Rex, Ireland (entry): exam at most 2 days before departure [rules.txt:7]
    """
  expect_printed(trip, rules, printed, " --only delay")
}
