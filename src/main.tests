// These tests run the real main on a simulated machine.
import server/scenarios { CommandResult, run_command, write_file }

const rules_text: [u8] = embed "../examples/rules.txt"
const trip_text: [u8] = embed "../examples/trip.txt"
const plan_text: Str = embed "../examples/plan.txt"

fn with_examples(scene: fn()) {
  files: [(Str, [u8])] = [("rules.txt", rules_text), ("trip.txt", trip_text)]
  scenarios.run(main, autostart: false, files: files, scene)
}

const example = "trip.txt rules.txt --today 2027-01-08"

test "the example's plan, whole and in parts" with scenarios {
  with_examples(() => {
    expect run_command(example) == CommandResult { stdout: plan_text }
    parts =
      ["calendar", "checklist", "delay"].map(it => run_command("{example} --only {it}").stdout)
    expect parts.join("\n\n") == plan_text
  })
}

test "--delay changes how much room is left" with scenarios {
  with_examples(() => {
    expect run_command("{example} --only delay --delay 1").stdout.contains("up to 1 day.")
    expect run_command("{example} --only delay --delay 30").stdout.contains("up to 3 days.")
  })
}

test "a trip that's too soon exits with 1" with scenarios {
  with_examples(() => {
    result = run_command("trip.txt rules.txt --today 2027-03-01")
    expect result.exit_code == 1 and result.stderr == ""
    expect result.stdout.starts_with(
      "NO PLAN\nThe trip is too soon. The first departure that works is Sat 2027-09-25, 16 days"
    )
  })
}

test "rules may be spread over several files" with scenarios {
  with_examples(() => {
    write_file("peru.txt", "enter Peru\nmicrochip before arrival")
    write_file("trip.txt", "leave 2027-02-01 arrive 2027-02-01 enter Peru\npet A born 2027-01-01")
    expect run_command("trip.txt peru.txt rules.txt --today 2027-01-08 --only delay")
      == CommandResult { stdout: "FLIGHT DELAY\nThe plan can absorb any delay.\n" }
  })
}

test "bad input exits with 2, and prints no plan" with scenarios {
  with_examples(() => {
    expect run_command("trip.txt x --today 2027-01-08")
      == CommandResult { exit_code: 2, stderr: "petdates: \"x\": no such file or folder\n" }
    expect run_command("trip.txt rules.txt --today 2026-11-01") == CommandResult {
      exit_code: 2,
      stderr: "petdates: trip.txt:10: a step can't have been done in the future\n",
    }

    expect run_command("trip.txt").exit_code == 2
    expect run_command("{example} --delay -1").exit_code == 2
  })
}

const rabies_step = "step rabies by vet: Rabies vaccination\n"
const rabies_rule = "  rabies 21 to 365 days before arrival\n"

fn trip_to(country: Str, date: Str) -> Text {
  "leave {date} arrive {date} enter {country}\npet Rex born 2023-04-02\n"
}

fn run_on(trip: Str, rules: Str, more_rules: Str = "", options: Str = "") -> CommandResult {
  write_file("trip.txt", trip)
  write_file("rules.txt", rules)
  write_file("more.txt", more_rules)
  run_command("trip.txt rules.txt more.txt --today 2027-01-08{options}")
}

fn refused(message: Str) -> CommandResult {
  CommandResult { exit_code: 2, stderr: "petdates: {message}\n" }
}

const bare_france = "France has no rules; list them under this heading, or write `nothing required`"

test "a bare heading is refused, whether or not the trip uses it" with scenarios {
  with_examples(() => {
    for trip in [trip_to("France", "2027-01-15"), trip_to("Germany", "2027-03-01")] {
      expect run_on(trip, "{rabies_step}enter France\nenter Germany\n{rabies_rule}")
        == refused("rules.txt:2: {bare_france}")
    }
  })
}

test "comments, steps and the next file don't fill a section" with scenarios {
  with_examples(() => {
    expect run_on(
      trip_to("Germany", "2027-03-01"),
      "enter Germany\n{rabies_rule}transit France\n  # to be looked up\n\n{rabies_step}",
      "enter Spain\n{rabies_rule}",
    ) == refused("rules.txt:3: {bare_france}")
  })
}

test "a country that says `nothing required` adds no steps" with scenarios {
  with_examples(() => {
    trip = """
      leave 2027-03-01 arrive 2027-03-01 transit France
      leave 2027-03-01 arrive 2027-03-02 enter Germany
      leave 2027-03-09 arrive 2027-03-09 enter France
      pet Rex born 2023-04-02
      """
    both =
      "{rabies_step}enter or transit France\n  nothing   required\nenter Germany\n{rabies_rule}"
    calendar = """
      OWNER'S CALENDAR, as of Fri 2027-01-08
      Each window is as wide as the rules allow. Moving a step within it may move others too.

      Fri 2027-01-08  Vet, at home
        Rex: Rabies vaccination
            earliest Fri 2027-01-08, latest Tue 2027-02-09

      Mon 2027-03-01  Fly to France (transit), arriving Mon 2027-03-01

      Mon 2027-03-01  Fly to Germany (entry), arriving Tue 2027-03-02

      Tue 2027-03-09  Fly to France (entry), arriving Tue 2027-03-09
      """
    expect run_on(trip, both, options: " --only calendar")
      == CommandResult { stdout: "{calendar}\n" }

    entry = "{rabies_step}enter France\nnothing required\nenter Germany\n{rabies_rule}"
    checklist = """
      VET'S CHECKLIST, as of Fri 2027-01-08
      Each window is as wide as the rules allow. Moving a step within it may move others too.

      Rex, born Sun 2023-04-02
        Nothing is needed from the vet.
      """
    expect run_on(trip_to("France", "2027-01-15"), entry, options: " --only checklist")
      == CommandResult { stdout: "{checklist}\n" }
  })
}

test "`nothing required` beside a rule, or above a file's first heading, is refused"
    with scenarios {
  with_examples(() => {
    trip = trip_to("France", "2027-03-01")
    france = "{rabies_step}enter France\n"
    beside_rule = "`nothing required` can't be in a section that has a rule"
    expect run_on(trip, "{france}  nothing required\n{rabies_rule}")
      == refused("rules.txt:3: {beside_rule}")
    expect run_on(trip, "{france}{rabies_rule}  nothing required\n")
      == refused("rules.txt:4: {beside_rule}")
    expect run_on(trip, "{france}{rabies_rule}", "nothing required\nenter Spain\n{rabies_rule}")
      == refused("more.txt:1: expected `step …`, `enter COUNTRY` or `transit COUNTRY`")
  })
}

const japan_rules = """
  step rabies by vet lasts 365 days: Rabies vaccination
  step titre by vet: Blood test
  enter Japan
    rabies at least 21 days before arrival
    titre at least 30 days after rabies
    titre at least 90 days before arrival
  """

test "`until` for a step that doesn't last is refused" with scenarios {
  trip = """
    leave 2027-06-01 arrive 2027-06-02 enter Japan
    pet Rex born 2023-04-02
      done rabies 2026-12-20 until 2029-12-20
      done titre 2027-01-05 until 2029-01-05
    """
  with_examples(() => {
    expect run_on(trip, japan_rules)
      == refused("trip.txt:4: `until` needs a step with `lasts`, and `titre` has none")
  })
}

test "boosters that were on time leave the blood test good" with scenarios {
  trip = """
    leave 2027-03-01 arrive 2027-03-02 enter Japan
    pet Rex born 2023-04-02
      done rabies 2025-01-10
      done titre 2025-03-01
      done rabies 2026-01-05
      done rabies 2026-12-20
    """
  printed = """
    OWNER'S CALENDAR, as of Fri 2027-01-08
    Each window is as wide as the rules allow. Moving a step within it may move others too.

    Rex so far
      Done: Rabies vaccination, Fri 2025-01-10
      Done: Blood test, Sat 2025-03-01
      Done: Rabies vaccination, booster, Mon 2026-01-05
      Done: Rabies vaccination, booster, Sun 2026-12-20

    Mon 2027-03-01  Fly to Japan (entry), arriving Tue 2027-03-02


    VET'S CHECKLIST, as of Fri 2027-01-08
    Each window is as wide as the rules allow. Moving a step within it may move others too.

    Rex, born Sun 2023-04-02
      [x] Fri 2025-01-10  Rabies vaccination (rabies)
      [x] Sat 2025-03-01  Blood test (titre)
      [x] Mon 2026-01-05  Rabies vaccination, booster (rabies)
      [x] Sun 2026-12-20  Rabies vaccination, booster (rabies)


    FLIGHT DELAY
    The plan can absorb a delay of up to 293 days. One day more would break:
      For Rex, Japan (entry): rabies cover only until Mon 2027-12-20
    """
  with_examples(() => {
    expect run_on(trip, japan_rules) == CommandResult { stdout: "{printed}\n" }
  })
}

test "a booster is booked abroad" with scenarios {
  trip = """
    leave 2027-06-01 arrive 2027-06-02 enter Japan
    leave 2028-08-01 arrive 2028-08-01 enter Ireland
    pet Rex born 2023-04-02
      done rabies 2026-12-20
    """
  rules = """
    step rabies by vet lasts 365 days: Rabies vaccination
    enter Japan
      rabies at least 21 days before arrival
    enter Ireland
      rabies at least 21 days before arrival
    """
  printed = """
    OWNER'S CALENDAR, as of Fri 2027-01-08
    Each window is as wide as the rules allow. Moving a step within it may move others too.

    Rex so far
      Done: Rabies vaccination, Sun 2026-12-20

    Tue 2027-06-01  Fly to Japan (entry), arriving Wed 2027-06-02

    Thu 2027-08-05  Vet, in Japan
      Rex: Rabies vaccination, booster
          earliest Mon 2027-08-02, latest Mon 2027-12-20

    Tue 2028-08-01  Fly to Ireland (entry), arriving Tue 2028-08-01


    VET'S CHECKLIST, as of Fri 2027-01-08
    Each window is as wide as the rules allow. Moving a step within it may move others too.

    Rex, born Sun 2023-04-02
      [x] Sun 2026-12-20  Rabies vaccination (rabies)
      [ ] Thu 2027-08-05  Rabies vaccination, booster (rabies), in Japan
          earliest Mon 2027-08-02, latest Mon 2027-12-20
          rabies cover only until Mon 2027-12-20


    FLIGHT DELAY
    The plan can absorb a delay of up to 3 days. One day more would break:
      For Rex, Ireland (entry): rabies cover only until Fri 2028-08-04
    """
  with_examples(() => {
    expect run_on(trip, rules) == CommandResult { stdout: "{printed}\n" }
  })
}

test "a booster that's a day late starts afresh" with scenarios {
  trip = """
    leave 2027-06-01 arrive 2027-06-02 enter Japan
    pet Rex born 2023-04-02
      done rabies 2025-01-10
      done titre 2025-03-01
      done rabies 2026-01-10 until 2029-01-10
    pet Bo born 2023-04-02
      done rabies 2025-01-10
      done titre 2025-03-01
      done rabies 2026-01-11 until 2029-01-11
    """
  printed = """
    OWNER'S CALENDAR, as of Fri 2027-01-08
    Each window is as wide as the rules allow. Moving a step within it may move others too.

    Rex so far
      Done: Rabies vaccination, Fri 2025-01-10
      Done: Blood test, Sat 2025-03-01
      Done: Rabies vaccination, booster, Sat 2026-01-10

    Bo so far
      Done: Rabies vaccination, Sun 2026-01-11
      Doesn't count: Rabies vaccination, Fri 2025-01-10
          rabies cover only until Sat 2026-01-10
      Doesn't count: Blood test, Sat 2025-03-01
          Japan (entry): titre at least 30 days after rabies [rules.txt:5]

    Fri 2027-01-08  Vet, at home
      Bo: Blood test
          earliest Fri 2027-01-08, latest Thu 2027-03-04

    Tue 2027-06-01  Fly to Japan (entry), arriving Wed 2027-06-02
    """
  with_examples(() => {
    expect run_on(trip, japan_rules, options: " --only calendar")
      == CommandResult { stdout: "{printed}\n" }
  })
}

test "a later record is the first dose if an earlier one is out of order" with scenarios {
  trip = """
    leave 2027-01-15 arrive 2027-01-15 enter France
    pet Rex born 2023-04-02
      done rabies 2026-02-02
      done microchip 2026-11-16
      done rabies 2027-01-04
    """
  rules = """
    step microchip by vet: Implant a microchip
    step rabies by vet lasts 365 days: Rabies vaccination
    enter France
      rabies after microchip
      rabies at least 21 days before arrival
    """
  printed = """
    NO PLAN
    The trip is too soon. The first departure that works is Mon 2027-01-25, 10 days later.

    What prevents it for Rex
      Doesn't count: Rabies vaccination, Mon 2026-02-02
          France (entry): rabies after microchip [rules.txt:4]
      1. The first record of microchip is from Mon 2026-11-16.
      2. France (entry): rabies after microchip [rules.txt:4]
         So rabies can't be before Mon 2026-11-16. Its next record is from Mon 2027-01-04.
      3. France (entry): rabies at least 21 days before arrival [rules.txt:5]
         So the arrival in France can't be before Mon 2027-01-25, but it's on Fri 2027-01-15, 10 days too early.
    """
  with_examples(() => {
    expect run_on(trip, rules) == CommandResult { exit_code: 1, stdout: "{printed}\n" }
  })
}

test "a record is kept alive, and a pet with none gets no booster" with scenarios {
  trip = """
    leave 2028-06-01 arrive 2028-06-01 enter France
    closed vet saturday sunday
    pet Rex born 2023-04-02
      done rabies 2026-03-02
    pet Mochi born 2026-10-20
    """
  rules = """
    step rabies by vet lasts 365 days: Rabies vaccination
    enter France
      rabies at least 21 days before arrival
    """
  printed = """
    OWNER'S CALENDAR, as of Fri 2027-01-08
    Each window is as wide as the rules allow. Moving a step within it may move others too.

    Rex so far
      Done: Rabies vaccination, Mon 2026-03-02

    Fri 2027-01-08  Vet, at home
      Rex: Rabies vaccination, booster
          earliest Fri 2027-01-08, latest Tue 2027-03-02

    Mon 2027-06-07  Vet, at home
      Rex: Rabies vaccination, booster
          earliest Wed 2027-06-02, latest Wed 2028-03-01
      Mochi: Rabies vaccination
          earliest Wed 2027-06-02, latest Thu 2028-05-11

    Thu 2028-06-01  Fly to France (entry), arriving Thu 2028-06-01


    VET'S CHECKLIST, as of Fri 2027-01-08
    Each window is as wide as the rules allow. Moving a step within it may move others too.

    Rex, born Sun 2023-04-02
      [x] Mon 2026-03-02  Rabies vaccination (rabies)
      [ ] Fri 2027-01-08  Rabies vaccination, booster (rabies), at home
          earliest Fri 2027-01-08, latest Tue 2027-03-02
          rabies cover only until Tue 2027-03-02
      [ ] Mon 2027-06-07  Rabies vaccination, booster (rabies), at home
          earliest Wed 2027-06-02, latest Wed 2028-03-01
          rabies cover only until Sat 2028-01-08

    Mochi, born Tue 2026-10-20
      [ ] Mon 2027-06-07  Rabies vaccination (rabies), at home
          earliest Wed 2027-06-02, latest Thu 2028-05-11
          France (entry): rabies at least 21 days before arrival


    FLIGHT DELAY
    The plan can absorb a delay of up to 5 days. One day more would break:
      For Rex, France (entry): rabies cover only until Tue 2028-06-06
      For Mochi, France (entry): rabies cover only until Tue 2028-06-06
    """
  with_examples(() => {
    expect run_on(trip, rules) == CommandResult { stdout: "{printed}\n" }
  })
}

test "in transit, cover has to last until the pet flies on" with scenarios {
  trip = """
    leave 2027-03-01 arrive 2027-03-01 transit France
    leave 2027-03-02 arrive 2027-03-03 enter Iceland
    pet Rex born 2023-04-02
      done rabies 2026-03-01
    pet Bo born 2023-04-02
      done rabies 2026-03-02
    """
  rules = """
    step rabies by vet lasts 365 days: Rabies vaccination
    transit France
      rabies at least 21 days before arrival
    enter Iceland
      nothing required
    """
  printed = """
    OWNER'S CALENDAR, as of Fri 2027-01-08
    Each window is as wide as the rules allow. Moving a step within it may move others too.

    Rex so far
      Done: Rabies vaccination, Sun 2026-03-01

    Bo so far
      Done: Rabies vaccination, Mon 2026-03-02

    Fri 2027-01-08  Vet, at home
      Rex: Rabies vaccination, booster
          earliest Fri 2027-01-08, latest Mon 2027-03-01

    Mon 2027-03-01  Fly to France (transit), arriving Mon 2027-03-01

    Tue 2027-03-02  Fly to Iceland (entry), arriving Wed 2027-03-03


    VET'S CHECKLIST, as of Fri 2027-01-08
    Each window is as wide as the rules allow. Moving a step within it may move others too.

    Rex, born Sun 2023-04-02
      [x] Sun 2026-03-01  Rabies vaccination (rabies)
      [ ] Fri 2027-01-08  Rabies vaccination, booster (rabies), at home
          earliest Fri 2027-01-08, latest Mon 2027-03-01
          rabies cover only until Mon 2027-03-01

    Bo, born Sun 2023-04-02
      [x] Mon 2026-03-02  Rabies vaccination (rabies)


    FLIGHT DELAY
    The plan can absorb no delay. One day more would break:
      For Bo, France (transit): rabies cover only until Tue 2027-03-02
    """
  with_examples(() => {
    expect run_on(trip, rules) == CommandResult { stdout: "{printed}\n" }
  })
}

test "a maximum calls for a booster while cover still runs" with scenarios {
  trip = """
    leave 2027-01-15 arrive 2027-01-15 enter France
    pet Rex born 2023-04-02
      done rabies 2025-06-02 until 2028-06-02
    """
  rules = """
    step rabies by vet lasts 365 days: Rabies vaccination
    enter France
      rabies 21 to 365 days before arrival
    """
  printed = """
    OWNER'S CALENDAR, as of Fri 2027-01-08
    Each window is as wide as the rules allow. Moving a step within it may move others too.

    Rex so far
      Done: Rabies vaccination, Mon 2025-06-02

    Fri 2027-01-08  Vet, at home
      Rex: Rabies vaccination, booster
          earliest Fri 2027-01-08, latest Fri 2027-01-15

    Fri 2027-01-15  Fly to France (entry), arriving Fri 2027-01-15
    """
  with_examples(() => {
    expect run_on(trip, rules, options: " --only calendar")
      == CommandResult { stdout: "{printed}\n" }
  })
}
