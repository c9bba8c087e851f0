// These tests run the real main on a simulated machine, with the files in examples/. Those in
// command/ give it trips of their own.
import server/scenarios { CommandResult, run_command, write_file }

const rules_text: [u8] = embed "../examples/rules.txt"
const trip_text: [u8] = embed "../examples/trip.txt"
const plan_text: Str = embed "../examples/plan.txt"

fn with_examples(scene: fn()) {
  files: [(Str, [u8])] = [("rules.txt", rules_text), ("trip.txt", trip_text)]
  scenarios.run(main, autostart: false, files: files, scene)
}

const example = "trip.txt rules.txt --today 2027-01-08"

test "the example's plan, whole and in parts" with scenarios {
  with_examples(() => {
    expect run_command(example) == CommandResult { stdout: plan_text }
    parts =
      ["calendar", "checklist", "delay"].map(it => run_command("{example} --only {it}").stdout)
    expect parts.join("\n\n") == plan_text
  })
}

test "--delay changes how much room is left" with scenarios {
  with_examples(() => {
    expect run_command("{example} --only delay --delay 1").stdout.contains("up to 1 day.")
    expect run_command("{example} --only delay --delay 30").stdout.contains("up to 3 days.")
  })
}

test "a trip that's too soon exits with 1" with scenarios {
  with_examples(() => {
    result = run_command("trip.txt rules.txt --today 2027-03-01")
    expect result.exit_code == 1 and result.stderr == ""
    expect result.stdout.starts_with(
      "NO PLAN\nThe trip is too soon. The first departure that works is Sat 2027-09-25, 16 days"
    )
  })
}

test "rules may be spread over several files" with scenarios {
  with_examples(() => {
    write_file("peru.txt", "enter Peru\nmicrochip before arrival")
    write_file("trip.txt", "leave 2027-02-01 arrive 2027-02-01 enter Peru\npet A born 2027-01-01")
    expect run_command("trip.txt peru.txt rules.txt --today 2027-01-08 --only delay")
      == CommandResult { stdout: "FLIGHT DELAY\nThe plan can absorb any delay.\n" }
  })
}

test "bad input exits with 2, and prints no plan" with scenarios {
  with_examples(() => {
    expect run_command("trip.txt x --today 2027-01-08")
      == CommandResult { exit_code: 2, stderr: "petdates: \"x\": no such file or folder\n" }
    expect run_command("trip.txt rules.txt --today 2026-11-01") == CommandResult {
      exit_code: 2,
      stderr: "petdates: trip.txt:10: a step can't have been done in the future\n",
    }

    expect run_command("trip.txt").exit_code == 2
    expect run_command("{example} --delay -1").exit_code == 2
  })
}

const readme: Str = embed "../README.md"
const small_rules: Str = embed "../examples/small/rules.txt"
const small_trip: Str = embed "../examples/small/trip.txt"

// Whether README.md has this text as a whole block of its own.
fn is_in_readme(text: Str) -> Bool {
  block = text.trim_end().lines().map(line => if line.is_empty() { "" } else { "    {line}" })
  readme.contains("\n\n{block.join("\n")}\n\n")
}

test "README.md's first example runs as it's shown" with scenarios {
  expect is_in_readme(small_rules) and is_in_readme(small_trip)
  expect readme.contains("petdates {example}\n")

  files: [(Str, [u8])] = [("rules.txt", small_rules), ("trip.txt", small_trip)]
  scenarios.run(main, autostart: false, files: files, () => {
    result = run_command(example)
    expect result.exit_code == 0 and is_in_readme(result.stdout)
  })
}
