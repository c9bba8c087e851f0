// Runs the real main on a simulated machine, for the tests in this folder.
import server/scenarios { CommandResult, run_command }
import ../main

// The options have to give `--today`. Any more rules go in a second rules file, more.txt.
pub fn petdates(trip: Str, rules: Str, options: Str, more_rules: Str = "") -> CommandResult {
  files: [(Str, [u8])] = [("trip.txt", trip), ("rules.txt", rules), ("more.txt", more_rules)]
  var result = CommandResult {}
  scenarios.run(main.main, autostart: false, files: files, () => {
    result = run_command("trip.txt rules.txt more.txt {options}")
  })

  result
}

pub fn planned(printed: Str) -> CommandResult { CommandResult { stdout: "{printed}\n" } }

pub fn no_plan(printed: Str) -> CommandResult {
  CommandResult { exit_code: 1, stdout: "{printed}\n" }
}

pub fn mistake(message: Str) -> CommandResult {
  CommandResult { exit_code: 2, stderr: "petdates: {message}\n" }
}
