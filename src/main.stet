// The command: it reads the files, makes a plan, and prints it or what prevents it.
import cli
import io
import system
import time
import zone
import ./days { Day }
import ./needs { expand }
import ./plan { Plan }
import ./plan_report
import ./refusal_report
import ./rules { DayCount }
import ./source { Mistake }
import ./trip { Trip }

// Plans the steps that pets need before a trip abroad. Exits with 1 if no dates work.
data Options {
  trip: cli.File,       // the itinerary, the pets and what they've had done
  rules: RulesFiles,    // the steps, and what each country requires
  today: time.Date?,    // plan as of this date instead of today
  delay: DayCount = 3,  // days of flight delay to leave room for, if possible
  only: Report?,        // print just one part of the plan
}

Options is cli.Cli {
  trip as "TRIP",
  rules as "RULES",
  today as "--today DATE",
  delay as "--delay DAYS",
  only as "--only"
}

type RulesFiles = List<cli.File> where it.size > 0
type Report = calendar | checklist | delay

fn read(file: cli.File) -> source.File {
  source.File { name: file.text(), text: io.read_text(file.path()) }
}

fn local_today() -> Day {
  local = zone.local(system.time_zone()) catch _ {
    fail Mistake { message: "this machine's time zone isn't known, so give --today" }
  }

  local.to_local(Clock.now()).date.day_number()
}

fn report_text(report: Report, trip: Trip, plan: Plan) -> Text {
  match report {
    :calendar => plan_report.calendar(trip, plan)
    :checklist => plan_report.checklist(trip, plan)
    :delay => plan_report.delay(trip, plan)
  }
}

// Returns what to print, and the exit code.
fn run(options: Options) -> (Text, u8) {
  today = options.today?.day_number() else local_today()
  var rules_files = List<source.File>()
  for file in options.rules { rules_files.push(read(file)) }

  parsed = trip.parse(read(options.trip), rules.parse(rules_files), today)
  needs = expand(parsed)
  match plan.make(parsed, needs, options.delay) {
    :planned(made) => {
      reports = Report.all.filter(report => options.only is none or options.only == report)
      (reports.map(report => report_text(report, parsed, made)).join("\n\n"), 0)
    }
    :refused(refusal) => (refusal_report.write(parsed, needs, refusal), 1)
  }
}

fn main() -> u8 {
  options = cli.read<Options>("petdates") catch e { return cli.report(e) }
  (text, exit_code) = run(options) catch e {
    return match e {
      Mistake(mistake) => io.report(2, "petdates: {system.unquoted_line(mistake.message)}")
      io.Error(error) => io.report(2, "petdates: {error}")
    }
  }

  io.with_stdout(add => add(text)) catch e { return io.report(3, "petdates: output was lost: {e}") }

  exit_code
}
