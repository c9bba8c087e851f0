// The phrases that the reports share.
import ./days { Day }
import ./history { Rejection }
import ./needs { Constraint, Needs, Task }
import ./trip { Flight, Trip }

pub fn day_count(count: Int) -> Text { count.with_noun("day", "days") }

// As in "Japan (entry)".
pub fn visit(flight: Flight) -> Text { "{flight.name()} ({flight.visit.noun})" }

fn cover_end(until: Int) -> Text {
  Day.of(until).map(day => days.show(day)) else "after the year 9999"
}

pub fn cover(step: Str, until: Int) -> Text { "{step} cover only until {cover_end(until)}" }

// What a constraint asks, who asks it, and where the agent wrote it.
pub fn requirement(trip: Trip, constraint: Constraint) -> Text {
  asked = match constraint.cause {
    :wait(rule) | :expiry(rule) => "{rule.line.text} [{rule.line.place}]"
    :setting_off => "its steps have to be done before the pet sets off"
    :abroad => "the pet has to land before its appointment there"
    :cover(step, dose) => cover(step, dose.until)
  }

  "{visit(trip.flights[constraint.flight])}: {asked}"
}

// The title of a record or a doing, which may serve the tasks of several borders.
pub fn title(trip: Trip, tasks: [Task]) -> Text {
  step = tasks[0].step
  if tasks[0].role is not :first { return "{step.title}, booster" }
  if not step.is_per_border { return step.title }
  countries = tasks.flat_map(task => task.flights).map(flight => trip.flights[flight].name())
  "{step.title} for {countries.join(" and ")}"
}

// Says which records don't count, and why, in two lines for each.
pub fn rejections(trip: Trip, needs: Needs, rejected: [Rejection]) -> Text {
  var text = ""
  for it in rejected.sorted_by(it => (it.task, it.day)) {
    text.add("  Doesn't count: {title(trip, [needs.tasks[it.task]])}, {days.show(it.day)}\n")
    text.add("      {reason(trip, it)}\n")
  }

  text
}

fn reason(trip: Trip, rejected: Rejection) -> Text {
  :cover(step, dose) = rejected.constraint.cause else return requirement(trip, rejected.constraint)
  if rejected.recorded_until is some(own) and own != dose.until {
    return "{cover(step, own)}, or {cover_end(dose.until)} with boosters"
  }

  cover(step, dose.until)
}
