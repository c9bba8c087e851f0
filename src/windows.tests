import ./helpers { trip_of }
import ./needs { expand }

const rules_text = """
  enter A
  rabies after chip
  titre at least 30 days after rabies
  rabies at most 365 days before arrival
  titre at least 90 days before arrival
  """

// Each task's window, and then each record that doesn't count, with the line that says so.
fn outlook(records: Str, arrival: Str = "2027-07-01") -> List<Text> {
  parsed = trip_of(
    rules_text,
    "leave {arrival} arrive {arrival} enter A\npet Rex born 2020-01-01\n{records}",
  )
  needed = expand(parsed)
  found = narrow(parsed, needed, parsed.pets[0]) else return []
  var lines = List<Text>()
  for task, window in found.windows {
    dates = window.map(it => "{days.show(it.first)[9..]} {days.show(it.last)[9..]}") else "done"
    lines.push("{needed.tasks[task].step.name} {dates}")
  }

  for rejection in found.rejections {
    :wait(rule) | :expiry(rule) = rejection.constraint.cause else panic("only a rule rejects")
    lines.push("not {days.show(rejection.day)[4..]}: {rule.line.text}")
  }

  lines
}

test "with nothing done, waits pass along the whole chain" {
  expect outlook("") == ["chip 01-08 03-03", "rabies 01-08 03-03", "titre 02-07 04-02"]
}

test "the trip may be on the first day that the waits allow, and no sooner" {
  expect outlook("", "2027-05-08")
    == ["chip 01-08 01-08", "rabies 01-08 01-08", "titre 02-07 02-07"]
  expect outlook("", "2027-05-07").is_empty()
}

test "steps that were done in order count, even on the same day" {
  expect outlook("done rabies 2026-12-20\ndone chip 2026-12-20")
    == ["chip done", "rabies done", "titre 01-19 04-02"]
}

test "a step that was done out of order doesn't count, and nor does what was built on it" {
  expect outlook("done rabies 2026-08-01\ndone chip 2026-08-02\ndone titre 2026-10-01") == [
    "chip done",
    "rabies 01-08 03-03",
    "titre 02-07 04-02",
    "not 2026-08-01: rabies after chip",
    "not 2026-10-01: titre at least 30 days after rabies",
  ]
}

test "a later record counts in place of one that was out of order" {
  expect outlook("done rabies 2026-09-01\ndone rabies 2026-08-01\ndone chip 2026-08-02")
    == ["chip done", "rabies done", "titre 01-08 04-02", "not 2026-08-01: rabies after chip"]
}

test "a step done today doesn't count if the one before it is still to do today" {
  expect outlook("done rabies 2027-01-08") == [
    "chip 01-08 03-03",
    "rabies 01-08 03-03",
    "titre 02-07 04-02",
    "not 2027-01-08: rabies after chip",
  ]

  expect outlook("done rabies 2027-01-08\ndone chip 2027-01-08")
    == ["chip done", "rabies done", "titre 02-07 04-02"]
}

test "a record counts until the day that it expires" {
  expect outlook("done chip 2020-02-02\ndone rabies 2026-07-01")[1] == "rabies done"
  expect outlook("done chip 2020-02-02\ndone rabies 2026-06-30") == [
    "chip done",
    "rabies 01-08 03-03",
    "titre 02-07 04-02",
    "not 2026-06-30: rabies at most 365 days before arrival",
  ]
}
