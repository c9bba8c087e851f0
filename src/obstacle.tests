import ./helpers { trip_of }
import ./needs { expand }

const waits = """
  enter A
  exam at least 7 days before arrival
  rabies after chip
  titre at least 30 days after rabies
  rabies at most 365 days before arrival
  titre at least 90 days before arrival
  """

fn trip_on(date: Str, rules_text: Str, more: Str = "") -> Trip {
  trip_of(rules_text, "leave {date} arrive {date} enter A\npet Rex born 2020-01-01\n{more}")
}

fn obstacle_of(parsed: Trip) -> Obstacle { explain(parsed, expand(parsed), parsed.pets[0]) }

fn shift_of(parsed: Trip) -> Int? { postponement(parsed, expand(parsed)) }

// Each link's line in the rules, and the dates that it joins.
fn chain_of(parsed: Trip) -> List<Text> {
  obstacle_of(parsed).chain.map(link => {
    :wait(rule) | :expiry(rule) = link.constraint.cause else return "setting off"
    target = link.target_day.map(day => days.show(day)[4..] + "") else "none"
    "{rule.line.place.line}: {days.show(link.source_day)[4..]} {target}"
  })
}

test "the chain is the one that misses the trip by most" {
  parsed = trip_on("2027-01-10", waits)
  expect chain_of(parsed) == ["4: 2027-01-08 2027-02-07", "6: 2027-02-07 none"]
  expect shift_of(parsed) == 118
}

test "the chain goes back to a record that's out of order, or expired" {
  expect chain_of(trip_on("2027-04-01", waits, "done rabies 2026-06-01\ndone chip 2026-07-01"))
    == ["3: 2026-07-01 2027-01-08", "4: 2027-01-08 2027-02-07", "6: 2027-02-07 none"]
  expect chain_of(trip_on("2027-04-01", waits, "done rabies 2026-02-01\ndone chip 2026-01-01"))
    == ["5: 2027-04-01 2027-01-08", "4: 2027-01-08 2027-02-07", "6: 2027-02-07 none"]
}

test "a later departure has to suit every pet, though one's record expires meanwhile" {
  // Rex could go until 02-20 on his old records, but Fay isn't ready until 03-01.
  parsed = trip_on("2027-02-01", waits, """
    done chip 2026-01-01
    done rabies 2026-02-20
    done titre 2026-04-01
    pet Fay born 2020-01-01
    done chip 2026-01-01
    done rabies 2026-10-01
    done titre 2026-12-01
    """)
  expect shift_of(parsed) == 96
}

test "no departure helps if a step expires before its wait is over" {
  parsed = trip_on(
    "2027-06-01",
    "enter A\nexam at least 21 days before arrival\nexam at most 10 days before arrival",
  )
  expect chain_of(parsed) == ["3: 2027-06-01 2027-05-22", "2: 2027-05-22 none"]
  expect not obstacle_of(parsed).is_endless()
  expect shift_of(parsed) is none
}

test "a contradiction's chain is cut short" {
  found = obstacle_of(
    trip_on(
      "2027-06-01",
      "enter A\ntitre at least 30 days after rabies\ntitre at most 29 days after rabies",
    )
  )
  expect found.is_endless()
  expect found.chain.map(link => link.skipped > 0) == [false, false, true, false, false]
}

test "a provider that never reopens is the whole obstacle" {
  found = obstacle_of(trip_on("2027-06-01", waits, "closed vet 2027-01-01 to 2040-01-01"))
  expect found.is_endless() and found.start_day is none
}

test "the search stops at the end of the calendar" {
  expect shift_of(trip_on("9999-12-30", "enter A\nchip at most 9 days after birth")) is none
}
