import ./helpers { asking_nothing, trip_of }
import ./needs { expand }

const to_a = "leave 2027-06-01 arrive 2027-06-02 enter A"
const rex = "pet Rex born 2020-01-01"

// Says which task keeps each of the first pet's bookings, and what days that task has left.
fn kept_by(rules_text: Str, trip_text: Str) -> List<Text> {
  parsed = trip_of(rules_text, trip_text)
  pet = parsed.pets[0]
  shared = expand(parsed)
  first = windows.narrow(parsed, shared, pet) else panic("it has a plan")
  own = shared.with_boosters(parsed, pet, first.windows.map(it => it?.last))
  var outlook = windows.narrow(parsed, own, pet) else panic("it has a plan")
  kept = keep(edit outlook, own.tasks, pet.bookings)
  (some(earliest), some(latest)) =
    (outlook.network.earliest(), outlook.network.latest()) else panic("a schedule is left")
  kept.map(found => {
    task = found else return "not used"
    expect earliest[task] == latest[task]
    "task {task} on {days.show(earliest[task])[9..]}"
  })
}

const blood_test =
  "enter A\ntitre 30 to 40 days after rabies\ntitre at least 60 days before arrival"

test "a booking is kept on any day of its window, and on none outside it" {
  (date, expected) = each(
    ("02-06", "not used"),
    ("02-07", "task 1 on 02-07"),
    ("04-03", "task 1 on 04-03"),
    ("04-04", "not used"),
  )
  expect kept_by(blood_test, "{to_a}\n{rex}\nbooked titre 2027-{date}") == [expected]
}

test "a booking isn't kept in the past, on a closed day, on the way or after the trip" {
  trip_text = """
    leave 2027-03-01 arrive 2027-03-03 enter B
    {to_a}
    closed vet sunday 2027-02-02
    {rex}
    booked exam
    """
  rules_text = asking_nothing(["enter B"]) + "enter A\nexam before arrival"
  date = each("0000-01-01", "2027-01-07", "2027-01-10", "2027-02-02", "2027-03-02", "9999-12-31")
  expect kept_by(rules_text, "{trip_text} {date}") == ["not used"]

  good = each("01-08", "03-01", "03-03", "06-01")
  expect kept_by(rules_text, "{trip_text} 2027-{good}") == ["task 0 on {good}"]
}

test "a booking isn't used for a step that's done, or that the trip doesn't need" {
  pet = "{rex}\ndone rabies 2027-01-08\nbooked rabies 2027-01-08\nbooked exam 2027-02-01"
  expect kept_by(blood_test, "{to_a}\n{pet}") == ["not used", "not used"]
}

test "of two bookings that clash, the one above is kept" {
  (rabies, titre) = ("booked rabies 2027-02-01", "booked titre 2027-02-15")
  expect kept_by(blood_test, "{to_a}\n{rex}\n{rabies}\n{titre}") == ["task 0 on 02-01", "not used"]
  expect kept_by(blood_test, "{to_a}\n{rex}\n{titre}\n{rabies}") == ["task 1 on 02-15", "not used"]
}

test "a booking that isn't used doesn't get in the way of the next" {
  expect kept_by(blood_test, "{to_a}\n{rex}\nbooked rabies 2027-05-01\nbooked titre 2027-02-15")
    == ["not used", "task 1 on 02-15"]
}

test "a booking is for the next dose, and never costs a lapse or another booster" {
  rules_text = "enter A\njab before arrival"
  far = "leave 2028-06-01 arrive 2028-06-02 enter A\n{rex}"
  expect kept_by(rules_text, "{far}\nbooked jab 2027-06-03") == ["task 0 on 06-03"]
  expect kept_by(rules_text, "{far}\nbooked jab 2027-06-02") == ["not used"]

  // The tasks are the first dose, the last record and two boosters.
  covered = "{far}\ndone jab 2026-03-01"
  expect kept_by(rules_text, "{covered}\nbooked jab 2027-03-01") == ["task 2 on 03-01"]
  expect kept_by(rules_text, "{covered}\nbooked jab {each("2027-03-02", "2027-12-01")}")
    == ["not used"]
}

test "a booking is for the first border that needs the step, even if it suits a later one" {
  rules_text = "enter B\nworm 1 to 5 days before arrival\nenter A\nworm 1 to 5 days before arrival"
  trip_text = "leave 2027-01-11 arrive 2027-01-11 enter B\n{to_a}\n{rex}\nbooked worm 2027-05-30"
  expect kept_by(rules_text, trip_text) == ["not used"]
  expect kept_by(rules_text, "{trip_text}\ndone worm 2027-01-08") == ["task 1 on 05-30"]
}

test "the first border's task is found when it's listed after a later border's" {
  rules_text = """
    enter B
    worm after exam
    exam after chip
    enter A
    worm before chip
    """
  trip_text = "leave 2027-03-01 arrive 2027-03-01 enter B\n{to_a}\n{rex}\nbooked worm 2027-02-01"
  expect expand(trip_of(rules_text, trip_text)).tasks[3].flights == [0]
  expect kept_by(rules_text, trip_text) == ["task 3 on 02-01"]
}
