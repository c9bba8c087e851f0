import ./appointments { Appointment }
import ./doings { Doing }
import ./helpers { asking_nothing, day, trip_of }
import ./needs { expand }
import ./plan { PetPlan }
import ./windows { Window }

const rules_text = """
  transit A
  rabies after chip
  rabies at least 21 days before arrival
  enter B
  nothing required
  enter C
  exam at most 20 days before arrival
  """

const trip_text = """
  leave 2027-03-01 arrive 2027-03-02 transit A
  leave 2027-03-03 arrive 2027-03-04 enter B
  leave 2027-03-20 arrive 2027-03-20 enter C
  pet Rex born 2020-01-01
  done chip 2026-05-01
  done rabies 2026-04-01
  done rabies 2027-01-08
  closed vet sunday 2027-03-10
  """

fn done(date: Str) -> Entry { Entry { day: day(date), window: none } }

fn planned(date: Str) -> Entry {
  Entry { day: day(date), window: Window { first: day(date), last: day(date) } }
}

fn doing(on: Day, tasks: [Size]) -> Doing {
  Doing { day: on, pet: 0, tasks, window: Window { first: on, last: on } }
}

fn vet_visit(on: Day, tasks: [Size]) -> Appointment {
  Appointment { day: on, provider: :vet, doings: tasks.map(task => doing(on, [task])) }
}

fn accepts_with(entries: [Entry], appointments: [Appointment]) -> Bool {
  parsed = trip_of(rules_text, trip_text)
  pet = PetPlan { needs: expand(parsed), entries, rejections: [], margin: none }
  passes(parsed, expand(parsed).tasks, Plan { pets: [pet], appointments })
}

// Each step that's still to be done gets an appointment of its own.
fn accepts(chip: Entry, rabies: Entry, exam: Entry) -> Bool {
  entries = [chip, rabies, exam]
  var visits = List<Appointment>()
  for task, entry in entries {
    if entry.window is not none { visits.push(vet_visit(entry.day, [task])) }
  }

  accepts_with(entries, visits)
}

test "good plans pass" {
  expect accepts(
    done("2026-05-01"),
    each(done("2027-01-08"), planned("2027-02-09")),
    planned(each("2027-03-01", "2027-03-04", "2027-03-20")),
  )
}

test "a wait that's a day short, or a record that's out of order or made up, doesn't pass" {
  rabies =
    each(planned("2027-02-10"), done("2026-04-01"), done("2026-06-01"), planned("2027-01-07"))
  expect not accepts(done("2026-05-01"), rabies, planned("2027-03-01"))
  expect not accepts(planned("2027-01-08"), done("2027-01-08"), planned("2027-03-01"))
}

test "a date that has expired, is closed, is on the way or is too late doesn't pass" {
  exam = planned(each("2027-02-27", "2027-02-28", "2027-03-10", "2027-03-03", "2027-03-22"))
  expect not accepts(done("2026-05-01"), done("2027-01-08"), exam)
}

test "good dates only pass with appointments that keep them" {
  entries = [planned("2027-02-01"), planned("2027-02-01"), planned("2027-03-01")]
  first = day("2027-02-01")
  exam = vet_visit(day("2027-03-01"), [2])
  expect accepts_with(entries, [vet_visit(first, [0, 1]), exam])

  wrong = each(
    vet_visit(first, [0]),
    vet_visit(first, [1, 0]),
    vet_visit(first, [0, 1, 1]),
    vet_visit(first, [0, 1, 3]),
    Appointment { ..vet_visit(first, [0, 1]), day: first + 1 },
    Appointment { ..vet_visit(first, [0, 1]), provider: :owner },
    vet_visit(first + 1, [0, 1]),
    Appointment { ..vet_visit(first + 1, [0, 1]), day: first },
    Appointment { day: first, provider: :vet, doings: [doing(first, [0, 1])] },
  )
  expect not accepts_with(entries, [wrong, exam])
}

test "an appointment for a step that's done doesn't pass" {
  entries = [done("2026-05-01"), done("2027-01-08"), planned("2027-03-01")]
  expect not accepts_with(entries, [vet_visit(entries[1].day, [1]), vet_visit(entries[2].day, [2])])
}

test "dates in order don't pass if the date line puts their places out of order" {
  parsed = trip_of(asking_nothing(["enter A", "enter B"]) + "enter C\nrabies after chip", """
    leave 2027-03-09 arrive 2027-03-11 enter A
    leave 2027-03-11 arrive 2027-03-10 enter B
    leave 2027-03-12 arrive 2027-03-14 enter C
    pet Rex born 2026-12-01
    """)
  (second, is_in_order) = each(("2027-03-11", false), ("2027-03-12", true))
  pet = PetPlan {
    needs: expand(parsed),
    entries: [planned("2027-03-10"), planned(second)],
    rejections: [],
    margin: none,
  }

  visits = [vet_visit(day("2027-03-10"), [0]), vet_visit(day(second), [1])]
  expect passes(parsed, expand(parsed).tasks, Plan { pets: [pet], appointments: visits })
    == is_in_order
}

// Whether Rex passes with this first dose and boosters. His cover runs out on 2027-03-01.
fn accepts_doses(first: Entry, boosters: [Str], rule: Str = "jab before arrival") -> Bool {
  parsed = trip_of(
    "enter A\n{rule}\nenter B\njab before arrival",
    """
      leave 2027-06-01 arrive 2027-06-02 enter A
      leave 2028-05-31 arrive 2028-06-01 enter B
      pet Rex born 2020-01-01
      done jab 2024-01-01
      done jab 2025-06-01
      done jab 2026-03-01
      """,
  )

  // This has tasks for the first dose, the last record and two boosters.
  needs = expand(parsed).with_boosters(parsed, parsed.pets[0], [none])
  entries = [first, done("2026-03-01")] + boosters.map(date => planned(date))
  visits = [2, 3].map(task => vet_visit(entries[task].day, [Size(task)]))
  pet = PetPlan { needs, entries, rejections: [], margin: none }
  passes(parsed, expand(parsed).tasks, Plan { pets: [pet], appointments: visits })
}

test "cover has to be unbroken from the first dose to the last border" {
  good = done(each("2025-06-01", "2026-03-01"))
  expect accepts_doses(good, ["2027-03-01", "2027-06-02"])
  expect accepts_doses(good, ["2027-01-08", "2028-01-08"])
  expect not accepts_doses(done("2024-01-01"), ["2027-03-01", "2027-06-02"])
  expect not accepts_doses(good, ["2027-03-02", "2027-06-02"])
  expect not accepts_doses(good, ["2027-01-08", "2028-01-09"])
  expect not accepts_doses(good, ["2027-03-01", "2027-06-01"])
}

test "a maximum counts from the latest dose before setting off, and a minimum from the first" {
  (first, boosters) = (done("2025-06-01"), ["2027-03-01", "2027-06-02"])
  expect accepts_doses(first, boosters, "jab at most 93 days before arrival")
  expect not accepts_doses(first, boosters, "jab at most 92 days before arrival")
  expect accepts_doses(first, boosters, "jab at least 731 days before arrival")
  expect not accepts_doses(first, boosters, "jab at least 732 days before arrival")
}

// Whether a good plan, with the exam on 2027-03-01, passes if it says this of these bookings.
fn accepts_kept(lines: Str, kept: [Size?]) -> Bool {
  parsed = trip_of(rules_text, "{trip_text}\n{lines}")
  entries = [done("2026-05-01"), done("2027-01-08"), planned("2027-03-01")]
  pet = PetPlan { needs: expand(parsed), entries, rejections: [], margin: none, kept }
  visits = [vet_visit(day("2027-03-01"), [2])]
  passes(parsed, expand(parsed).tasks, Plan { pets: [pet], appointments: visits })
}

test "a booking has to be unused, or kept by its own step on its own day" {
  expect accepts_kept("booked chip 2027-02-01\nbooked exam 2027-03-01", [none, 2])
  expect not accepts_kept("booked exam 2027-03-01", [])
  expect not accepts_kept("booked exam 2027-03-01", [3])
  expect not accepts_kept("booked exam 2027-03-04", [2])
  expect not accepts_kept("booked chip 2027-03-01", [2])
  expect not accepts_kept("booked rabies 2027-01-08", [1])
  expect not accepts_kept("", [2])
}
