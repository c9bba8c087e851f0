import ./helpers { day, trip_of }
import ./needs { expand }
import ./plan { PetPlan }
import ./windows { Window }

const rules_text = """
  transit A
  rabies after chip
  rabies at least 21 days before arrival
  enter B
  enter C
  exam at most 20 days before arrival
  """

const trip_text = """
  leave 2027-03-01 arrive 2027-03-02 transit A
  leave 2027-03-03 arrive 2027-03-04 enter B
  leave 2027-03-20 arrive 2027-03-20 enter C
  pet Rex born 2020-01-01
  done chip 2026-05-01
  done rabies 2026-04-01
  done rabies 2027-01-08
  closed vet sunday 2027-03-10
  """

fn done(date: Str) -> Entry { Entry { day: day(date), window: none } }

fn booked(date: Str) -> Entry {
  Entry { day: day(date), window: Window { first: day(date), last: day(date) } }
}

fn accepts(chip: Entry, rabies: Entry, exam: Entry) -> Bool {
  parsed = trip_of(rules_text, trip_text)
  pet = PetPlan { entries: [chip, rabies, exam], rejections: [], margin: none }
  passes(parsed, expand(parsed).tasks, Plan { pets: [pet], appointments: [] })
}

test "good plans pass" {
  expect accepts(
    done("2026-05-01"),
    each(done("2027-01-08"), booked("2027-02-09")),
    booked(each("2027-03-01", "2027-03-04", "2027-03-20")),
  )
}

test "a wait that's a day short, or a record that's out of order or made up, doesn't pass" {
  rabies = each(booked("2027-02-10"), done("2026-04-01"), done("2026-06-01"), booked("2027-01-07"))
  expect not accepts(done("2026-05-01"), rabies, booked("2027-03-01"))
  expect not accepts(booked("2027-01-08"), done("2027-01-08"), booked("2027-03-01"))
}

test "a date that has expired, is closed, is on the way or is too late doesn't pass" {
  exam = booked(each("2027-02-27", "2027-02-28", "2027-03-10", "2027-03-03", "2027-03-22"))
  expect not accepts(done("2026-05-01"), done("2027-01-08"), exam)
}
