import ./helpers { asking_nothing, trip_of }
import ./needs { expand }
import ./windows

const to_a = "leave 2027-06-01 arrive 2027-06-02 enter A"
const rex = "pet Rex born 2020-01-01"

// The dates of each pet's tasks.
fn suggested(rules_text: Str, trip_text: Str, wanted_delay: Size = 0) -> List<Text> {
  parsed = trip_of(rules_text, trip_text)
  needed = expand(parsed)
  outlooks = parsed.pets.map(pet => windows.narrow(parsed, needed, pet) else panic("it has a plan"))
  schedules(List.filled(outlooks.size, needed), outlooks, wanted_delay).map(schedule => {
    List
      .filled_by(needed.tasks.size, task => {
        "{needed.tasks[task].step.name} {days.show(schedule[task])[9..]}"
      })
      .join(", ")
  })
}

test "steps share the first day that suits them all" {
  rules_text = """
    enter A
    titre at least 30 days after rabies
    exam at most 10 days before arrival
    worm at most 5 days before arrival
    stamp at most 20 days before arrival
    """
  expect suggested(rules_text, "{to_a}\n{rex}")
    == ["rabies 01-08, titre 05-28, exam 05-28, worm 05-28, stamp 05-13"]
}

test "pets share appointments, unless one can't wait for the other" {
  rules_text = "enter A\nrabies at least 12 weeks after birth\ntitre 30 to 40 days after rabies"
  pets = "{to_a}\npet Pup born 2026-11-09\n{rex}"
  expect suggested(rules_text, pets) == ["rabies 02-01, titre 03-03", "rabies 02-01, titre 03-03"]
  expect suggested(rules_text, "{pets}\ndone rabies 2026-12-10")
    == ["rabies 02-01, titre 03-03", "rabies 12-10, titre 01-09"]
}

test "it leaves as much of the wanted delay as it can without using the day of the flight" {
  rules_text = "enter A\nexam at most 10 days before arrival"
  expect suggested(rules_text, "{to_a}\n{rex}", 3) == ["exam 05-26"]
  expect suggested(rules_text, "{to_a}\n{rex}", 99) == ["exam 05-31"]
  expect suggested("enter A\nexam at most 1 day before arrival", "{to_a}\n{rex}", 3)
    == ["exam 06-01"]
}

test "a date that the date line brings back doesn't pass for room for a delay" {
  // On 03-11 the exam would be in A, on the day that Rex lands there.
  trip_text = """
    leave 2027-03-09 arrive 2027-03-11 enter A
    leave 2027-03-11 arrive 2027-03-10 enter B
    leave 2027-03-12 arrive 2027-03-12 enter C
    pet Rex born 2027-01-01
    """
  rules_text = asking_nothing(["enter A", "enter B"]) + "enter C\nexam at least 69 days after birth"
  expect suggested(rules_text, trip_text, 0) == ["exam 03-11"]
  expect suggested(rules_text, trip_text, 1) == ["exam 03-12"]
}

test "a step for each border is done once if that serves both" {
  rules_text = """
    transit B
    worm at most 30 days before arrival
    exam 20 to 25 days before arrival
    stamp after exam
    enter A
    worm at most 5 days before arrival
    """
  expect suggested(rules_text, "leave 2027-05-31 arrive 2027-06-01 transit B\n{to_a}\n{rex}")
    == ["worm 05-28, worm 05-28, exam 05-07, stamp 05-07"]
}

test "of two records that could count, the later is used" {
  expect suggested(
    "enter A\nrabies at most 365 days before arrival",
    "{to_a}\n{rex}\ndone rabies 2026-07-01\ndone rabies 2026-09-01",
  ) == ["rabies 09-01"]
}

test "steps share a later day if the first that they could each have doesn't suit both" {
  // The chip has to wait until Wednesday, and the exam can only be on a Monday, with its stamp.
  rules_text = "enter A\nstamp at most 0 days after exam\nchip at least 2569 days after birth"
  closed = "closed authority tuesday wednesday thursday friday saturday sunday"
  expect suggested(rules_text, "{to_a}\n{rex}\n{closed}") == ["exam 01-18, stamp 01-18, chip 01-18"]
}

test "a step for each border is done once if only a later day serves both" {
  rules_text =
    "transit B\nstamp at most 0 days after worm\nenter A\nworm at least 2569 days after birth"
  trip_text = """
    leave 2027-05-31 arrive 2027-06-01 transit B
    {to_a}
    {rex}
    closed authority tuesday wednesday thursday friday saturday sunday
    """
  expect suggested(rules_text, trip_text) == ["worm 01-18, worm 01-18, stamp 01-18"]
}

test "a step that one border needs on the day of the flight isn't done before it too" {
  rules_text =
    "transit B\nworm at most 1 day before arrival\nenter A\nworm 1 to 5 days before arrival"
  expect suggested(rules_text, "leave 2027-05-31 arrive 2027-06-01 transit B\n{to_a}\n{rex}")
    == ["worm 05-31, worm 05-31"]
}

test "a step leaves the day of a flight once the one before it can share a doing" {
  // With a second worming on 01-13, the exam would be on the day that Rex flies on.
  trip_text = """
    leave 2027-01-11 arrive 2027-01-12 enter A
    leave 2027-01-14 arrive 2027-01-15 enter B
    closed vet 2027-01-08 to 2027-01-10
    {rex}
    """
  expect suggested(
    "enter A\nworm before arrival\nenter B\nexam at least 1 day after worm",
    trip_text,
  ) == ["worm 01-11, worm 01-11, exam 01-13"]
}

test "a step keeps off the day of the flight if it couldn't share the doing that's on it" {
  rules_text =
    "transit B\nworm before exam\nenter A\nworm after exam\nworm at most 2 days before arrival"
  expect suggested(rules_text, "leave 2027-05-31 arrive 2027-06-01 transit B\n{to_a}\n{rex}")
    == ["worm 01-08, exam 01-08, worm 05-31"]
}
