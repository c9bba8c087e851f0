import ./helpers { asking_nothing, day, trip_of }

const itinerary_text = """
  leave 2027-03-01 arrive 2027-03-02 transit A
  leave 2027-03-03 arrive 2027-03-04 enter B
  leave 2027-03-20 arrive 2027-03-20 enter C
  pet Rex born 2026-12-01
  """

// Each task's earliest and latest date.
fn windows(rules_text: Str, more: Str = "") -> List<Text> {
  parsed = trip_of(rules_text, "{itinerary_text}\n{more}")
  needs = expand(parsed)
  events = needs.network(parsed, parsed.pets[0])
  (some(first), some(last)) = (events.earliest(), events.latest()) else return []
  List.filled_by(needs.tasks.size, task => {
    "{needs.tasks[task].step.name} {days.show(first[task])[9..]} {days.show(last[task])[9..]}"
  })
}

test "tasks are in order, and only a step for each border is repeated" {
  needs = expand(
    trip_of(
      """
        transit A
        titre after rabies
        enter B
        worm after rabies
        enter C
        chip before rabies
        worm before arrival
        """,
      itinerary_text,
    )
  )
  expect needs.tasks.map(task => "{task.step.name} {task.flights} {task.after}")
    == ["chip [2] []", "rabies [0, 1, 2] [0]", "titre [0] [1]", "worm [1] [1]", "worm [2] []"]
}

test "a step for each border may come before another step, and again after it" {
  rules_text = "transit A\nnothing required\nenter B\nworm before exam\nenter C\nworm after exam"
  needs = expand(trip_of(rules_text, itinerary_text))
  expect needs.tasks.map(task => task.step.name) == ["worm", "exam", "worm"]
}

test "a step meets the rules of a transit country and the destination together" {
  expect windows(
    "transit A\nrabies at least 21 days before arrival\nenter C\nnothing required\n"
      + "enter B\nrabies at most 30 days before arrival"
  ) == ["rabies 02-02 02-09"]
}

test "what each point means" {
  expect windows(
    asking_nothing(["transit A", "enter C"]) + "enter B\nexam at most 5 days before departure"
  ) == ["exam 02-24 03-01"]
  expect windows(
    asking_nothing(["enter B", "enter C"]) + "transit A\nexam at most 5 days before exit"
  ) == ["exam 02-26 03-01"]
  expect windows(
    asking_nothing(["transit A", "enter B"]) + "enter C\nexam at most 5 days before exit"
  ) == ["exam 03-15 03-20"]
  expect windows(
    asking_nothing(["transit A", "enter B"]) + "enter C\nexam at least 12 weeks after birth"
  ) == ["exam 02-23 03-20"]
}

test "nothing is done on the way, or on a closed day" {
  rules_text =
    asking_nothing(["transit A", "enter B"]) + "enter C\nexam 2 to 18 days before arrival"
  expect windows(rules_text) == ["exam 03-04 03-18"]
  expect windows(rules_text, "closed vet thursday\nclosed vet 2027-03-05 to 2027-03-07")
    == ["exam 03-08 03-17"]
  expect windows(rules_text, "closed authority thursday") == ["exam 03-04 03-18"]
}

test "the last day at home is free, though the date line puts a later flight on it" {
  parsed = trip_of(
    asking_nothing(["enter A", "enter B"]) + "enter C\nexam at most 10 days before arrival",
    """
      leave 2027-03-10 arrive 2027-03-09 enter A
      leave 2027-03-09 arrive 2027-03-12 enter B
      leave 2027-03-20 arrive 2027-03-20 enter C
      pet Rex born 2026-12-01
      """,
  )
  expect expand(parsed).network(parsed, parsed.pets[0]).earliest()?.first() == day("2027-03-10")
}

test "a date spent in the air is free if the date line brings it back during a stay" {
  parsed = trip_of(
    asking_nothing(["enter A", "enter B"]) + "enter C\nexam at most 2 days before departure",
    """
      leave 2027-03-09 arrive 2027-03-11 enter A
      leave 2027-03-11 arrive 2027-03-10 enter B
      leave 2027-03-12 arrive 2027-03-14 enter C
      pet Rex born 2026-12-01
      """,
  )
  expect expand(parsed).network(parsed, parsed.pets[0]).earliest()?.first() == day("2027-03-10")
}

test "a step isn't planned on a date that the pet reaches after that of a step that follows it" {
  // An exam on 03-10 would be in B, and its stamp on 03-11 in A, before the flight to B.
  parsed = trip_of(
    asking_nothing(["enter A", "enter B"])
      + "enter C\nexam at most 2 days before departure\nstamp at least 1 day after exam",
    """
      leave 2027-03-09 arrive 2027-03-11 enter A
      leave 2027-03-11 arrive 2027-03-10 enter B
      leave 2027-03-12 arrive 2027-03-14 enter C
      pet Rex born 2026-12-01
      """,
  )
  expect expand(parsed).network(parsed, parsed.pets[0]).earliest()?.first() == day("2027-03-11")
}

test "steps that each have to follow the other are refused" {
  circle = "transit A\nchip after rabies\nenter B\nnothing required\nenter C\nrabies after chip"
  expect windows(circle) fails Mistake {
    message: "the rules put these steps in a circle, so none can be first: rabies, chip",
  }

  expect windows(
    asking_nothing(["transit A", "enter B"]) + "enter C\nchip after chip"
  ) fails Mistake { .. }
}
