import ./helpers { answer_to }

fn stated_delay(rules_text: Str, trip_text: Str) -> Int? {
  answer_to(rules_text, trip_text).plan().delay()
}

// Rex's worming for A is as old as it can be. B's is on 05-05, and so is his examination.
const two_borders = """
  leave 2027-05-06 arrive 2027-05-06 transit A
  leave 2027-05-07 arrive 2027-05-07 enter B
  pet Rex born 2020-01-01
  booked worm 2027-05-01
  booked exam 2027-05-05
  """

const for_a = "transit A\nworm 1 to 5 days before arrival"

test "a doing only stands in if it's in the right order within its day" {
  (order, days) = each(("before", 4), ("after", 0))
  rules = "{for_a}\nexam after worm\nenter B\nworm at most 0 days {order} exam"
  expect stated_delay(rules, two_borders) == days
}

test "of two doings in a day, one has to be in the right order for every rule" {
  // On 05-05, Rex has a worming, the examination, a form and another worming, in that order.
  trip_text = """
    leave 2027-05-06 arrive 2027-05-06 transit A
    leave 2027-05-06 arrive 2027-05-06 transit B
    leave 2027-05-06 arrive 2027-05-06 enter C
    pet Rex born 2020-01-01
    booked worm 2027-05-01
    booked exam 2027-05-05
    booked form 2027-04-21
    """
  rules = """
    step form by authority at each border: Form
    transit B
    worm at most 0 days before exam
    form at most 0 days after exam
    enter C
    worm at most 0 days after form
    form after exam
    {for_a}
    exam after worm
    """
  expect stated_delay(rules, trip_text) == 4
  expect stated_delay("{rules}\nworm at most 10 days after form", trip_text) == 0
}

test "a doing abroad never stands in for a border that comes before it" {
  // A day late, Rex would leave home on 05-07, and be wormed that day after landing in A.
  rules = "enter A\nworm at most 5 days before arrival\nenter B\nworm at most 2 days before arrival"
  trip_text = """
    leave 2027-05-06 arrive 2027-05-06 enter A
    leave 2027-05-09 arrive 2027-05-09 enter B
    pet Rex born 2020-01-01
    booked worm 2027-05-01
    """
  made = answer_to(rules, trip_text).plan()
  expect made.pets[0].margin?.constraint.flight == 0 and made.delay() == 0
}

test "a planned booster stands in as the first dose, but gives no more cover for that" {
  // The second worming is too long after the record, but not after the booster.
  rules = """
    transit A
    worm 1 to 5 days before arrival
    worm at most 365 days after jab
    enter B
    worm at most 0 days before exam
    jab before arrival
    """
  trip_text = "{two_borders}\ndone jab 2026-05-01"
  expect stated_delay(rules, trip_text) == 4
  expect stated_delay(rules, "{trip_text} until 2028-01-01") == 0
  expect stated_delay(
    "{rules}\njab at most 8 days before arrival",
    "{trip_text}\nbooked jab 2027-05-01",
  ) == 2
}

test "a doing on a date that's out of turn doesn't stand in for a step that another must follow" {
  // Rex lands in A on 01-15, and only then reaches 01-14 in B, where he's wormed for D. That would
  // otherwise take over from C's worming on 01-10, which is as old as it can be.
  trip_text = """
    leave 2027-01-12 arrive 2027-01-15 enter A
    leave 2027-01-15 arrive 2027-01-14 enter B
    leave 2027-01-15 arrive 2027-01-16 enter C
    leave 2027-01-17 arrive 2027-01-17 enter D
    pet Rex born 2020-01-01
    """
  rules = """
    enter A
    nothing required
    enter B
    nothing required
    enter C
    exam 2 to 3 days before arrival
    exam after worm
    worm 2 to 5 days before departure
    enter D
    worm at most 3 days before arrival
    """
  made = answer_to(rules, trip_text).plan()
  some(margin) = made.pets[0].margin else panic("the worming expires")
  expect margin.days == 0
  expect margin.constraint.cause is :expiry(rule)
    and rule.line.text == "worm 2 to 5 days before departure"
}
