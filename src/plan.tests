import ./helpers { answer_to, day }

const rules_text = """
  enter A
  rabies 21 to 365 days before arrival
  exam at most 10 days before arrival
  """

const pets = """
  pet Rex born 2020-01-01
  done rabies 2026-02-02
  pet Fay born 2020-01-01
  """

fn outcome(date: Str, more_rules: Str = "") -> Outcome {
  answer_to("{rules_text}\n{more_rules}", "leave {date} arrive {date} enter A\n{pets}", 3).outcome
}

test "a plan absorbs only the delay that its tightest pet can" {
  :planned(made) = outcome("2027-02-01") else panic("there's time")
  expect made.delay() == 1
  expect made.appointments.map(it => (it.day, it.doings.size))
    == [(day("2027-01-08"), 1), (day("2027-01-23"), 2)]
}

test "a refusal names only the pets that aren't ready" {
  :refused(refused) = outcome("2027-01-20") else panic("it's too soon")
  expect refused.obstacles.map(it => it.0) == [1]
  expect refused.postponement == :works_after(9)
}

test "no later departure is tried if the rules contradict each other" {
  :refused(refused) = outcome(
    "2027-06-01",
    "exam at least 2 days after rabies\nexam at most 1 day after rabies",
  ) else panic("it's impossible")
  expect refused.postponement == :not_tried
}
