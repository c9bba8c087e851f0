import random { Rng }
import ./helpers { answer_to }

const two_borders = """
  leave 2027-01-11 arrive 2027-01-11 enter A
  leave 2027-01-12 arrive 2027-01-12 enter B
  pet Rex born 2020-01-01
  """

test "the window of a doing for two borders ends on a day that can serve both" {
  // For A it could be on Friday or Saturday, and for B on Friday, Monday or Tuesday.
  rules = "enter A\nexam 2 to 3 days after worm\nenter B\nworm 0 to 0 days after stamp"
  expect answer_to(rules, "{two_borders}\nclosed authority saturday sunday")
    .calendar_text()
    .contains("Worming for A and B\n      earliest Fri 2027-01-08, latest Fri 2027-01-08\n")
}

test "a doing for two borders isn't split between two visits on one day" {
  rules = """
    step form by authority: Form
    enter A
    worm before form
    enter B
    worm after stamp
    """
  pets = "{two_borders}\ndone stamp 2027-01-01\npet Fay born 2020-01-01"
  expect answer_to(rules, pets).calendar_text().count("Fay: Worming") == 1
}

test "a treatment isn't given twice in a visit because two countries order other steps differently" {
  rules = """
    step flea by vet at each border: Flea treatment
    step form by vet at each border: Form
    enter A
    flea before arrival
    worm before form
    enter B
    flea before arrival
    worm after form
    """
  text = answer_to(rules, two_borders).calendar_text()
  expect text.count("Rex: Flea treatment") == 1
  expect text.count("Rex: Worming") + text.count("Rex: Form") == 3
}

// The rest of this file draws trips whose countries each put the same steps in an order of their
// own, which the model's worlds never do, and looks at how often a pet is given each.

const border_steps = """
  step flea by vet at each border: Flea treatment
  step form by authority at each border: Form
  step photo by owner at each border: Photograph
  """

const step_names: [Str] = ["worm", "flea", "form", "photo", "exam"]

const trip_text = """
  leave 2027-02-01 arrive 2027-02-01 transit A
  leave 2027-02-01 arrive 2027-02-02 transit B
  leave 2027-02-02 arrive 2027-02-02 enter C
  leave 2027-02-05 arrive 2027-02-05 enter D
  pet Rex born 2020-01-01
  """

fn random_rules(edit rng: Rng) -> Text {
  var text = "{border_steps}\n"
  for heading in ["transit A", "transit B", "enter C", "enter D"] {
    text.add("{heading}\n")
    names = rng.sample(step_names, 1 + rng.below(4))
    for at, name in names {
      text.add("{name} at most {9 + rng.below(9)} days before arrival\n")
      if at > 0 and rng.chance(0.7) {
        text.add(
          "{name} at least {rng.below(2) * rng.below(2)} days after {names[rng.below(at)]}\n"
        )
      }
    }
  }

  text
}

// The positions of the doings that this one has to follow directly.
fn followed(tasks: [Task], listed: [Doing], at: Int) -> List<Int> {
  earlier = listed[at].tasks.flat_map(task => tasks[task].after)
  List
    .filled_by(listed.size, it => Int(it))
    .filter(it => { listed[it].tasks.any(task => earlier.has(task)) })
}

test "a step is only done twice in a day if another has to come between" {
  var rng = random.new(each(0..4)), repeats = 0
  for _ in 0..100 {
    made = answer_to(random_rules(edit rng), trip_text).plan()
    tasks = made.pets[0].needs.tasks
    listed = made.appointments.flat_map(it => it.doings)
    for at, second in listed {
      before = graph.reachable([Int(at)], it => followed(tasks, listed, it))
      for earlier, first in listed[..at] {
        is_same_step = tasks[first.tasks[0]].step == tasks[second.tasks[0]].step
        if is_same_step and first.day == second.day {
          expect before.has(earlier)
          repeats += 1
        }
      }
    }
  }

  expect repeats > 0
}
