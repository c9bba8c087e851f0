// Draws trips whose countries each put the same steps in an order of their own, which the model's
// worlds never do, and looks at how often a pet is given each.
import graph
import random { Rng }
import ./doings { Doing }
import ./helpers { answer_to }
import ./needs { Task }

const border_steps = """
  step flea by vet at each border: Flea treatment
  step form by authority at each border: Form
  step photo by owner at each border: Photograph
  """

const step_names: [Str] = ["worm", "flea", "form", "photo", "exam"]

const trip_text = """
  leave 2027-02-01 arrive 2027-02-01 transit A
  leave 2027-02-01 arrive 2027-02-02 transit B
  leave 2027-02-02 arrive 2027-02-02 enter C
  leave 2027-02-05 arrive 2027-02-05 enter D
  pet Rex born 2020-01-01
  """

fn random_rules(edit rng: Rng) -> Text {
  var text = "{border_steps}\n"
  for heading in ["transit A", "transit B", "enter C", "enter D"] {
    text.add("{heading}\n")
    names = rng.sample(step_names, 1 + rng.below(4))
    for at, name in names {
      text.add("{name} at most {9 + rng.below(9)} days before arrival\n")
      if at > 0 and rng.chance(0.7) {
        text.add(
          "{name} at least {rng.below(2) * rng.below(2)} days after {names[rng.below(at)]}\n"
        )
      }
    }
  }

  text
}

// The positions of the doings that this one has to follow directly.
fn followed(tasks: [Task], listed: [Doing], at: Int) -> List<Int> {
  earlier = listed[at].tasks.flat_map(task => tasks[task].after)
  List
    .filled_by(listed.size, it => Int(it))
    .filter(it => { listed[it].tasks.any(task => earlier.has(task)) })
}

test "a step is only done twice in a day if another has to come between" {
  var rng = random.new(each(0..4)), repeats = 0
  for _ in 0..100 {
    made = answer_to(random_rules(edit rng), trip_text).plan()
    tasks = made.pets[0].needs.tasks
    listed = made.appointments.flat_map(it => it.doings)
    for at, second in listed {
      before = graph.reachable([Int(at)], it => followed(tasks, listed, it))
      for earlier, first in listed[..at] {
        is_same_step = tasks[first.tasks[0]].step == tasks[second.tasks[0]].step
        if is_same_step and first.day == second.day {
          expect before.has(earlier)
          repeats += 1
        }
      }
    }
  }

  expect repeats > 0
}
