// Draws trips whose countries each put the same steps in an order of their own, which the model's
// worlds never do, and looks at how often a pet is given each.
import graph
import random { Rng }
import ./doings { Doing }
import ./helpers { trip_of }
import ./needs { Task, expand }
import ./plan

const border_steps = """
  step flea by vet at each border: Flea treatment
  step form by authority at each border: Form
  step photo by owner at each border: Photograph
  """

const step_names: [Str] = ["worm", "flea", "form", "photo", "exam"]

const trip_text = """
  leave 2027-02-01 arrive 2027-02-01 transit A
  leave 2027-02-01 arrive 2027-02-02 transit B
  leave 2027-02-02 arrive 2027-02-02 enter C
  leave 2027-02-05 arrive 2027-02-05 enter D
  pet Rex born 2020-01-01
  """

fn random_rules(edit rng: Rng) -> Text {
  var text = "{border_steps}\n"
  for heading in ["transit A", "transit B", "enter C", "enter D"] {
    text.add("{heading}\n")
    names = rng.sample(step_names, 1 + rng.below(4))
    for at, name in names {
      text.add("{name} at most {9 + rng.below(9)} days before arrival\n")
      if at > 0 and rng.chance(0.7) {
        text.add(
          "{name} at least {rng.below(2) * rng.below(2)} days after {names[rng.below(at)]}\n"
        )
      }
    }
  }

  text
}

// The positions of the doings that this one has to follow directly.
fn followed(tasks: [Task], doings: [Doing], at: Int) -> List<Int> {
  earlier = doings[at].tasks.flat_map(task => tasks[task].after)
  List
    .filled_by(doings.size, it => Int(it))
    .filter(it => { doings[it].tasks.any(task => earlier.has(task)) })
}

test "a step is only done twice in a day if another has to come between" {
  var rng = random.new(each(0..4)), repeats = 0
  for _ in 0..100 {
    parsed = trip_of(random_rules(edit rng), trip_text)
    needed = expand(parsed)
    :planned(made) = plan.make(parsed, needed, 0) else panic("there's time for every order")
    doings = made.appointments.flat_map(it => it.doings)
    for at, second in doings {
      before = graph.reachable([Int(at)], it => followed(needed.tasks, doings, it))
      for earlier, first in doings[..at] {
        is_same_step = needed.tasks[first.tasks[0]].step == needed.tasks[second.tasks[0]].step
        if is_same_step and first.day == second.day {
          expect before.has(earlier)
          repeats += 1
        }
      }
    }
  }

  expect repeats > 0
}
