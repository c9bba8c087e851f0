// Finds the records and doings that could stand in for each of a pet's tasks, under a delay.
import ./choices { Choices }
import ./days { Day }
import ./doings { Doing }
import ./itinerary
import ./needs { Needs }
import ./network { Condition, Network }
import ./trip { Record }

// A record or a doing, as a day that a task could have. Every record has turn 0, and the doings
// follow in their order.
data StandIn { step: Text, day: Day, turn: Size = 0, flights_taken: Size = 0 }

// Returns a network that has the schedule's events, and no limits yet. Each task may move to a
// later record or doing of its step. `doings` has the pet's own, in the order that they're kept.
pub fn network(needs: Needs, records: [Record], doings: [Doing], schedule: [Day]) -> Network {
  candidates = records.map(it => StandIn { step: it.step, day: it.day })
    + List.filled_by(doings.size, at => {
      Doing { day, tasks, .. } = doings[at]
      flights_taken = itinerary.flights_taken(needs.journeys, day)
      StandIn { step: needs.tasks[tasks[0]].step.name, day, turn: at + 1, flights_taken }
    })

  // Boosters are listed last, and no rule names them.
  named = needs.tasks[..needs.tasks.partition_point(it => it.role is :first)]
  planned = Set.of(doings.flat_map(it => it.tasks))
  followed = Set.of(named.flat_map(it => it.after))
  out_of_turn = itinerary.dates_out_of_turn(needs.journeys)
  options = List.filled_by(named.size, task => {
    candidates.filter(it => {
      // A delay never calls for an earlier one.
      is_too_early = it.day < schedule[task] or it.turn == 0 and planned.has(task)
      is_out_of_turn =
        it.turn > 0 and followed.has(task) and out_of_turn.any(span => span.has(it.day))
      it.step == named[task].step.name
        and it.flights_taken <= named[task].flights[0]
        and not is_too_early
        and not is_out_of_turn
    })
  })

  var found = Network { events: schedule.map(day => choices.only(day)), limits: [] }
  for task, own in options {
    found.events[task] = Choices { settled: own.map(it => it.day) }
    for day, same_day in own.group_by(it => it.day) {
      found.conditions.append(put_off(needs, options, task, day, same_day[0].turn))
    }
  }

  found
}

// Dates alone can't show the order within a day. So this takes a task's first turn on a day, and
// puts off to a later day each task that has to follow it and has no turn left.
fn put_off(
  needs: Needs,
  options: [List<StandIn>],
  source: Size,
  day: Day,
  turn: Size,
) -> List<Condition> {
  var turns = Map.of_pairs([(source, turn)]), conditions = List<Condition>()
  for target in source + 1..options.size {
    least = needs.tasks[target].after.filter_map(it => copy try turns.get(it)).max() else continue
    if options[target].first_where(it => it.day == day and it.turn >= least) is some(next) {
      turns[target] = next.turn
    } else {
      conditions.push(Condition { source, after: day - 1, target, not_before: day + 1 })
    }
  }

  conditions
}
