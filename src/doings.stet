// Groups a pet's tasks by the record or the doing that gives them their date. One of those serves
// several tasks if a step `at each border` has the same date for several borders.
import graph
import ./days { Day }
import ./needs { Task }
import ./windows { Outlook, Window }

// One time that the plan has a step done for a pet. Its window is the one in which it can serve all
// of its tasks.
pub data Doing { day: Day, pet: Size, tasks: List<Size>, window: Window }

// A record that counts, and the tasks that it serves.
pub data Counted { day: Day, tasks: List<Size> }

// Returns a pet's doings from first to last, each after those that it must follow.
pub fn planned(pet: Size, tasks: [Task], outlook: Outlook, schedule: [Day]) -> List<Doing> {
  grouped(tasks, schedule, task => outlook.windows[task] is not none).map(served => {
    window = if served is [only] { outlook.windows[only] } else { outlook.shared_window(served) }
    Doing {
      day: schedule[served[0]],
      pet,
      tasks: served,
      window: window else panic("the tasks share the suggested day"),
    }
  })
}

// Returns the records that count, from first to last. Of a step that lasts, that's the first dose.
pub fn counted(tasks: [Task], outlook: Outlook, schedule: [Day]) -> List<Counted> {
  grouped(tasks, schedule, task => outlook.windows[task] is none)
    .filter(served => tasks[served[0]].role is :first)
    .map(served => Counted { day: schedule[served[0]], tasks: served })
}

fn grouped(tasks: [Task], schedule: [Day], is_wanted: fn(Size) -> Bool) -> List<List<Size>> {
  List
    .filled_by(tasks.size, task => Size(task))
    .filter(task => is_wanted(task))
    .sorted_by(task => schedule[task])
    .chunks_by(task => schedule[task])
    .flat_map(same_day => grouped_within_day(tasks, same_day))
}

// `follows` has the positions of the day's other groups that have to come before it.
data Group { step: Text, tasks: List<Size> = [], follows: List<Int> = [] }

// A task joins the first group of its step, unless it has to follow that one by way of other steps.
fn grouped_within_day(tasks: [Task], same_day: [Size]) -> List<List<Size>> {
  var groups = List<Group>(), group_of = Map<Size, Int>()
  for task in same_day {
    step = tasks[task].step.name
    follows = tasks[task].after.filter_map(it => copy try group_of.get(it))
    before = graph.reachable(follows, it => copy groups[it].follows)
    var at = 0
    while at < groups.size and (groups[at].step != step or before.has(at)) { at += 1 }

    if at == groups.size { groups.push(Group { step }) }
    groups[at].tasks.push(task)
    for earlier in follows { groups[at].follows.push_unique(earlier) }

    group_of[task] = at
  }

  order = graph.Graph
      .of(groups, (edges, group) => edges.add_all(group.follows))
      .reverse_toposort() catch _ {
    panic("no task joins a group that it has to follow")
  }

  order.map(at => copy groups[at].tasks)
}
