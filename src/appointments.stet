// Turns the doings that share a day into appointments, in the order that they have to be kept.
import ./days { Day }
import ./doings { Doing }
import ./needs { Task }
import ./rules { Provider }

pub data Appointment { day: Day, provider: Provider, doings: List<Doing> }

// A provider has one appointment in a day, unless another's step has to come between two of theirs.
// Each doing has to be listed after those that it must follow. `tasks` has each pet's tasks.
pub fn arrange(tasks: [List<Task>], doings: [Doing]) -> List<Appointment> {
  var arranged = List<Appointment>()
  ordered = doings.sorted_by(doing => (doing.day, doing.pet))
  for day, same_day in ordered.group_by(doing => doing.day) {
    var waiting = copy same_day
    while waiting.first() is some(first) {
      provider = Provider.all.first_where(it => can_finish(tasks, waiting, it))
        else provider_of(tasks, first)
      (ready, rest) = split_ready(tasks, waiting, provider)
      arranged.push(Appointment { day, provider, doings: ready })
      waiting = rest
    }
  }

  arranged
}

fn provider_of(tasks: [List<Task>], doing: Doing) -> Provider {
  tasks[doing.pet][doing.tasks[0]].step.provider
}

// Whether the provider has something to do, and could do all of it now.
fn can_finish(tasks: [List<Task>], waiting: [Doing], provider: Provider) -> Bool {
  (ready, rest) = split_ready(tasks, waiting, provider)
  not ready.is_empty() and not rest.any(doing => provider_of(tasks, doing) == provider)
}

// Returns the doings that the provider can do without anyone else, and then the others.
fn split_ready(
  tasks: [List<Task>],
  waiting: [Doing],
  provider: Provider,
) -> (List<Doing>, List<Doing>) {
  var ready = List<Doing>(), rest = List<Doing>(), held = Set<(Size, Size)>()
  for doing in waiting {
    own = tasks[doing.pet]
    is_held = doing.tasks.any(task => own[task].after.any(it => held.has((doing.pet, it))))
    if provider_of(tasks, doing) == provider and not is_held {
      ready.push(doing)
    } else {
      rest.push(doing)
      for task in doing.tasks { held.add((doing.pet, task)) }
    }
  }

  (ready, rest)
}
