import ./rules { Step }
import ./windows { Window }

fn task(provider: Provider, take after: List<Size>) -> Task {
  Task { step: Step { name: "", title: "", provider, is_per_border: false }, after }
}

fn doing_of(day: Day, pet: Size, tasks: [Size]) -> Doing {
  Doing { day, pet, tasks, window: Window { first: day, last: day } }
}

fn arranged(tasks: [Task], doings: [(Day, Size, Size)]) -> List<Text> {
  each_pets = List.filled(2, copy tasks)
  arrange(each_pets, doings.map(((day, pet, index)) => doing_of(day, pet, [index]))).map(it => {
    "{it.day} {it.provider.name} {it.doings.map(doing => (doing.pet, doing.tasks[0]))}"
  })
}

test "one appointment serves several pets and steps" {
  expect arranged([task(:vet, []), task(:vet, [0])], [(9, 1, 1), (5, 1, 0), (5, 0, 0), (5, 0, 1)])
    == ["5 vet [(0, 0), (0, 1), (1, 0)]", "9 vet [(1, 1)]"]
}

test "a provider waits for the other if that saves a second visit" {
  tasks = [task(:vet, []), task(:owner, []), task(:vet, [1])]
  expect arranged(tasks, [(5, 0, 0), (5, 0, 1), (5, 0, 2)])
    == ["5 owner [(0, 1)]", "5 vet [(0, 0), (0, 2)]"]
}

test "a provider is visited twice if another's step has to come between" {
  tasks = [task(:vet, []), task(:authority, [0]), task(:vet, [1])]
  expect arranged(tasks, [(5, 0, 0), (5, 0, 1), (5, 0, 2)])
    == ["5 vet [(0, 0)]", "5 authority [(0, 1)]", "5 vet [(0, 2)]"]
}

test "a doing for several borders waits for what any of them needs" {
  tasks: List<Task> = [task(:owner, []), task(:vet, []), task(:vet, [0])]
  found = arrange([tasks], [doing_of(5, 0, [0]), doing_of(5, 0, [1, 2])])
  expect found.map(it => it.provider) == [:owner, :vet]
}

type Few = Int where 0 <= it <= 4

test "each doing is kept once, with its provider, after those that it follows" (
  providers: [Provider; 5],
  follows: List<(Few, Few)>,
) {
  var tasks = providers.map(provider => task(provider, []))
  for (a, b) in follows {
    if a != b { tasks[max(a, b)].after.push_unique(min(a, b)) }
  }

  var kept = List<Size>()
  for appointment in arrange([tasks], List.filled_by(5, i => doing_of(0, 0, [i]))) {
    for doing in appointment.doings {
      expect providers[doing.tasks[0]] == appointment.provider
      expect tasks[doing.tasks[0]].after.all(earlier => kept.has(earlier))
      kept.push(doing.tasks[0])
    }
  }

  expect kept.sorted() == [0, 1, 2, 3, 4]
}
