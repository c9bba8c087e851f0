import ./rules { Step }

fn task(provider: Provider, take after: List<Size>) -> Task {
  Task { step: Step { name: "", title: "", provider, is_per_border: false }, after }
}

fn booking_of(day: Day, pet: Size, tasks: [Size]) -> Booking {
  Booking { day, pet, tasks, window: Window { first: day, last: day } }
}

fn arranged(tasks: [Task], bookings: [(Day, Size, Size)]) -> List<Text> {
  each_pets = List.filled(2, copy tasks)
  arrange(each_pets, bookings.map(((day, pet, index)) => booking_of(day, pet, [index]))).map(it => {
    "{it.day} {it.provider.name} {it.bookings.map(booking => (booking.pet, booking.tasks[0]))}"
  })
}

test "one appointment serves several pets and steps" {
  expect arranged([task(:vet, []), task(:vet, [0])], [(9, 1, 1), (5, 1, 0), (5, 0, 0), (5, 0, 1)])
    == ["5 vet [(0, 0), (0, 1), (1, 0)]", "9 vet [(1, 1)]"]
}

test "a provider waits for the other if that saves a second visit" {
  tasks = [task(:vet, []), task(:owner, []), task(:vet, [1])]
  expect arranged(tasks, [(5, 0, 0), (5, 0, 1), (5, 0, 2)])
    == ["5 owner [(0, 1)]", "5 vet [(0, 0), (0, 2)]"]
}

test "a provider is visited twice if another's step has to come between" {
  tasks = [task(:vet, []), task(:authority, [0]), task(:vet, [1])]
  expect arranged(tasks, [(5, 0, 0), (5, 0, 1), (5, 0, 2)])
    == ["5 vet [(0, 0)]", "5 authority [(0, 1)]", "5 vet [(0, 2)]"]
}

test "a booking for several borders waits for what any of them needs" {
  tasks: List<Task> = [task(:owner, []), task(:vet, []), task(:vet, [0])]
  found = arrange([tasks], [booking_of(5, 0, [0]), booking_of(5, 0, [1, 2])])
  expect found.map(it => it.provider) == [:owner, :vet]
}

type Few = Int where 0 <= it <= 4

test "each booking is kept once, with its provider, after those that it follows" (
  providers: [Provider; 5],
  follows: List<(Few, Few)>,
) {
  var tasks = providers.map(provider => task(provider, []))
  for (a, b) in follows {
    if a != b { tasks[max(a, b)].after.push_unique(min(a, b)) }
  }

  var kept = List<Size>()
  for appointment in arrange([tasks], List.filled_by(5, i => booking_of(0, 0, [i]))) {
    for booking in appointment.bookings {
      expect providers[booking.tasks[0]] == appointment.provider
      expect tasks[booking.tasks[0]].after.all(earlier => kept.has(earlier))
      kept.push(booking.tasks[0])
    }
  }

  expect kept.sorted() == [0, 1, 2, 3, 4]
}
