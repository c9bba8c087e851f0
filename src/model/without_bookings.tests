// Compares the answer for each small trip with the answer for the same trip without its bookings.
import ./answers { answer_in }
import ./booking_model
import ./cover_model
import ./model

test "bookings change no window, record, booster or refusal, and unused ones change no date" {
  set_time_limit(120s)
  seed = each(700..704)
  worlds = model.worlds(seed, [(:plain, 100), (:borders, 100), (:hops, 50)])
    + cover_model.worlds(seed, 200)
  var moved = 0, unused = 0, refused = 0
  for index, world in booking_model.with_bookings(seed, worlds) {
    (with_bookings, without) = (answer_in(world, 2), answer_in(worlds[index], 2))
    (:planned(made), :planned(free)) = (with_bookings.outcome, without.outcome) else {
      expect with_bookings.refusal_text() == without.refusal_text()
      refused += 1
      continue
    }

    for at, pet in made.pets {
      expect pet.needs == free.pets[at].needs and pet.rejections == free.pets[at].rejections
      expect pet.entries.map(it => it.window) == free.pets[at].entries.map(it => it.window)
    }

    if made.pets.all(pet => pet.kept.all(it => it is none)) {
      expect made.appointments == free.appointments and made.delay() == free.delay()
      unused += 1
    } else if made.appointments != free.appointments {
      moved += 1
    }
  }

  expect moved > 30 and unused > 30 and refused > 30
}
