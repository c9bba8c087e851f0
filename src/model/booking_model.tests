// Adds bookings to the model, by sifting every plan. It's written from the owner's rules, and
// shares nothing with the program.
import random
import ./model { Dates, Dog, World }
import ./printout { Calendar, Checklist, Item }

// Books some of each dog's steps, in any order, on days from yesterday until the trip is over.
pub fn with_bookings(seed: Int, worlds: [World]) -> List<World> {
  var rng = random.new(seed), found = copy worlds
  for edit world in found {
    for edit dog in world.dogs {
      for step in rng.sample([Size(0), 1, 2], 1 + rng.below(3)) {
        leg = world.legs[rng.below(world.legs.size)]
        dog.bookings.push((step, rng.between(-1, max(leg.leaves, 0) + 1)))
      }
    }
  }

  found
}

// Returns the slot of the first border that still needs the step.
pub fn next_slot(world: World, dates: Dates, step: Size) -> Size? {
  for at, slot in world.slots() {
    if slot.0 == step and not dates[at].is_past { return at }
  }

  none
}

// Leaves the plans that keep each booking which fits with those above it. `next_day` gives the day
// of a step's next doing in a plan.
pub fn sift<P: Copy>(dog: Dog, plans: [P], next_day: fn(P, Size) -> Int?) -> List<P> {
  var left = copy plans
  for (step, day) in dog.bookings {
    keeping = left.filter(it => next_day(it, step) == day)
    if not keeping.is_empty() { left = keeping }
  }

  left
}

// Returns the item for the dog's next doing of a step: its first dose, or its first border's.
fn next_item(items: [Item], dog: Size, step: Size) -> Item? {
  own = items.filter(it => it.dog == dog and it.step == step and not it.when.is_past)
  copy try own.min_by(it => (it.borders.min() else 0, it.when.day))
}

fn expect_right_list(world: World, items: [Item], unused: [Item], is_wanted: fn(Size) -> Bool) {
  var marked = List<Item>(), listed = List<(Size, Size, Int)>()
  for index, dog in world.dogs {
    for (step, day) in dog.bookings.filter(it => is_wanted(it.0)) {
      if next_item(items, index, step) is some(next) and next.when.day == day {
        marked.push(next)
      } else {
        listed.push((index, step, day))
      }
    }
  }

  expect items.filter(it => it.is_booked).sorted_by(it => (it.dog, it.step))
    == marked.sorted_by(it => (it.dog, it.step))
  expect unused.map(it => (it.dog, it.step, it.when.day)) == listed
  expect unused.all(it => it.borders.is_empty() and not it.is_booster)
}

// Each booking is marked on its own date or listed as not used, and nothing else is either.
pub fn expect_right_marks(world: World, calendar: Calendar, checklist: Checklist) {
  expect_right_list(world, calendar.visits.map(it => it.item), calendar.unused, _ => true)
  expect_right_list(
    world,
    checklist.items.map(it => it.0),
    checklist.unused,
    step => world.doers[step] is :vet,
  )
}
