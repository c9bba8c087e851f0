// Writes the chains of requirements that prevent a trip.
import ./days { Day }
import ./needs { Event, Needs, flight_day }
import ./obstacle { Link, Obstacle }
import ./plan { Refusal }
import ./trip { Pet, Trip }
import ./wording

pub fn write(trip: Trip, needs: Needs, refusal: Refusal) -> Text {
  var text = "NO PLAN\n{summary(trip, refusal)}\n"
  for (index, found) in refusal.obstacles {
    pet = trip.pets[index]
    text.add("\nWhat prevents it for {pet.name}\n")
    text.add(wording.rejections(trip, needs, found.rejections))
    text.add(Narrator { trip, needs, pet, found }.chain())
  }

  text
}

fn summary(trip: Trip, refusal: Refusal) -> Text {
  match refusal.postponement {
    :works_after(shift) => {
      leaves = days.show(trip.flights[0].leaves + shift)
      "The trip is too soon. The first departure that works is {leaves}, "
        + "{wording.day_count(shift)} later."
    }
    :none_found =>
      "The trip can't be made, nor by putting it off for up to {obstacle.search_years} years."
    :not_tried => "The trip can't be made. Even with no flight to catch, the steps don't fit "
      + "by {days.show(obstacle.horizon(trip))}."
  }
}

type Narrator { trip: read Trip, needs: read Needs, pet: read Pet, found: read Obstacle }

fn Narrator.chain(self) -> Text {
  var text = "  1. {@opening(@found.start, @found.start_day)}\n"
  for index, link in @found.chain {
    if link.skipped > 0 {
      times = link.skipped.with_noun("more time", "more times")
      text.add("     These requirements push each other's dates {times}, until:\n")
    }

    text.add("  {index + 2}. {wording.requirement(@trip, link.constraint)}\n")
    if link.constraint.cause is :cover(_, dose) {
      last_dose = days.show(dose.day)
      text.add("     That's with a dose on {last_dose}, which no booster can follow in time.\n")
    }

    text.add("     {@consequence(link)}\n")
  }

  text
}

fn Narrator.opening(self, event: Event, start_day: Day?) -> Text {
  name = @name(event)
  day = start_day else return "There's no day on which {name} can be booked."
  if event is not :task(_) { return "The date of {name} is {days.show(day)}." }
  if @has_record(event, day) {
    return "The first record of {name} is from {days.show(day)}."
  }

  "The first day on which {name} can be booked is {days.show(day)}."
}

fn Narrator.consequence(self, link: Link) -> Text {
  target = link.constraint.target
  if link.constraint.cause is :cover(_, _) and link.target_day is none {
    return "So no day is left for {@name(target)}."
  }

  bound = link.bound()
  date = Day.of(bound).map(day => days.show(day)) else "the year 10000"
  so = "So {@name(target)} can't be before {date}"
  if @known_day(target) is some(known) {
    return "{so}, but it's on {days.show(known)}, {wording.day_count(bound - known)} too early."
  }

  day = link.target_day else return "{so}, and no day is left for it."
  if day == bound { return "{so}." }
  if @has_record(target, day) { return "{so}. Its next record is from {days.show(day)}." }
  "{so}. It can next be booked on {days.show(day)}."
}

fn Narrator.name(self, event: Event) -> Text {
  match event {
    :task(task) => @needs.tasks[task].step.name
    :birth => "the birth"
    :takeoff(flight) => "the departure for {@trip.flights[flight].name()}"
    :landing(flight) => "the arrival in {@trip.flights[flight].name()}"
  }
}

fn Narrator.known_day(self, event: Event) -> Day? {
  match event {
    :task(_) => none
    :birth => @pet.born
    :takeoff(_) | :landing(_) => flight_day(@trip, event)
  }
}

fn Narrator.has_record(self, event: Event, day: Day) -> Bool {
  @found.events[@needs.position(event)].settled.has(day)
}
