// Reads back what's printed for one of the model's worlds, as its owner or its vet would. A line
// that it doesn't know fails the test.
import time
import ./model { Listed, Slot, When, World }

// A record or a doing. `borders` has the legs that its title names.
pub data Item {
  dog: Size,
  step: Size,
  borders: List<Size>,
  when: When,
  place: Text = "",
  window: (Int, Int)? = none,
  is_booster: Bool = false,
  is_booked: Bool = false,  // Whether its line is marked.
}

// Returns the positions of the world's slots that the item serves.
pub fn Item.slots(self, world: World) -> List<Size> {
  slots: List<Slot> = if @borders.is_empty() {
    [(@step, none)]
  } else {
    @borders.map(leg => model.slot(@step, leg))
  }

  slots.map(slot => world.slots().find(slot) else panic("nobody asks for {@step}"))
}

// A record that doesn't count, and the requirement that's given as the reason.
pub data Rejected { item: Item, reason: Text }

// A doing of the calendar, and the number of flights that are listed above it.
pub data Visit { item: Item, provider: Text, flights_above: Size }

pub data Calendar {
  done: List<Item> = [],
  rejected: List<Rejected> = [],
  unused: List<Item> = [],
  visits: List<Visit> = [],
  flights: List<Text> = [],
}

// Each item has the rules that are listed below it.
pub data Checklist {
  items: List<(Item, List<Text>)> = [],
  rejected: List<Rejected> = [],
  unused: List<Item> = [],
}

const weekdays: [Str] = ["Fri", "Sat", "Sun", "Mon", "Tue", "Wed", "Thu"]
const mark = " (booked)"
const date_size = "Fri 2027-01-08".size

pub fn shown(day: Int) -> Text { "{weekdays[day.floor_mod(7)]} {model.date(day)}" }

// Reads the date that the text begins with.
pub fn day_at(text: Str) -> Int {
  date = time.Date.parse(text[4..date_size]) else panic("no date begins {text}")
  day = Int(date.day_number()) - model.date(0).day_number()
  expect text[..date_size] == shown(day)
  day
}

pub fn split(text: Str, separator: Str) -> (Text, Text) {
  (before, some(after)) = text.cut_text(separator) else panic("{text} lacks {separator}")
  (before, after)
}

pub fn number(text: Str) -> Size { Size(text.to_int() else panic("{text} isn't a number")) }

// Reads a title such as "A", "A, booster" or "C for L0 and L2".
fn item(dog: Size, title: Str, day: Int, is_past: Bool) -> Item {
  step = model.step_names.find(title[..1].lower_ascii()) else panic("{title} isn't a step")
  borders = title.words().filter_map(word => number(try word.strip_prefix("L")))
  Item { dog, step, borders, when: When { day, is_past }, is_booster: title.contains(", booster") }
}

// Reads a title and a date, as in "A, Fri 2027-01-08".
pub fn record(dog: Size, text: Str) -> Item {
  (title, some(date)) = text.cut_last_text(", ") else panic("{text} lacks a date")
  item(dog, title, day_at(date), is_past: true)
}

fn window(line: Str) -> (Int, Int) {
  (day_at(split(line, "earliest ").1), day_at(split(line, ", latest ").1))
}

// Returns each line below the report's heading, with the details that are indented under it.
fn paragraphs(text: Str) -> List<(Text, List<Text>)> {
  var found = List<(Text, List<Text>)>()
  for line in text.lines()[2..] {
    if line.strip_prefix("      ") is some(detail) {
      found[found.size - 1].1.push(detail)
    } else if not line.is_empty() {
      found.push((line, []))
    }
  }

  found
}

pub fn calendar(text: Str) -> Calendar {
  var found = Calendar {}, heading = ""
  for (line, details) in paragraphs(text) {
    if line.contains("  Fly to ") {
      found.flights.push(line)
    } else if not line.starts_with(" ") {
      heading = line  // As in "Dog 0 so far" or "Fri 2027-01-08  Vet, at home".
    } else if line.strip_prefix("  Done: ") is some(rest) {
      found.done.push(record(number(heading[4..5]), rest))
    } else if line.strip_prefix("  Doesn't count: ") is some(rest) {
      found.rejected.push(Rejected {
        item: record(number(heading[4..5]), rest),
        reason: details[0],
      })
    } else if line.strip_prefix("  Booking not used: ") is some(rest) {
      found.unused.push(record(number(heading[4..5]), rest))
    } else {
      (dog, title) = split(line.trim_prefix("  Dog "), ": ")
      (provider, place) = split(split(heading, "  ").1, ", ")
      doing = Item {
        ..item(number(dog), title, day_at(heading), is_past: false),
        place,
        window: window(details[0]),
        is_booked: line.ends_with(mark),
      }

      found.visits.push(Visit { item: doing, provider, flights_above: found.flights.size })
    }
  }

  found
}

// Returns the records that count, and then the doings.
pub fn Calendar.items(self) -> List<Item> { @done + @visits.map(it => it.item) }

pub fn Calendar.items_of(self, dog: Size) -> List<Item> { @items().filter(it => it.dog == dog) }

pub fn Calendar.listed(self, dog: Size) -> Listed {
  @visits.filter(it => it.item.dog == dog).map(it => (it.item.step, it.item.when.day))
}

pub fn checklist(text: Str) -> Checklist {
  var found = Checklist {}, dog: Size = 0
  for (line, details) in paragraphs(text) {
    if line.strip_prefix("Dog ") is some(rest) {
      dog = number(split(rest, ", born ").0)
    } else if line.strip_prefix("  Doesn't count: ") is some(rest) {
      found.rejected.push(Rejected { item: record(dog, rest), reason: details[0] })
    } else if line.strip_prefix("  Booking not used: ") is some(rest) {
      found.unused.push(record(dog, rest))
    } else if line.strip_prefix("  [x] ") is some(rest) {
      found.items.push((item(dog, split(rest, "  ").1, day_at(rest), is_past: true), details))
    } else if line.strip_prefix("  [ ] ") is some(rest) {
      (title, place) = split(split(rest.trim_suffix(mark), "  ").1, "), ")
      doing = Item {
        ..item(dog, title, day_at(rest), is_past: false),
        place,
        window: window(details[0]),
        is_booked: line.ends_with(mark),
      }

      found.items.push((doing, details[1..]))
    } else {
      expect line == "  Nothing is needed from the vet."
    }
  }

  found
}

// Returns none if any delay can be absorbed.
pub fn delay(text: Str) -> Int? {
  amount = split(text, "The plan can absorb ").1
  if amount.starts_with("any delay.") { return none }
  if amount.starts_with("no delay.") { return 0 }
  number(split(split(amount, "a delay of up to ").1, " day").0)
}

// Returns each requirement that the report of the delay names for a dog.
pub fn culprits(text: Str, dog: Size) -> List<Text> {
  text.lines().filter_map(line => copy try line.strip_prefix("  For Dog {dog}, "))
}
