// Makes each small slip that an agent could make in one pair of files. It has to be refused, or
// else leave every requirement, flight, pet, record and booking where it was.
import unicode
import ./helpers { trip_of }
import ./source
import ./trip { Trip }

// The trip visits every section. The countries differ by more than one slip.
const rules_text = """
  enter or transit Finland
  rabies after chip
  rabies at least 12 weeks after birth
  worm 1 to 5 days before arrival
  transit New Zealand
  chip before exit
  transit Chad
  nothing required
  enter New Zealand
  exam at most 10 days before departure
  stamp after exam
  """

const trip_text = """
  leave 2027-03-01 arrive 2027-03-02 transit New Zealand
  leave 2027-03-02 arrive 2027-03-03 transit Chad
  leave 2027-03-03 arrive 2027-03-04 enter Finland
  leave 2027-03-20 arrive 2027-03-21 enter New Zealand
  closed vet sunday
  pet Fay born 2021-01-01
  booked rabies 2027-02-01
  pet Rex born 2020-01-01
  done chip 2026-05-01
  done rabies 2026-06-01
  closed authority 2027-02-01 to 2027-02-14
  pet Mr Bones born 2022-01-01
  """

const stray_words =
  "step enter transit or before after at to days 7 chip arrival leave pet born done closed x"
    + " nothing required booked"

// A line's new words, and the next line's. Lines keep their numbers, unless one is split.
data Slip { words: List<Text>, next: List<Text>? = none }

fn slips_in(words: [Text], next: [Text]) -> List<Slip> {
  var slips: List<Slip> = [Slip { words: words + next, next: [] }]
  for at in 0..=words.size {
    (before, rest) = (words[..at], words[at..])
    for stray in stray_words.words() {
      slips.push(Slip { words: before + [copy stray] + rest })
      if rest.size > 0 {
        slips.push(Slip { words: before + [copy stray] + rest[1..] })
      }
    }

    if rest is [word, ..] {
      for typed in ["", word.upper_ascii(), "{word}:", "{word[1..]}", "{word} {word}"] {
        slips.push(Slip { words: before + [typed] + rest[1..] })
      }
    }

    if rest is [first, second, ..] {
      for typed in ["{second} {first}", "{first}{second}", "{first}\n{second}"] {
        slips.push(Slip { words: before + [typed] + rest[2..] })
      }
    }
  }

  slips
}

// Returns each text that one slip in the line at this position would give.
fn mistyped(text: Str, at: Size) -> List<Text> {
  lines: List<List<Text>> = (text + "\n\n").lines().map(line => line.words().map(it => copy it))
  slips_in(lines[at], lines[at + 1]).map(slip => {
    var changed = copy lines
    changed[at] = slip.words
    if slip.next is some(next) { changed[at + 1] = next }
    changed.map(words => words.join(" ")).join("\n")
  })
}

// What no slip may change. One can still turn a rule into another, such as with a wrong number.
fn outline(trip: Trip) -> Text {
  required = trip.flights.map(flight => flight.rules.map(rule => rule.line.place.line))
  pets = trip.pets.map(pet => (pet.records.size, pet.bookings.size))
  "rules {required}, pets {pets}, {trip.closures.size} closed"
}

const meant = "rules [[6], [], [2, 3, 4], [10, 11]], pets [(0, 1), (2, 0), (0, 0)], 2 closed"

test "a slip in the rules is refused, or leaves each rule under its country" {
  for text in mistyped(rules_text, each(0..11)) {
    parsed = trip_of(text, trip_text) catch _ { continue }
    expect "{text}{outline(parsed)}" == "{text}{meant}"
  }
}

test "a slip in the trip is refused, or leaves each flight, pet, record and booking in place" {
  // To stay in a country, and not just pass through it, is another good trip.
  stopover = trip_text.replace("transit New", "enter New")
  for text in mistyped(trip_text, each(0..12)).filter(it => it.trim() != stopover) {
    parsed = trip_of(rules_text, text) catch _ { continue }

    // `booked` in place of `done` is good input too, though no plan can use a date that's past.
    is_rebooked = text.contains("booked chip 2026") or text.contains("booked rabies 2026")
    expected = if is_rebooked { meant.replace("(2, 0)", "(1, 1)") } else { copy meant }
    expect "{text}{outline(parsed)}" == "{text}{expected}"
  }
}

// Returns the ways to write a name that a reader would take for the same one.
fn lookalikes(name: Str) -> List<Text> {
  unseen = List
    .filled_by(0x10000, code => Char.of(u32(code)))
    .filter_map(it => it)
    .filter(it => unicode.is_default_ignorable(it))
  var found = List<Text>()
  for mark in unseen + " .,-–'’()\u{301}".char_list() {
    for (at, _) in unicode.char_indices(name) { found.push("{name[..at]}{mark}{name[at..]}") }

    found.push("{name}{mark}")
  }

  for (from, to) in [("ô", "o"), ("'", "’"), ("'", ""), ("-", " "), (" ", "")] {
    found.push(name.replace(from, to))
  }

  found
}

test "a country's second section is refused, whatever the marks and spaces in its name" {
  name = each("Peru", "Côte d'Ivoire", "Guinea-Bissau")
  for other in lookalikes(name) {
    expect trip_of(
      "enter {name}\nnothing required\nenter {other}\nchip before arrival",
      "leave 2027-03-01 arrive 2027-03-01 enter {name}\npet Rex born 2020-01-01",
    ) fails source.Mistake { .. }
  }
}
