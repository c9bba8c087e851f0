// Draws trips that land in a country again. Each has to read just like the same trip with a country
// of its own for each landing, but for the names.
import random { Rng }
import ../helpers { answer_to }
import ./cover_model
import ./model { World }

const spellings = [["Åland", "ÅLAND", "åland"], ["New Zealand", "new zealand", "NEW ZEALAND"]]

// All that's printed, without the rules' line numbers.
fn printed(rules_text: Str, trip_text: Str) -> Text {
  answer = answer_to(rules_text, trip_text, 1)
  text = if answer.is_planned() {
    answer.calendar_text() + answer.checklist_text() + answer.delay_text()
  } else {
    answer.refusal_text()
  }

  text.lines().map(line => line.cut_text(" [rules:").0).join("\n")
}

// Returns how many of the landings are numbered.
fn expect_right_names(edit rng: Rng, drawn: World) -> Size {
  var world = copy drawn
  countries = world.legs.map(_ => rng.below(2))
  var rules_text = world.rules_text().lines()[..3].join("\n"), sections = Map<(Int, Bool), Size>()
  for at, country in countries {
    first = copy sections.get_or_insert((country, world.legs[at].stays), at)
    world.legs[at].demands = copy world.legs[first].demands
    if first < at { continue }
    leg = world.legs[at]
    rules_text.add("\n{if leg.stays { "enter" } else { "transit" }} {spellings[country][0]}")
    if leg.demands.is_empty() { rules_text.add("\nnothing required") }
    for demand in leg.demands { rules_text.add("\n{demand.line()}") }
  }

  var trip_text = world.trip_text(), expected = printed(world.rules_text(), trip_text)
  var names = Set<Text>()
  for at, country in countries {
    spelled = spellings[country][rng.below(3)]
    number = countries[..at + 1].count(it => it == country)
    name = if countries.count(it => it == country) == 1 {
      "{spelled}"
    } else {
      "{spelled} #{number}"
    }

    expect names.add(name)
    trip_text = trip_text.replace(" L{at}", " {spelled}")
    expected = expected.replace(" L{at}", " {name}")
  }

  expect printed(rules_text, trip_text) == expected
  names.keys().count(it => it.has('#'))
}

test "each landing goes by a name of its own, wherever a plan or a refusal names it" {
  set_time_limit(120s)
  seed = each(800..803)
  var rng = random.new(seed), numbered = 0
  for world in model.worlds(seed, [(:plain, 40), (:borders, 40), (:hops, 20)])
      + cover_model.worlds(seed, 40) {
    numbered += expect_right_names(edit rng, world)
  }

  expect numbered > 50
}

test "landings are numbered together if their sections would count as one country's" {
  text = printed(
    "transit México\nnothing required\nenter Mexico\nnothing required",
    """
      leave 2027-03-01 arrive 2027-03-01 transit México
      leave 2027-03-01 arrive 2027-03-01 enter Mexico
      pet Rex born 2020-01-01
      """,
  )
  expect text.contains("Fly to México #1 (transit)") and text.contains("Fly to Mexico #2 (entry)")
}
