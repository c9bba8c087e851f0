// What the command makes of bare headings, and of `nothing required`.
import server/scenarios
import ./runner { mistake, petdates, planned }

const rabies_step = "step rabies by vet: Rabies vaccination\n"
const rabies_rule = "  rabies 21 to 365 days before arrival\n"

fn trip_to(country: Str, date: Str) -> Text {
  "leave {date} arrive {date} enter {country}\npet Rex born 2023-04-02\n"
}

const bare_france = "France has no rules; list them under this heading, or write `nothing required`"

test "a bare heading is refused, whether or not the trip uses it" with scenarios {
  for trip in [trip_to("France", "2027-01-15"), trip_to("Germany", "2027-03-01")] {
    expect petdates(
      trip,
      "{rabies_step}enter France\nenter Germany\n{rabies_rule}",
      "--today 2027-01-08",
    ) == mistake("rules.txt:2: {bare_france}")
  }
}

test "comments, steps and the next file don't fill a section" with scenarios {
  expect petdates(
    trip_to("Germany", "2027-03-01"),
    "enter Germany\n{rabies_rule}transit France\n  # to be looked up\n\n{rabies_step}",
    "--today 2027-01-08",
    more_rules: "enter Spain\n{rabies_rule}",
  ) == mistake("rules.txt:3: {bare_france}")
}

test "a country that says `nothing required` adds no steps" with scenarios {
  trip = """
    leave 2027-03-01 arrive 2027-03-01 transit France
    leave 2027-03-01 arrive 2027-03-02 enter Germany
    leave 2027-03-09 arrive 2027-03-09 enter France
    pet Rex born 2023-04-02
    """
  both = "{rabies_step}enter or transit France\n  nothing   required\nenter Germany\n{rabies_rule}"
  calendar = """
    OWNER'S CALENDAR, as of Fri 2027-01-08
    Each window is as wide as the rules allow. Moving a step within it may move others too.

    Fri 2027-01-08  Vet, at home
      Rex: Rabies vaccination
          earliest Fri 2027-01-08, latest Tue 2027-02-09

    Mon 2027-03-01  Fly to France #1 (transit), arriving Mon 2027-03-01

    Mon 2027-03-01  Fly to Germany (entry), arriving Tue 2027-03-02

    Tue 2027-03-09  Fly to France #2 (entry), arriving Tue 2027-03-09
    """
  expect petdates(trip, both, "--today 2027-01-08 --only calendar") == planned(calendar)

  entry = "{rabies_step}enter France\nnothing required\nenter Germany\n{rabies_rule}"
  checklist = """
    VET'S CHECKLIST, as of Fri 2027-01-08
    Each window is as wide as the rules allow. Moving a step within it may move others too.

    Rex, born Sun 2023-04-02
      Nothing is needed from the vet.
    """
  expect petdates(trip_to("France", "2027-01-15"), entry, "--today 2027-01-08 --only checklist")
    == planned(checklist)
}

test "`nothing required` beside a rule, or above a file's first heading, is refused"
    with scenarios {
  trip = trip_to("France", "2027-03-01")
  france = "{rabies_step}enter France\n"
  beside_rule = "`nothing required` can't be in a section that has a rule"
  expect petdates(trip, "{france}  nothing required\n{rabies_rule}", "--today 2027-01-08")
    == mistake("rules.txt:3: {beside_rule}")
  expect petdates(trip, "{france}{rabies_rule}  nothing required\n", "--today 2027-01-08")
    == mistake("rules.txt:4: {beside_rule}")
  expect petdates(
    trip,
    "{france}{rabies_rule}",
    "--today 2027-01-08",
    more_rules: "nothing required\nenter Spain\n{rabies_rule}",
  ) == mistake("more.txt:1: expected `step …`, `enter COUNTRY` or `transit COUNTRY`")
}
