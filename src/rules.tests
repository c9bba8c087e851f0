const steps = "step chip by vet: Microchip\nstep form by owner at each border: Form: page 1\n"

fn book(text: Str) -> Rulebook {
  parse([File { name: "a", text }, File { name: "steps", text: steps }])
}

fn rule(text: Str) -> (Point, Point, Int, Int?) {
  some([found]) = book("enter X\n{text}").rules_for(:enter, "X") else panic("there's one rule")
  (found.earlier, found.later, found.min_days, found.max_days)
}

fn mistake(text: Str) -> Text {
  _ = book(text) catch e { return e.message }
  "accepted"
}

test "a step has a provider and a title, and may be repeated word for word" {
  expect book(steps).steps.values() == [
    Step { name: "chip", title: "Microchip", provider: :vet, is_per_border: false },
    Step { name: "form", title: "Form: page 1", provider: :owner, is_per_border: true },
  ]
}

test "each form of rule" {
  expect rule("form after chip") == (:step("chip"), :step("form"), 0, none)
  expect rule("form at most 1 day before chip") == (:step("form"), :step("chip"), 0, 1)
  expect rule("chip at least 12 weeks after birth") == (:birth, :step("chip"), 84, none)
  expect rule("chip 1 to 5 days before arrival") == (:step("chip"), :arrival, 1, 5)
  expect rule("chip 2 to 2 weeks before departure") == (:step("chip"), :departure, 14, 14)
  expect rule("chip before exit") == (:step("chip"), :exit, 0, none)
}

test "entry and transit have their own rules, unless a heading names both" {
  parsed = book(
    "enter New Zealand\nchip before exit\ntransit Peru\nnothing required\n"
      + "enter or transit Chad\nchip before exit\nform before exit"
  )
  expect parsed.rules_for(:enter, "new zealand")?.size == 1
  expect parsed.rules_for(:transit, "New Zealand") is none
  expect parsed.rules_for(:transit, "Peru")?.size == 0
  expect parsed.rules_for(each(Visit.all), "Chad")?.size == 2
}

test "a section ends with its file" {
  files = [
    File { name: "a", text: "{steps}enter X\nform before exit" },
    File { name: "b", text: "chip before exit" },
  ]
  expect parse(files) fails source.Mistake {
    message: "b:1: expected `step …`, `enter COUNTRY` or `transit COUNTRY`",
  }
}

test "mistakes in steps and headings" {
  expect mistake("step chip by owner: Microchip")
    == "steps:1: the step `chip` was already declared differently"
  expect mistake(each("step x by vett: X", "step x by vet", "step x by vet each border: X"))
    == "a:1: expected `step NAME by vet|authority|owner [at each border]: TITLE`"
  expect mistake("step birth by vet: X") == "a:1: `birth` can't be the name of a step"
  expect mistake("step #1 by vet: X") == "a:1: `#1` can't be the name of a step"
  expect mistake("transit X\nenter or transit x")
    == "a:2: these requirements of x were already given"
}

test "a mistyped line doesn't begin a section that hides the rules below it" {
  (line, word) = each(
    ("transit form before arrival", "before"),
    ("enter form After chip", "after"),
    ("transit or enter X", "enter"),
    ("enter and transit X", "transit"),
    ("enter X:", "x:"),
    ("enter X # from May", "#"),
  )
  expect mistake("enter X\n{line}\nchip before exit")
    == "a:2: `{word}` can't be part of a country's name"
}

test "a no-break space doesn't make another country" {
  expect mistake("enter New Zealand\nenter New\u{a0}Zealand\nchip before exit")
    == "a:2: these requirements of New Zealand were already given"
}

test "mistakes in rules" {
  expect mistake(each("enter X\nchp after form", "enter X\nform before chp"))
    == "a:2: no step is named `chp`"
  expect mistake("enter X\nchip after arrival") == "a:2: a step can't be required after arrival"
  expect mistake("enter X\nchip 5 to 1 days before exit") == "a:2: 5 is more than 1"
  expect mistake("enter X\nchip 21 days before exit")
    == "a:2: expected `at least N days`, `at most N days` or `N to M days`"
  expect mistake("enter X\nchip at least 3 months before exit")
    == "a:2: expected days or weeks, not `months`"
  expect mistake(each("enter X\nchip", "enter X\nchip near exit"))
    == "a:2: expected a rule, such as `rabies at least 21 days before arrival`"

  number = each("-1", "1.5", "600000", "9223372036854775807", "99999999999999999999")
  expect mistake("enter X\nchip at most {number} weeks before exit")
    == "a:2: `{number} weeks` isn't a whole number of days that fits in the calendar"
}

test "a character that can't be seen doesn't make another country" {
  expect mistake("enter Finland\nenter Finland\u{200b}\nchip before exit")
    == "a:2: these requirements of Finland\u{200b} were already given"
}

test "`nothing required` gives a section with no rules, for each visit that its heading names" {
  parsed = book("enter or transit X\n\t nothing   required \nenter Y\nchip before exit")
  expect parsed.rules_for(each(Visit.all), "X")?.size == 0
  expect parsed.rules_for(:enter, "Y")?.size == 1
}

test "`nothing required` has to be under a heading, and alone there" {
  expect mistake("nothing required\nenter X\nchip before exit")
    == "a:1: expected `step …`, `enter COUNTRY` or `transit COUNTRY`"
  expect mistake("enter X\nnothing required\nchip before exit")
    == "a:2: `nothing required` can't be in a section that has a rule"
  expect mistake("enter X\nchip before exit\nnothing required")
    == "a:3: `nothing required` can't be in a section that has a rule"
  expect mistake("enter X\nnothing required\nnothing required")
    == "a:3: `nothing required` was already given for X"
}

test "a line that only begins like `nothing required` is read as a rule" {
  expect rule("nothing before exit\nstep nothing by vet: N") == (:step("nothing"), :exit, 0, none)
  expect mistake("enter X\nnothing required chip before exit")
    == "a:2: expected `at least N days`, `at most N days` or `N to M days`"
}

test "a step may say how long a dose lasts" {
  (text, count) = each(("1 day", 1), ("365 days", 365), ("52 weeks", 364))
  expect book("step lasts by vet lasts {text}: It lasts 2 days").steps.get("lasts") == Step {
    name: "lasts",
    title: "It lasts 2 days",
    provider: :vet,
    is_per_border: false,
    lasts: DayCount(count),
  }
}

test "mistakes in `lasts`" {
  expect mistake("step x by vet lasts 0 {each("days", "weeks")}: X")
    == "a:1: a step can't last 0 days"
  expect mistake(
    "step x by vet {each("lasts 9 days at each border", "at each border lasts 9 days")}: X"
  ) == "a:1: a step that's done `at each border` can't have `lasts`"
  expect mistake("step x by vet lasts 365: X") == "a:1: expected `lasts N days` or `lasts N weeks`"
  expect mistake("step x by vet lasts 1 year: X") == "a:1: expected days or weeks, not `year`"
  expect mistake("step x by vet lasts 9 days: X\nstep x by vet lasts 8 days: X")
    == "a:2: the step `x` was already declared differently"
}
