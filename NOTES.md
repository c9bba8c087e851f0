# Notes

## Rules that must always hold
1. If I keep to the suggested dates, every waiting period and expiry is met, in every country that
   my pet lands in, even in transit.
2. A past step that was done out of the required order never counts.
3. A step's window is exact: some plan does it on the first day, some plan on the last, and none
   outside them. That's among the plans with the fewest boosters, and goes for a booster too. Rules
   3, 4, 5 and 12 have one exception, at the date line, which is described below.
4. I'm only told that the trip can't be made if no dates would work, and then I'm shown the chain of
   requirements that prevents it.
5. The plan survives any flight delay up to the one that it states, and not one day more.
6. No appointment is in the past, on a day when its provider is closed, or while my pet is on its
   way.
7. A line that can't be read is refused. It never quietly drops a requirement. README.md lists the
   slips that still make good input.
8. A country is only treated as asking for nothing if I wrote `nothing required` under its heading.
9. `nothing required` never hides or cancels a rule.
10. On the suggested dates, and with any delay up to the stated one, my pet's cover never lapses
    between the first dose that counts and the last border that asks for it.
11. A dose from before a lapse never counts, and no other record counts by relying on it.
12. I'm never told to redo a step, or to put off the trip, where boosters given on time would do.
13. In a plan, no booking vanishes: each is either marked on its own date or listed as not used.
14. Only what I booked is marked as booked.
15. No booster comes before halfway just to share an appointment or to be early.
16. Two landings never go by the same name.

## Other rules
- One country's order binds the others, so a record that breaks it counts for none of them. Only a
  step `at each border` is judged for each country separately.
- Where two countries want opposite orders, a treatment may be given twice in a visit, and a record
  from the same day counts for both.
- If a pet is in one country on the 11th and then crosses the date line to reach the next on the
  10th, a step that another must follow isn't booked there on the 10th, even if the other could
  wait. Nor is any dose of a step that `lasts`. That errs on the safe side: windows leave the day
  out, a trip that needs it is refused, and a doing on it doesn't stand in for such a step.
- A section that the trip doesn't use isn't reported, so that one file can serve many trips.
- Everything is in whole days. A rule in hours or months has to be rounded to the safe side.
- Two records with the same date count as being in order. A record from today doesn't count if a
  step that it must follow is still to be done, even today.
- A step isn't done again if a record of it can count, even where that would widen other windows or
  absorb more delay. Of several records that could count, the latest that fits the plan is shown,
  and windows cover them all.
- A record only counts for the step that it names, so a second vaccination that has a step of its
  own is no booster of the first. Records of steps that the trip doesn't need aren't shown.
- A booster is on a later date than the dose before it. So a record from today whose cover ends
  today can't be kept alive.
- Cover has to last through the day of takeoff, even if the flight lands on the day before. A
  booster is on time if its own local date is.
- A dose that the plan books may be the first, even while a record that doesn't count gives cover.
  It's no booster, so it doesn't wait until halfway through that record.
- A record that has lapsed gets that as its reason, even if it breaks a rule too. One that doesn't
  count is never called a booster.
- A record that doesn't count gets just one date for its cover if boosters would reach the same day.
  The date with boosters is the sooner if a maximum calls for one that replaces longer cover.
- If one more day of delay would both end the cover and break a rule, the cover is named.
- A country's steps are done by the day that the pet sets off for it, at home or in a country that
  it has entered, and never in transit. That goes for a rule that counts to `exit` too. On a date
  when it's in two places, a step is in the first.
- Suggested dates prefer, in this order: to keep what's `booked`, not to be on a day of travel, to
  leave room for the wanted delay, to have each booster wait until halfway, not to repeat a step for
  several borders, to share appointments, and to be early. So a step doesn't move to the day of a
  flight to make room for a delay. That room may cost a second dose of a step `at each border`, but
  never a booster.
- If boosters of two steps can't both wait, the one that could be given sooner counts as earlier.
- Every step and pet aims at the same room for a delay, so a booking that leaves less lets the
  others leave less too.
- A booking that would lose a record or need another booster is outside its window, and isn't used.
  The line gives no reason.
- A booking that fits with those kept above it is kept, even where giving it up would save two
  below.
- A booking is only tried for the step's next doing, and never for a later booster or border. If
  that doing serves other borders too, its one line is marked.
- A booking never changes which steps are done or which records can count. It can change which of
  several is the latest that fits the plan, and so is shown.
- A refusal doesn't mention bookings. A step's second booking is a mistake even on the same date.
- Where one doing of a step serves several borders, it's listed once, with the window in which it
  can serve them all. One that has to be on a day of travel serves the other borders too, if it can.
- Not every day inside a window works, since a provider may be closed or the pet on its way.
- A delay is measured with every appointment kept on its date. Landing too late for an appointment
  abroad breaks the plan, as an expiry does, even if another doing could stand in for it. Missed
  connections aren't considered, so one flight may be late while the next is on time.
- Where a record or a doing stands in, a late flight's takeoff and landing move together. In a plan
  where nothing does, each may be late by its own amount.
- A planned doing only stands in for a border that it comes before. Within a day, doings are in the
  order that the calendar lists them, and one that's on the wrong side of another step can't stand
  in. A booster can stand in as the first dose, but cover always comes from the latest.
- A provider's closed days apply in every country.
- All pets travel together under the same requirements. If one has no plan, none is printed.
- A later departure moves the whole itinerary, and is looked for up to five years ahead. It isn't
  looked for if the steps wouldn't fit by then even with no flight to catch.
- A flight may arrive one day before it leaves, for the date line.
- These are refused: a first flight that has already left, a trip that ends in transit, a record
  from the future or before birth, a provider that's closed on all seven weekdays, a country's
  section given twice, and steps that each have to follow the other.
- Country names match whatever their case. Step names have to match exactly. Any kind of space,
  such as a no-break space, separates words. Two sections count as one country's, and are refused,
  if their names differ only in accents, punctuation, spaces or invisible characters.
- A landing is numbered along with any other whose country differs only in those ways, or in case.
  Each keeps the spelling of its own `leave` line.
- So that a mistyped line can't pass for something else, a country's name can't have `:`, `#` or the
  words `before`, `after`, `enter` or `transit`, and a pet's name can't have a date.
