# Notes

## Rules that must always hold
1. If I keep to the suggested dates, every waiting period and expiry is met, in every country that
   my pet lands in, even in transit.
2. A past step that was done out of the required order never counts. Nor does a dose from before a
   lapse, or another record by relying on that dose.
3. A step's window is exact: some plan does it on the first day, some plan on the last, and none
   outside them. That's among the plans with the fewest boosters, and goes for a booster too.
4. I'm only told that the trip can't be made if no dates would work, and then I'm shown the chain of
   requirements that prevents it. I'm never told to put it off, or to redo a step, where boosters
   given on time would do.
5. The plan survives any flight delay up to the one that it states, and not one day more. Where a
   record or a doing stands in, a late flight's takeoff and landing move together.
6. On the suggested dates, and with any delay up to the stated one, my pet's cover never lapses
   between the first dose that counts and the last border that asks for it.
7. No appointment is in the past, on a day when its provider is closed, or while my pet is on its
   way.
8. A line that can't be read is refused. It never quietly drops a requirement. README.md lists the
   slips that still make good input.
9. A country is only treated as asking for nothing if I wrote `nothing required` under its heading,
   and that line never hides or cancels a rule.
10. In a plan, each of my bookings is either marked on its own date or listed as not used, and
    nothing else is marked as booked.
11. No booster comes before halfway just to share an appointment or to be early.
12. Two landings never go by the same name.

Rules 3, 4 and 5 have one exception, which errs on the safe side. Say that a pet is in one country
on the 11th, and then crosses the date line to reach the next on the 10th. A step that another must
follow isn't planned there on the 10th, even if the other could wait, and nor is any dose of a step
that `lasts`. Windows leave the day out, a trip that needs it is refused, and a doing on it doesn't
stand in for such a step.

## Other rules

### Reading the files
- Everything is in whole days. A rule in hours or months has to be rounded to the safe side.
- A section that the trip doesn't use isn't reported, so that one file can serve many trips.
- A flight may arrive one day before it leaves, for the date line.
- These are refused: a first flight that has already left, a trip that ends in transit, a record
  from the future or before birth, a provider that's closed on all seven weekdays, a country's
  section given twice, and steps that each have to follow the other.
- Country names match whatever their case. Step names have to match exactly. Any kind of space,
  such as a no-break space, separates words.
- If two countries' names differ only in case, accents, punctuation, spaces or invisible characters,
  the second section is refused as a repeat, and their landings are numbered together. Each landing
  keeps the spelling of its own `leave` line.
- So that a mistyped line can't pass for something else, a country's name can't have `:`, `#` or the
  words `before`, `after`, `enter` or `transit`, and a pet's name can't have a date.

### Records
- One country's order binds the others, so a record that breaks it counts for none of them. Only a
  step `at each border` is judged for each country separately.
- A record from today doesn't count if a step that it must follow is still to be done, even today.
- A step isn't done again if a record of it can count, even where that would widen other windows or
  absorb more delay. Of several records that could count, the latest that fits the plan and its
  bookings is shown, and windows cover them all.
- A record only counts for the step that it names, so a second vaccination that has a step of its
  own is no booster of the first. Records of steps that the trip doesn't need aren't shown.

### Cover
- A booster is on a later date than the dose before it, and is on time if its own local date is. So
  a record from today whose cover ends today can't be kept alive.
- Cover has to last through the day of takeoff, even if the flight lands on the day before.
- A record that has lapsed gets that as its reason, even if it breaks a rule too. Its date with
  boosters is sooner than its own if a maximum calls for one that replaces longer cover. A record
  that doesn't count is never called a booster.

### Dates
- A step is done at home or in a country that the pet has entered, and never in transit. On a date
  when the pet is in two places, it's in the first.
- A provider's closed days apply in every country. Not every day inside a window works, since a
  provider may be closed or the pet on its way.
- Suggested dates prefer, in this order: to keep bookings, not to be on a day of travel, to leave
  room for the wanted delay, to have each booster wait until halfway, not to repeat a step for
  several borders, to share appointments, and to be early. If boosters of two steps can't both wait,
  the one that could be given sooner counts as earlier.
- Where one doing serves several borders, it's listed once, with the window in which it can serve
  them all. One that has to be on a day of travel serves the other borders too, if it can.
- Where two countries want opposite orders, a treatment may be given twice in a visit, and a record
  from the same day counts for both.

### Bookings
- A booking is never tried for a later booster or border than the step's next. It's kept if it fits
  with those kept above it, even where giving it up would save two below, and if its doing serves
  several borders, that one line is marked. One that would lose a record or need another booster is
  outside its window. The line for a booking that isn't used gives no reason.

### Delays and refusals
- Every step and pet aims at the same room for a delay, so a booking that leaves less lets the
  others leave less too.
- Missed connections aren't considered, so one flight may be late while the next is on time.
- A doing only stands in for a border that it comes before. Within a day, doings are in the order
  that the calendar lists them, and one that's on the wrong side of another step can't stand in. A
  booster can stand in as the first dose, but cover always comes from the latest.
- If one more day of delay would both end the cover and break a rule, the cover is named.
- All pets travel together under the same requirements. If one has no plan, none is printed.
- A later departure moves the whole itinerary, and is looked for up to five years ahead. It isn't
  looked for if the steps wouldn't fit by then even with no flight to catch.
