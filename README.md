# petdates

Turns countries' entry requirements, an itinerary and each pet's records into an owner's calendar,
a vet's checklist and the flight delay that the plan can absorb. Every step gets its earliest and
latest date, and steps share appointments where they can. If the trip is too soon, it shows the
chain of requirements that prevents it, and the first departure that would work.

    stet release -o out/petdates
    out/petdates examples/trip.txt examples/rules.txt --today 2027-01-08
    out/petdates examples/trip.txt examples/rules.txt --today 2027-01-08 --only checklist
    out/petdates examples/trip.txt examples/rules.txt --today 2027-03-01    # too soon

[examples/plan.txt](examples/plan.txt) shows a whole plan. The example's requirements are only an
illustration: the program knows none of its own.

| Option | |
|-|-|
| `--only calendar`, `checklist` or `delay` | Print one part, to hand to the owner or the vet. |
| `--delay DAYS` | The flight delay to leave room for, as far as the rules allow without moving a step to a day of travel or doing one again. It's 3 by default. |
| `--today DATE` | Plan as of this date, and not today's local date. |

It exits with 0 for a plan, 1 if there's none, 2 for a mistake in the input, and 3 if the output
couldn't be written.

## The rules files
Give one or more. A line that begins with `#` is a comment, and indenting is optional.

    step microchip by vet: Implant an ISO microchip
    step rabies by vet: Rabies vaccination
    step tapeworm by vet at each border: Tapeworm treatment

    enter Ireland
      rabies after microchip
      rabies at least 12 weeks after birth
      rabies 21 to 365 days before arrival
      tapeworm 1 to 5 days before arrival

    transit France
      rabies at most 365 days before exit

- A step is done by the `vet`, an `authority` or the `owner`. It's done once for the whole trip, on
  a date that suits every country. One that's `at each border` gets a date for each country that
  asks for it, and the same date if that serves several.
- A section is `enter COUNTRY`, `transit COUNTRY` or `enter or transit COUNTRY`. Each landing in the
  trip needs its section, which may be empty.
- A rule is `STEP [GAP] after STEP|birth` or `STEP [GAP] before STEP|departure|arrival|exit`. The gap
  is `at least N days`, `at most N days` or `N to M days`, or the same in `weeks`. Both ends count.
  Every rule sets an order, and with no minimum, the same day will do.
- `departure` is the day that the pet sets off for that country from home or its last stay, before
  any transits. `arrival` is the day that it lands there, and `exit` the day that it flies on. In
  the last country, `exit` is the same as `arrival`.

## The trip file

    leave 2027-05-03 arrive 2027-05-04 transit France
    leave 2027-05-04 arrive 2027-05-04 enter Ireland

    closed vet saturday sunday 2027-04-30
    closed vet 2027-02-01 to 2027-02-14

    pet Rex born 2023-04-02
      done microchip 2026-11-16
      done rabies 2026-10-05

Flights are listed in order, with local dates. A step may have several `done` lines. `closed` lines
are optional, and name the weekdays and dates on which a provider can't be booked.

## What's proved, checked and tested
The requirements are first turned into allowed days for each step, and limits on the days between
them. That translation is only tested. From there on, these are **proved**:
- The search for the earliest dates, and the one for the latest, each give dates that keep every
  limit. No valid dates are earlier or later, and a search only finds none if none exist.
- When deciding which records count, none is counted while a step that it must follow is still to
  be done.
- The limits survive any delay of the flights up to the one that's worked out, and one day more
  breaks the limit that's named. Collecting those limits, and taking the least over the pets, are
  only tested.

**Checked on every run,** by separate code that reads the rules as written: the suggested dates meet
every order, wait and expiry of every country, each counted record exists, and no booking is in the
past, on a closed day or on the way. If that check ever failed, the program would stop without
printing a plan.

**Only tested:** reading the files, the printed windows, the chain of requirements, the later
departure, the appointments and the wording. Windows, counted records, delays and refusals are
compared with a model that tries every possible plan, on thousands of small trips. Sharing is by a
rule of thumb, so the number of appointments isn't always the least possible.
