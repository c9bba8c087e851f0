# petdates

Taking a dog abroad involves steps that must come in order, with waits between them and certificates
that expire. petdates works out the dates for a relocation agent. You give it each country's
requirements, the flights and what each pet has already had done. It prints a calendar for the
owner, a checklist for the vet, and the flight delay that the plan can absorb. If the trip is too
soon, it shows the chain of requirements that prevents it, and the first departure that would work.

## A first example
The folder examples/small has two files. rules.txt says what Ireland asks for. Its requirements are
only an illustration, and the program knows none of its own.

    step microchip by vet: Implant a microchip
    step rabies by vet: Rabies vaccination
    step tapeworm by vet: Tapeworm treatment

    enter Ireland
      rabies after microchip
      rabies at least 21 days before arrival
      tapeworm 1 to 5 days before arrival

trip.txt has the flight and the dog.

    leave 2027-03-01 arrive 2027-03-01 enter Ireland

    pet Rex born 2023-04-02
      done microchip 2026-11-16

Build the program from the top of the project, and run it in that folder.

    stet build -o out/petdates
    cd examples/small
    ../../out/petdates trip.txt rules.txt --today 2027-01-08

It prints this plan.

    OWNER'S CALENDAR, as of Fri 2027-01-08
    Each window is as wide as the rules allow. Moving a step within it may move others too.

    Rex so far
      Done: Implant a microchip, Mon 2026-11-16

    Fri 2027-01-08  Vet, at home
      Rex: Rabies vaccination
          earliest Fri 2027-01-08, latest Mon 2027-02-08

    Sat 2027-02-27  Vet, at home
      Rex: Tapeworm treatment
          earliest Wed 2027-02-24, latest Sun 2027-02-28

    Mon 2027-03-01  Fly to Ireland (entry), arriving Mon 2027-03-01


    VET'S CHECKLIST, as of Fri 2027-01-08
    Each window is as wide as the rules allow. Moving a step within it may move others too.

    Rex, born Sun 2023-04-02
      [x] Mon 2026-11-16  Implant a microchip (microchip)
      [ ] Fri 2027-01-08  Rabies vaccination (rabies), at home
          earliest Fri 2027-01-08, latest Mon 2027-02-08
          Ireland (entry): rabies after microchip
          Ireland (entry): rabies at least 21 days before arrival
      [ ] Sat 2027-02-27  Tapeworm treatment (tapeworm), at home
          earliest Wed 2027-02-24, latest Sun 2027-02-28
          Ireland (entry): tapeworm 1 to 5 days before arrival


    FLIGHT DELAY
    The plan can absorb a delay of up to 3 days. One day more would break:
      For Rex, Ireland (entry): tapeworm 1 to 5 days before arrival [rules.txt:8]

A larger example has three dogs, a transit and a booster. From the top of the project, the first of
these runs prints [examples/plan.txt](examples/plan.txt), and the second shows a trip that's too
soon.

    cd examples
    ../out/petdates trip.txt rules.txt --today 2027-01-08
    ../out/petdates trip.txt rules.txt --today 2027-03-01

## The words that this page uses
- A **step** is something that a country asks for, such as a vaccination. Its **provider** is the
  vet, an authority or the owner.
- A **record** says that a pet has already had a step done. It **counts** if it meets the rules, so
  that the step needn't be done again.
- A **doing** is one time that the plan has a step done for a pet. A treatment that's given once for
  Finland and again for Ireland has two doings.
- A doing's **window** runs from its earliest possible date to its latest. The plan suggests one
  date in it.
- An **appointment** is one visit to a provider, which several doings and pets may share.
- A **booking** is a date that the owner has already agreed for a step.
- A **border** is one landing in a country, whether the pet enters it or is only in transit.
- A **dose** is a record or a doing of a step that protects the pet for a while. That protection is
  its **cover**, and a **booster** is a later dose that keeps the cover going.
- A record or a doing **stands in** when a late flight spoils another of the same step, and it meets
  the rules in that one's place.
- A **refusal** is what's printed when no dates work.

## Running it
The command is `petdates TRIP RULES...`, with one trip file and one or more rules files. To make a
build that you can hand to others, run `stet release -o out/petdates`.

| Option | What it does |
|-|-|
| `--only calendar`, `checklist` or `delay` | It prints one part, to hand to the owner or the vet. |
| `--delay DAYS` | It leaves room for this much flight delay, if it can. The default is 3 days. |
| `--today DATE` | It plans as of this date, and not today's local date. |

The program exits with 0 for a plan, 1 if there's none, 2 for a mistake in the input, and 3 if the
output couldn't be written.

## Limits that could catch you out
- **Cancel or move a booking that isn't used.** If the pet goes anyway, the new dose can replace
  longer cover. A booking is also unused if a step that has to follow it can't be fitted, even when
  its date is inside the window.
- **Have the vet check the time between doses.** Only a booster waits until halfway through the dose
  before it. A fresh first dose may come days after a record that doesn't count, even while that
  record still gives cover.
- **Records of one date count as being in order,** whatever their order in the file. The program
  can't tell that a microchip was put in just after that day's vaccination.
- **Running it again on the way drops some rules.** A flight that has left has to be deleted from
  the trip file, and the rules of its country go with it, even if the pet is still there.
- **The days after the first departure that works may not work,** since a record can expire
  meanwhile. That departure has to suit every pet, so a pet that the refusal doesn't name may be
  what sets it.
- **Where a record or a doing stands in, the stated delay may not hold for a flight that takes off
  on time and lands late.** There it counts on a flight's takeoff and landing moving together.

## The rules files
A rules file declares steps, and lists what each country requires. A line that begins with `#` is a
comment, and indenting is optional.

    step microchip by vet: Implant an ISO microchip
    step rabies by vet lasts 365 days: Rabies vaccination
    step tapeworm by vet at each border: Tapeworm treatment

    enter Ireland
      rabies after microchip
      rabies at least 12 weeks after birth
      rabies 21 to 365 days before arrival
      tapeworm 1 to 5 days before arrival

    transit France
      rabies at most 365 days before exit

    transit Iceland
      nothing required

- A step is done by the `vet`, an `authority` or the `owner`. It's done once for the whole trip, on
  a date that suits every country. One that's `at each border` gets a date for each country that
  asks for it, and the same date if that serves several and leaves room for `--delay`.
- A step that `lasts` some days or weeks gives cover, which boosters keep going. See
  [Cover and boosters](#cover-and-boosters).
- A section is `enter COUNTRY`, `transit COUNTRY` or `enter or transit COUNTRY`. Each landing in the
  trip needs its section. Headings never share rules, and a section ends with its file.
- A country that asks for nothing says so, by the line `nothing required` under its heading. That
  line is refused above a file's first heading, in a section that has a rule, or a second time. A
  section with neither a rule nor that line is refused too, even if the trip doesn't use it.
- A rule is `STEP [GAP] after STEP|birth` or `STEP [GAP] before STEP|departure|arrival|exit`. The
  gap is `at least N days`, `at most N days` or `N to M days`, or the same in `weeks`. Both ends
  count. Every rule sets an order, and with no minimum, the same day will do.
- `departure` is the day that the pet sets off for that country from home or its last stay, before
  any transits. `arrival` is the day that it lands there, and `exit` the day that it flies on. In
  the last country, `exit` is the same as `arrival`. Even with a rule that counts to `exit`, a
  country's steps have to be done before the pet sets off for it. So an export certificate
  goes under the next country, `before departure`.

## The trip file
The trip file has the flights, the days on which providers are closed, and the pets.

    leave 2027-05-03 arrive 2027-05-04 transit France
    leave 2027-05-04 arrive 2027-05-04 enter Ireland

    closed vet saturday sunday 2027-04-30
    closed vet 2027-02-01 to 2027-02-14

    pet Rex born 2023-04-02
      done microchip 2026-11-16
      done rabies 2026-10-05
      done rabies 2026-12-07 until 2029-12-07
      booked tapeworm 2027-04-29

Flights are listed in order, with local dates. A step may have several `done` lines. `closed` lines
are optional, and name the weekdays and dates on which a provider is closed.

If the trip lands in a country more than once, even in transit, plans and refusals number those
landings in flight order, as `Ireland #1` and `Ireland #2`.

## Appointments that are already booked
Under a pet, `booked rabies 2027-02-01` says that its next doing of that step is booked for that
day. For a step that lasts, that's the next dose, which may be a booster. For a step `at each
border`, it's the doing for the first border that still needs one.

    Rex so far
      Done: Implant an ISO microchip, Mon 2026-11-16
      Booking not used: Implant an ISO microchip, Mon 2027-01-18

    Mon 2027-02-01  Vet, at home
      Rex: Rabies vaccination (booked)
          earliest Fri 2027-01-08, latest Tue 2027-03-09

- The plan keeps that day ahead of every other preference, even on a day of travel or with less room
  for a delay. Other steps and pets get their dates around it, and may share its appointment. The
  stated delay is for the dates shown.
- Windows are worked out as if nothing were booked, so they show how far an appointment could move.
  So are the records that count, the number of boosters and a refusal.
- A booking isn't used if its step is done or isn't needed. Nor is one that can't be kept, because
  it's in the past, on a closed day, on the way or outside its window, because a step that has to
  follow can't be fitted, or because it doesn't fit with the pet's bookings that are kept above it.
  The step then gets a suggested date.
- Bookings that aren't used are listed after the pet's records that don't count, in the file's
  order. The checklist has just the vet's.
- The program refuses `booked` above the first pet, an unknown step, and a second booking of one
  step for one pet, even on the same date.

## Cover and boosters
With `lasts 365 days`, a dose gives cover from its date through 365 days later. A record's `until`
gives it a last day of its own, longer or shorter. In the larger example, Bella gets a booster and
keeps her blood test.

- A later dose that's given by the last day of cover is a booster, and its cover replaces the old. A
  day later, cover has lapsed and the step starts afresh, along with whatever has to follow it.
- Any record may be the first dose, with the later ones as its boosters. Orders, waits and maximums
  apply to the first dose alone, so a booster starts no new wait.
- The exception is a maximum before `departure`, `arrival` or `exit`, which counts from the latest
  dose that the pet has had when it sets off for that country. It can call for a booster while cover
  still runs.
- Cover has to be unbroken from the first dose until the pet has landed in every country whose rules
  name the step, or in transit until it flies on.
- The plan adds the boosters, at home or in a country that the pet has entered. A record counts
  whenever boosters can keep it alive, even if starting afresh would take fewer doses. Given that,
  each pet gets the fewest boosters, and windows are exact among the plans with that many.
- A booster is suggested at least half of its step's `lasts`, rounded up, after the dose before it,
  whatever that dose's `until`. Failing that, it waits as long as it can, earlier boosters first.
  **That's a rule of thumb, which the vet has to check.** It gives way to a booking, to keeping off
  days of travel and to room for `--delay`, and a booster's window may open sooner.
- A booster is listed like its step, with `, booster` after the title. The first dose that's shown
  is the latest record that fits the plan, and every later record is shown too.
- Words such as `rabies cover only until Mon 2027-12-20` say why a lapsed record doesn't count, when
  the dose before a booster runs out, and where cover limits the delay or prevents the trip. Under
  `Doesn't count`, that's the last day that the records alone cover. If boosters would reach another
  day, it goes on `, or Mon 2028-08-28 with boosters`. The plan doesn't have those.
- The program refuses a step that lasts 0 days, `lasts` with `at each border`, `until` for a step
  without `lasts` or before its record's date, and two records of one dose with different last days.

## Flight delay
The stated delay holds whichever flights are late, each by up to that many days, with every
appointment kept on its date. One day more on some flight would break the requirement that's named.
The last of the [limits](#limits-that-could-catch-you-out) above is the one exception.

- Under a delay, any of the pet's records, or any doing in its plan, may stand in for another of
  that step, if every rule is then met. So a newer blood test can take over as an older one expires,
  and the next border's treatment can serve this one too. A step that's done once still needs one
  date that suits every country, and landing too late for an appointment still breaks the plan.
- The plan leaves room for `--delay` as far as the rules allow without moving a booking, moving a
  step to a day of travel, redoing one whose record counts or adding a booster. A step
  `at each border` may be done twice to make room.
- That room allows for records that stand in, but dates aren't chosen so that a doing can.
- The records that are shown are those that count if the flights are on time.

## What's proved, checked and tested
In short, the search for dates that fit is proved, every plan is checked before it's printed, and
most of what comes before and after that search is only tested.

- **It's proved, for every input,** that no rule is lost or put under the wrong country, that
  windows are exact, and that a trip is only refused if no dates work. So is the working for the
  later departure, for a step's cover, for bookings and for one pet's delay.
- **It's checked on every run** that the suggested dates meet every requirement. They aren't proved,
  but a plan that failed the check wouldn't be printed.
- **It's only tested** that each line's words are understood, that requirements become the right
  limits on dates, that the suggested dates are convenient, and that the printed text and a
  refusal's chain are right. The proofs take the first two of those as given.

Nothing proves that the program always finishes, or that it never stops with an internal error. To
run the proofs and the tests, use `stet prove --thorough` and `stet test --thorough --scripts`. The
rest of this page says exactly where each one stops.

### Proved about reading the files
These hold whenever the files are accepted.
- Only blank lines and comments are passed over, and the other lines are read in order.
- Every rule is in the section of the last heading above it in its file, and in no other. So
  `nothing required` never hides or cancels one.
- A country only asks for nothing if `nothing required` is written under its heading.
- Every `leave` line gives a flight, which has the rules of its own section, and every `pet` line
  gives a pet.

The rest of reading is only tested: splitting a line into words, telling a heading from a rule, what
the words mean, and the `step`, `done`, `booked` and `closed` lines. So is accepting every good
file, and refusing `nothing required` beside a rule.

A slip that still makes good input isn't noticed. Examples are a wrong number, a heading that's left
out for a country that isn't visited, a rule on the end of a comment or a step's title, a second
section under a misspelled country, and `booked` for `done`.

### Proved about one step's cover
These take as given the days on which a booster can be given, and what each border asks of the
latest dose. Collecting those is only tested.
- If any boosters would keep a dose's cover unbroken up to the last border, the fewest that do are
  found. The plan takes only their number from this, and chooses their dates later.
- A record is ruled out for its cover if that lapsed after it, or no boosters can keep it up, and
  not otherwise.
- An open day before the pet sets off is ruled out for a first dose if no boosters could keep up its
  cover, and not otherwise.

### Proved about windows, records and refusals
The requirements are first turned into allowed days for each step, and limits on the days between
steps and flights. That translation is only tested, including how it allows for cover and adds each
pet's boosters. At the date line it can close a day that would really do, as NOTES.md explains.
Below, dates *work* if they keep to those days and limits, and count no record while a step that it
must follow is still to be done.
- A trip is refused if some pet has no dates that work, and not otherwise.
- A step is taken as done if some dates that work use a record of it, and not otherwise.
- In a plan, no dates that work could use a record that "doesn't count". Not every record that can't
  count is listed: one that's too late, after another that counts, is left out.
- With those steps done, each other step's window is exact: some dates that work have it on the
  first day, some on the last, and none outside. So is the window of one doing that serves several
  borders. Copying windows into appointments is only tested.
- If a step lasts, the steps done and the windows, a booster's too, are proved only for the number
  of boosters that the pet was given. It's only tested that no plan has fewer, and that keeping to
  that number loses no record.
- The later departure that's given works for every pet, and none between it and the planned one
  does. If the search finds none, none in the five years after the planned one works. Leaving sooner
  than planned is never tried, and may work. The decision not to search, which is reported as "even
  with no flight to catch", is only tested.

### Proved about one pet's delay
These take as given some dates that keep to the pet's limits when no flight is late. Collecting
those limits and the stand-ins, taking the least delay over the pets, and leaving room for `--delay`
are only tested.
- Some choice of stand-ins keeps to the limits whichever flights are late, each by up to the delay
  that's worked out. Here a flight's takeoff and landing move together.
- If nothing has to stand in, the plan's own dates keep to the limits even when each takeoff and
  each landing is late by a different amount, up to that delay.
- With one day more on its flight, neither the plan's own dates nor any choice of stand-ins keeps to
  the limit that's named.

### Proved about one pet's bookings
Here the dates that work are only those that redo no step whose record counts, and add no booster.
So a booking can go unused though the countries' rules allow it.
- Some dates that work are always left: all those that have each kept booking on its day, and no
  others.
- A booking is only kept by its step's next doing, for the first border that still needs one.
- It's only left unused if there's no such doing, or no dates that work have it on that day along
  with the bookings that are kept above it.

It's only tested that the next doing of a step that lasts is its earliest dose still to come.

### Checked on every plan
Separate code checks these against the rules as they were read. If that check ever failed, the
program would stop without printing the plan.
- The suggested dates meet every order, wait and expiry of every country, and each record that's
  counted exists.
- Cover is unbroken on those dates, from the first dose to each border that asks for it.
- Each step or booster that's still to be done is in just one appointment, on its date, with its
  provider and after the steps that it must follow. The calendar and the checklist are both written
  from those appointments.
- No appointment is in the past, on a closed day or on the way.
- Each booking is either unused, or kept by a planned doing of its step on its date.

### Only tested
Most of these tests compare the program with a slow model, in src/model, that tries every possible
plan of a small trip.
- Random files in every layout are read back as they were meant. In one pair of files, each small
  slip, such as a lost or stray word or two lines run together, is refused or loses no rule, flight,
  pet, record or booking. The exception is `booked` for `done`, which makes a booking in the past.
- Every arrangement of up to six headings, rules, `nothing required` and other lines is accepted
  just if it should be. A refusal gives a wrong line of the first section that has one.
- The printed calendar, checklist and delay are read back, and compared with the model on thousands
  of small trips. That includes leaving as much room for `--delay` as any plan could that counts the
  same records and does no more on days of travel. For the delay, the model tries each way for the
  flights to be late, with each choice of stand-ins.
- Thousands more have steps that last, and the model tries every set of days for the boosters. That
  checks which doses are shown, their number and windows, which records have lapsed, that cover
  survives the stated delay, and that no booster before halfway could wait longer. Their refusals'
  chains are checked too, and a later departure up to three days on.
- Trips of both kinds are also given random bookings, and compared with the model's plans that keep
  them. Each booking is marked on its own date or listed as not used, and nothing else is marked.
  Without its bookings, a trip has the same windows, steps done, records that don't count, number of
  boosters and refusal.
- In hundreds of printed refusals, each link of the chain is checked against the model, and so is
  the first departure that works, or that none ever does, or that the steps fit no flight at all.
- In the small trips with no step that lasts, no two visits to a provider, and no two doings of a
  step, could be brought to one date without splitting another, moving a booking, losing room for
  `--delay` or using another day of travel. They're gathered by a rule of thumb, so their number
  still isn't always the least possible.
- In hundreds of trips whose countries order the steps differently, a step is only done twice in a
  day if another has to come between.
- In hundreds of trips that return to a country, each landing goes by its own name throughout.
