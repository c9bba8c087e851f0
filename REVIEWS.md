# Reviews

## 2027-01-09, after `booked` was added
One small bug was found, which errs on the safe side. No suggested date broke a rule.

### What was tried
- About 70,000 random trips, with up to three pets and four flights, transits, the date line,
  closures, records and boosters. A separate checker read each calendar back against the rules and
  the stated delay. Then their suggested dates, the ends of their windows and random days were
  booked, and the plans were followed and run again on a later day.
- About 40,000 more were searched for dates outside a window, a booster too many, a faulty link in a
  chain, a missed later departure, or one move that would save a visit or leave more room. That only
  found the limits at the date line and the rule against two doses in a day, which NOTES.md gives.
- Odd names, CRLF, Latin-1, files that were empty, cut short, linked, piped or given twice, time
  zones, a full disk, and the given cases. 500 pets with monthly boosters and bookings took 1 s.

### Bug: the delay is too small when a later treatment would serve an earlier border too
rules.txt:

    step tapeworm by vet at each border: Tapeworm treatment
    step exam by vet: Examination
    transit Finland
      tapeworm 1 to 5 days before arrival
    enter Ireland
      tapeworm 1 to 5 days before arrival
      exam at most 2 days before departure

trip.txt, run with `--today 2027-01-09`:

    leave 2027-05-06 arrive 2027-05-06 transit Finland
    leave 2027-05-07 arrive 2027-05-07 enter Ireland
    pet Rex born 2020-01-01
      booked tapeworm 2027-05-01
      booked exam 2027-05-05

- **It printed** a treatment on 05-01 for Finland, and a second at home on 05-05 for Ireland, with
  the exam. Then: `The plan can absorb no delay`, because one day would break Finland's `tapeworm 1
  to 5 days before arrival`.
- **The right answer** is 1 day, limited by the exam. A day late, Rex lands in Finland two days
  after a treatment, so that rule is met. NOTES.md's rule 5 says "and not one day more", and the
  ticket says that the stated delay is for the dates shown. Given the same three dates as `done`
  lines, with `--today 2027-05-05`, the program itself says 1 day.
- It needs no booking: `done tapeworm 2027-05-01` alone, with `--today 2027-05-05`, does the same.

### For the owner to decide
Each of these was seen, and looks deliberate or is a gap that README.md or NOTES.md names. The worst
are first. They use examples/rules.txt, `--today 2027-01-09`, a grown dog and `leave 2027-09-09
arrive 2027-09-10 enter Finland`, unless they say otherwise.

1. **Going to a booking that's "not used" can cost the trip, and nothing says to cancel it.** A dog
   is to fly to Japan on 2028-06-09, with a microchip, `done rabies 2026-06-01 until 2029-06-01` and
   a titre on 2026-08-01. `booked rabies 2027-02-01` is just listed as not used. If that dose is
   given, its one year replaces the three. Run again in May 2028, the cover has lapsed, the titre is
   lost and the trip is 170 days too soon.
2. **A booking that can't be kept gets the same line as one that isn't needed,** with no reason:
   - A puppy born on 2026-10-01 is to fly on 2028-06-09. `booked rabies 2027-02-01` isn't used, as
     it would need a booster, and the microchip is put in June. A client who goes in February gets a
     vaccination that doesn't count.
   - A Saturday that the vet has agreed to isn't used under `closed vet saturday`.
   - Nor is an open day inside the printed window, if a step that has to follow can't be fitted:
     an exam on Saturday, with `stamp at most 1 day after exam` and the authority closed at
     weekends. README.md and NOTES.md don't list that reason.
   - For Japan, a microchip booked for 02-10 costs both rabies on 01-20 and the titre on 02-22 below
     it, though those two fit together.
3. **A record that was out of order can come to count.** `done rabies 2027-01-09` with no microchip
   doesn't count. Add `done microchip 2027-01-09` after that day's visit, and it does, with no
   second vaccination. Records of one date are taken as in order, even against the file's order.
4. **"The trip is too soon" is also said when leaving sooner would work.** With `closed vet
   2027-09-01 to 2027-09-30`, "the first departure that works" is 10-01, 22 days later. But 09-04
   works, five days sooner. Only later departures are tried, and the message doesn't say so.
5. **A record that's too late to count isn't shown at all.** With a microchip on 2026-01-01, rabies
   on 2026-10-01 and a new microchip on 2026-12-01, the old chip and the vaccination count, and the
   new chip is on neither list. If it replaced one that failed, the vaccination came before it.
6. **Rules under a misspelled second heading are dropped in silence.** `enter Finnland` with `notice
   at least 40 days before arrival` gives a plan with no notice.
7. **One pet's tight booking takes the other pets' room for a delay.** With `booked tapeworm
   2027-09-05` for one dog, the other can't absorb a day either, though it could have three.
8. **At the date line, a trip that would work can be refused outright.** A pet lands in A on 05-11,
   flies on to land in B on 05-10, and leaves for C that day. If C wants an exam on the day of
   departure and a stamp after it, the trip "can't be made", and the chain doesn't say why the 10th
   is closed.

## 2027-01-09, a second look at the same code
One more small bug was found, again a delay that's understated. No plan was seen to claim too much.

### What was tried
- 130,000 random trips, with up to ten flights, eight steps and six pets, and countries that are
  visited twice. Each was run again with its lines shuffled, and each plan with another `--delay`,
  a rule less, a record more and one pet alone. A fifth were moved to the end of the year 9999.
  Nothing panicked, and the answers agreed, except that a short dose can replace longer cover, as
  README.md says.
- In 30,000 of them, the checklist matched the calendar, and neither doubling the pets nor planning
  them together cost an extra visit.
- By hand: several records of one step, how close together doses get, what a refusal leaves unsaid,
  running it again on the way, the largest numbers, UTF-16, odd dates and repeated options.
- 190 countries took 1 s, and 500 pets with fifteen years of records 2 s. The slowest was 27 s, for
  those pets and a first departure that was over four years away.

### Bug: the delay ignores a newer record that becomes good as the old one expires
rules.txt:

    step titre by vet: Blood test
    enter Japan
      titre 180 to 730 days before arrival

trip.txt, run with `--today 2027-01-09`:

    leave 2027-03-02 arrive 2027-03-02 enter Japan
    pet Rex born 2020-01-01
      done titre 2025-03-02
      done titre 2026-09-04

- **It printed** `The plan can absorb no delay`, because one day would break `titre 180 to 730 days
  before arrival`.
- **The right answer** is 551 days. On the day, the first test is 730 days old, and a day later the
  second is 180, so no delay leaves a gap. With the flight on 03-03, the program itself needs
  nothing done, and says 550 days. NOTES.md's rule 5 says "and not one day more".
- **It costs real room, too.** Add `step exam by vet: Examination` and the rule `exam at most 10
  days before departure`. The exam is put on 02-20, where a day's delay does spoil it. On 02-23 it
  would leave the 3 days that `--delay` asks for, with no step redone.
- Unlike the bug above, it has no step `at each border` and nothing to book. README.md only warns
  of an understated delay for those steps.

### For the owner to decide
Each of these was seen, and looks deliberate or isn't ruled out. The worst are first. They use
`--today 2027-01-09` and a grown dog. `flea` is a vet's step that `lasts 30 days`, with the one rule
`flea before arrival`.

1. **A booster can be suggested days after the last dose.** With `done flea 2027-01-09` and `leave
   2027-02-08 arrive 2027-02-09`, the next dose is on 01-13, or on 01-10 with `--delay 0`, though
   02-08 would do. A one-year rabies dose from 01-08 gets its booster on 01-12, for a landing on
   2028-01-09. That could overdose a pet, and the agent can't ask for a spacing: `flea at least 21
   days after flea` is refused as a circle.
2. **`cover only until` can give a date months after the dog's cover ends.** With `done flea
   2027-01-05`, `closed vet 2027-08-01 to 2027-08-31` and a flight on 09-09, owner and vet both read
   `flea cover only until Mon 2027-08-30`. That dose runs out on 02-04, and the plan has no other
   until 09-01. The date is what boosters could have reached, as the ticket for boosters asked, but
   neither the output nor README.md says so.
3. **Running it again on the way drops the rules of the country that the pet is in.** A flight that
   has left must be deleted, and its section goes with it. A dog is held in transit until 01-11,
   under `cert at most 10 days before exit`, with a certificate from 12-30. With only the onward
   flight left, it gets a plan and no warning. Any appointment there is said to be "at home".
4. **The days just after "the first departure that works" may not work.** Take examples/rules.txt,
   a microchip, `done rabies 2024-06-01 until 2027-06-01`, a titre on 2025-02-19 and an overnight
   flight to Japan on 01-20. It offers 02-17. The 18th works too, but an agent who takes the 19th is
   told to wait another 138 days.
5. **A later departure can be far beyond what the chain explains.** For the same flight on 03-01,
   one dog with a titre on 2026-09-10 is "7 days too early", but the departure is "128 days later".
   The cause is a second dog, whose titre of 2025-03-07 would expire meanwhile. That dog is never
   named, so the agent can't see that the first could go alone on 03-08.
6. **A repeat that's booked to make room for a delay is dropped.** With the bug's rules, a titre on
   2025-09-09 and a landing on 2027-09-09, `booked titre 2027-02-01` is "not used" and the plan
   absorbs no delay. A client who cancels it loses months of room.
7. **Two visits to one country can't be told apart.** Entering Finland on 01-11 and 01-17, a
   treatment on 01-08 is listed as both `Done` and `Doesn't count`, each time "for Finland".
