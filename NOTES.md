# Notes

## Open questions
- **Does a booster keep an old blood test alive?** Some countries say so. Here, a step that has to
  be done again takes every step that must follow it along. To express a booster that doesn't, give
  it a step of its own.
- **Is a country's required order also binding for the other countries?** Here it is: a step has one
  date for the whole trip, so a record that breaks any visited country's order counts for none of
  them. A step that's declared `at each border` is judged for each country separately.
- **Are whole days enough?** Flight delay is given in days, and a rule in hours or months has to be
  supplied in days, rounded to the safe side.

## Rules that must always hold
1. If I keep to the suggested dates, every waiting period and expiry is met, in every country that
   my pet lands in, even in transit.
2. A past step that was done out of the required order never counts.
3. A step's window is exact: some plan does it on the first day, some plan on the last, and none
   outside them.
4. I'm only told that the trip can't be made if no dates would work, and then I'm shown the chain of
   requirements that prevents it.
5. The plan survives any flight delay up to the one that it states, and not one day more.
6. No appointment is in the past, on a day when its provider is closed, or while my pet is on its
   way.
7. A mistake in the input is refused. It never quietly drops a requirement.
