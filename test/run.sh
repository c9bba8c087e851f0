#!/bin/sh
# Runs the built program, $PROGRAM, on the real clock and on large or extreme input.
set -eu

# Runs the program, saves what it prints in the file out, and checks its exit code.
expect_exit() {
  expected_code=$1
  shift
  code=0
  "$PROGRAM" "$@" > out 2>&1 || code=$?
  [ "$code" = "$expected_code" ] || { echo "$*: exit code $code: $(head out)"; exit 1; }
}

expect_text() {
  grep -qF -- "$1" out || { echo "expected '$1', but got: $(head out)"; exit 1; }
}

# Writes a trip on the given date, for the given number of pets of various ages.
write_trip() {
  echo "leave $1 arrive $1 enter A"
  echo "closed vet saturday sunday"
  for pet in $(seq "$2"); do echo "pet Dog $pet born 2020-0$((pet % 9 + 1))-1$((pet % 7))"; done
}

cat > rules <<'END'
step chip by vet: Microchip
step rabies by vet: Rabies vaccination
step titre by vet: Blood test
step exam by vet: Examination
step stamp by authority: Endorsement
enter A
  rabies at least 1 day after chip
  rabies at least 12 weeks after birth
  titre at least 30 days after rabies
  titre 180 to 730 days before arrival
  exam at most 10 days before departure
  stamp after exam
END

# Without --today, it uses the local date, which may change while it runs. The trip is on the last
# day of the calendar.
write_trip 9999-12-31 1 > trip
before=$(date +%F)
expect_exit 0 trip rules
head -n 1 out | grep -qE "($before|$(date +%F))" || { echo "wrong date: $(head -n 1 out)"; exit 1; }

# A whole shelter shares its appointments.
write_trip 2022-06-01 500 > trip
expect_exit 0 trip rules --today 2020-10-01
[ "$(grep -c '^  \[ \]' out)" = 2000 ] || { echo "the checklist lacks steps"; exit 1; }
[ "$(grep -c 'Vet, at home' out)" = 4 ] || { echo "expected 4 visits to the vet"; exit 1; }

write_trip 2020-11-01 500 > trip
expect_exit 1 trip rules --today 2020-10-01
expect_text 'The trip is too soon.'

# A vet who has retired is closed to the end of the calendar. No departure works, so all are tried.
write_trip 2020-11-01 1 > trip
echo 'closed vet 2021-01-01 to 9999-12-31' >> trip
started=$(date +%s)
expect_exit 1 trip rules --today 2020-10-01
expect_text "nor by putting it off"
[ $(($(date +%s) - started)) -lt 5 ] || { echo "a long closure made the search slow"; exit 1; }

# A contradiction has eight thousand years in which to go around in circles.
echo 'rabies at most 0 days after chip' >> rules
write_trip 9999-12-31 1 > trip
expect_exit 1 trip rules --today 2020-10-01
expect_text "push each other's dates"

# A shelter that's kept covered for five years shares its boosters. A dog whose trip is on the last
# day of the calendar gets eight thousand.
cat > rules <<'END'
step rabies by vet lasts 365 days: Rabies vaccination
enter A
  rabies 21 to 300 days before arrival
END
write_trip 2025-06-02 500 | sed '/^pet/a done rabies 2020-09-30' > trip
expect_exit 0 trip rules --today 2020-10-01
[ "$(grep -c '^  \[ \].*booster' out)" = 2000 ] || { echo "expected 4 boosters each"; exit 1; }
[ "$(grep -c 'Vet, at home' out)" = 4 ] || { echo "expected 4 visits for boosters"; exit 1; }

# One dog's booking brings the whole shelter to its day.
sed '/^pet Dog 500 /a booked rabies 2021-09-20' trip > booked
expect_exit 0 booked rules --today 2020-10-01
[ "$(grep -c '^  \[ \] Mon 2021-09-20' out)" = 500 ] || { echo "the day isn't shared"; exit 1; }
[ "$(grep -c '(booked)$' out)" = 2 ] || { echo "expected one mark in each list"; exit 1; }

# Each dog has a booking of its own, and those on a Saturday aren't used.
awk '{ print } /^pet/ { print "booked rabies 2021-09-" 21 + $3 % 5 }' trip > booked
expect_exit 0 booked rules --today 2020-10-01
[ "$(grep -c '(booked)$' out)" = 800 ] || { echo "expected 400 marks in each list"; exit 1; }
[ "$(grep -c 'Booking not used' out)" = 200 ] || { echo "expected 100 unused in each"; exit 1; }

write_trip 9999-12-31 1 | sed '/^pet/a done rabies 2020-09-30' > trip
expect_exit 0 trip rules --today 2020-10-01
[ "$(grep -c '^  \[ \].*booster' out)" -gt 7980 ] || { echo "too few boosters"; exit 1; }

# A shelter has had a blood test every month for years. Each is only good for a month, and the next
# takes over, up to the last.
cat > rules <<'END'
step titre by vet: Blood test
enter A
  titre 3000 to 3030 days before arrival
END
for year in $(seq 2010 2019); do seq -f "done titre $year-%02g-01" 12; done > records
write_trip 2020-11-01 500 | sed 's/born 2020/born 2009/; /^pet/r records' > trip
expect_exit 0 trip rules --today 2020-10-01 --only delay --delay 3000000
expect_text 'a delay of up to 2,694 days.'
