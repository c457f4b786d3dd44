#!/bin/sh
# Runs each command of the built program, $PROGRAM, on arguments near the size that Linux allows.
set -eu

# This has 10,000 deadlines, each of which charges one more night than the one before it.
code=$(seq 10000 | awk '{ printf "%dD%dN_", 10001 - $1, $1 }')NS100P
prices=$(seq 20000 | sed 's/.*/10.01/' | paste -sd+ -)
hotel='--arrival 2027-03-10T15:00 --offset +09:00'

"$PROGRAM" normalize "$(echo "$code" | tr _ '\n' | sort | paste -sd_ -)" > out
echo "$code" | cmp - out

"$PROGRAM" explain $hotel --room "$code" "$prices" > out
test "$(grep -c '^From' out)" = 10000
grep -qxF 'From Tuesday 9 March 2027 at 15:00, cancelling costs 100100.00.' out

"$PROGRAM" compare $hotel --prices "$prices" "$code" "${code}_0D9999N" > out
grep -qxF 'The second policy is more generous for this stay.' out

"$PROGRAM" explain $hotel $(seq 5000 | sed 's/.*/--room &D50P 10.01/') > out
test "$(grep -c '^From' out)" = 5000
grep -qxF 'Not showing up costs 25050.00.' out

# These deadlines cross more than 50 changes of the clocks.
in_paris='--arrival 2027-03-10T15:00 --zone Europe/Paris'

"$PROGRAM" explain $in_paris --room "$code" "$prices" > out
test "$(grep -c '^From' out)" = 10000
grep -qxF 'From Saturday 23 October 1999 at 15:00 (UTC+02:00), cancelling costs 10.01.' out

"$PROGRAM" compare $in_paris --prices "$prices" "$code" "${code}_0D9999N" > out
grep -qxF 'The second policy is more generous for this stay.' out
