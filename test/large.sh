#!/bin/sh
# Runs each command of the built program, $PROGRAM, on arguments near the size that Linux allows,
# or on a large file.
set -eu

# This has 10,000 deadlines, each of which charges one more night than the one before it.
code=$(seq 10000 | awk '{ printf "%dD%dN_", 10001 - $1, $1 }')NS100P
prices=$(seq 20000 | sed 's/.*/10.01/' | paste -sd+ -)
hotel='--arrival 2027-03-10T15:00 --offset +09:00'

"$PROGRAM" normalize "$(echo "$code" | tr _ '\n' | sort | paste -sd_ -)" > out
echo "$code" | cmp - out

"$PROGRAM" explain $hotel --room "$code" "$prices" > out
test "$(grep -c '^From' out)" = 10000
grep -qxF 'From Tuesday 9 March 2027 at 15:00, cancelling costs 100100.00.' out

"$PROGRAM" compare $hotel --prices "$prices" "$code" "${code}_0D9999N" > out
grep -qxF 'The second policy is more generous for this stay.' out

"$PROGRAM" explain $hotel $(seq 5000 | sed 's/.*/--room &D50P 10.01/') > out
test "$(grep -c '^From' out)" = 5000
grep -qxF 'Not showing up costs 25050.00.' out

# This has 8,000 amounts, from 1.01 to 8000.01. The last 1,000 are above the price of the stay.
amounts=$(seq 8000 | awk '{ printf "%dD%d.01A_", 8001 - $1, $1 }')NS92233720368547758.07A

"$PROGRAM" normalize "$(echo "$amounts" | tr _ '\n' | sort | paste -sd_ -)" > out
echo "$amounts" | cmp - out

"$PROGRAM" explain $hotel --room "$amounts" 7000.01 > out
test "$(grep -c '^From' out)" = 7000
grep -qxF 'Not showing up costs 7000.01, the full price.' out

"$PROGRAM" compare $hotel --prices 7000.01 "$amounts" "${amounts}_0D7000A" > out
grep -qxF 'The second policy is more generous for this stay.' out

echo "Inn, 2027-03-10T15:00, Europe/Paris, $amounts, 7000.01" > trip.txt
"$PROGRAM" trip trip.txt --offset Z > out
test "$(grep -c '^From' out)" = 7001

# These deadlines cross more than 50 changes of the clocks.
in_paris='--arrival 2027-03-10T15:00 --zone Europe/Paris'

"$PROGRAM" explain $in_paris --room "$code" "$prices" > out
test "$(grep -c '^From' out)" = 10000
grep -qxF 'From Saturday 23 October 1999 at 15:00 (UTC+02:00), cancelling costs 10.01.' out

"$PROGRAM" compare $in_paris --prices "$prices" "$code" "${code}_0D9999N" > out
grep -qxF 'The second policy is more generous for this stay.' out

# A trip's file has no limit. This has 20,000 bookings in five zones, over 80 years.
seq 0 19999 | awk '{
  split("Europe/Paris America/Santiago Asia/Tokyo Australia/Lord_Howe -03:30", clocks, " ")
  arrival = sprintf("%d-%02d-%02dT15:00", 2027 + $1 % 80, 1 + $1 % 11, 1 + $1 % 27)
  printf "Hotel %d, %s, %s, 14D1N_3D50P_NS100P, 120+120+130.50\n", $1, arrival, clocks[1 + $1 % 5]
}' > trip.txt

"$PROGRAM" trip trip.txt --zone America/New_York > out
test "$(grep -c '^  Hotel .*: from ' out)" = 60000
grep -qF 'The trip costs 7410000.00.' out
grep '^From' out | tail -n 1 | grep -qF "it's too late to cancel."

"$PROGRAM" trip trip.txt --offset Z --at 2067-01-01T00:00 > out
test "$(grep -c "^  Hotel [0-9]*: it's too late" out)" = 10000

# This is one booking of 5,001 rooms, and its last line is the long code.
seq 5000 | sed 's/.*/Inn, 2027-03-10T15:00, Europe\/Paris, &D50P, 10.01/' > trip.txt
echo "Inn, 2027-03-10T15:00, Europe/Paris, $code, $prices" >> trip.txt

"$PROGRAM" trip trip.txt --offset +05:30 > out
test "$(grep -c '^From' out)" = 10001
grep -qxF 'Inn: not showing up costs 225250.00.' out

# These are 200,000 rooms of one booking, from joined files with every line ending and two spellings.
LC_ALL=C awk 'BEGIN {
  split("\n,\r\n,\r", endings, ",")
  split("H\303\264tel Roma,Ho\314\202tel\302\240\tRoma", names, ",")
  for (i = 0; i < 200000; i++) {
    room = names[1 + i % 2] ", 2027-03-10T15:00, Z, 3D50P, 10.01" endings[1 + i % 3]
    printf "\357\273\277 # %s%s", room, room
  }
}' > trip.txt

"$PROGRAM" trip trip.txt --offset Z > out
test "$(grep -c 'not showing up' out)" = 1
grep -qxF 'Hôtel Roma: not showing up costs 1002000.00.' out

printf '# \033\n' >> trip.txt
"$PROGRAM" trip trip.txt --offset Z 2>&1 | grep -qF 'line 400001: '
